// The strip of the week.
import ../desk
import ../inspection
import ../rules/lanes { Bar, Lane }
import ../rules/phrases
import ../rules/week { Day, per_week }

pub view Strip() {
  live rows = lanes.of(desk.license, desk.problems)
  live position: Int = week.since_start(inspection.now)
  live clock = phrases.time(week.time_of(inspection.now))

  <div id="strip" class="strip">
    <div class="days" aria-hidden="true">
      for day in Day.all {
        <span class.today={day == week.licensing_day(inspection.now)}>{day.short}</span>
      }
    </div>
    for i, lane in @rows key i { <Row lane={lane}/> }
    <div class="track">
      // An unseen slider lies over the lanes, which gives them the browser's own drag, touch and
      // keys.
      <input
        type="range"
        aria-label="Time of the week"
        aria-valuetext="{phrases.part_of_week(inspection.now)}, {@clock}"
        min="0"
        max={per_week - 1}
        value={@position}
        on.input={inspection.go_to(value + week.dawn)}
      />
      <div class="needle" style.left="{F64(@position) * 100.0 / F64(per_week)}%">
        <span>{@clock}</span>
      </div>
    </div>
    <p class="hint">"Drag the needle"</p>
  </div>
}

view Row(lane: Lane) {
  <div class="lane kind-{lane.kind.name}">
    <span>{lane.label}</span>
    <svg viewBox="0 0 {per_week} 10" preserveAspectRatio="none" aria-hidden="true">
      <g class="open"><Bars bars={lane.bars}/></g>
      <g class="conflict"><Bars bars={lane.conflicts}/></g>
    </svg>
  </div>
}

view Bars(bars: [Bar]) {
  for bar in bars {
    <rect x={bar.start} y="2" width={bar.length} height="6"/>
  }
}
