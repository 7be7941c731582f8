// The strip of the week.
import ../desk
import ../inspection
import ../rules/lanes { Bar, Lane }
import ../rules/needle
import ../rules/phrases
import ../rules/week { Day, per_week }

pub view Strip() {
  <div id="strip">
    <div class="when">
      <label>
        "Date"
        <input type="date" value={inspection.date} on.change={inspection.go_to_date(value)}/>
      </label>
      if inspection.date is none {
        <span class="muted">"This is the usual week. Choose a date to see its own."</span>
      } else {
        <button class="link" on.click={inspection.go_to_date(none)}>"Show the usual week"</button>
      }
    </div>
    <Week/>
  </div>
}

view Week() {
  live rows = lanes.of(desk.license, desk.problems, monday: inspection.monday)
  live position: Int = week.since_start(inspection.now.quarter)
  live clock = phrases.time(week.time_of(inspection.now.quarter))
  live dated = if inspection.date is some(date) { ", {phrases.full_date(date)}" } else { "" }

  // The slider stops at its ends, where a week of the calendar has a neighbor to go into.
  fn step_out(key: Str) -> Bool {
    is_out =
      (key == "ArrowLeft" and @position == 0) or (key == "ArrowRight" and @position == per_week - 1)
    if not is_out or inspection.date is none { return false }
    inspection.step(if @position == 0 { -1 } else { 1 })
    true
  }

  <div class="strip">
    <div class="days" aria-hidden="true">
      for day in Day.all {
        <span class.today={day == week.licensing_day(inspection.now.quarter)}>
          {day.short}
          if needle.date_in(inspection.monday, day) is some(date) {
            " " <small>"{date.day} {phrases.month(date.month).first_bytes(3)}"</small>
          }
        </span>
      }
    </div>
    for i, lane in @rows key i { <Row lane={lane}/> }
    <div class="track">
      // An unseen slider lies over the lanes, which gives them the browser's own drag, touch and
      // keys.
      <input
        type="range"
        aria-label="Time of the week"
        aria-valuetext="{phrases.part_of_week(inspection.now.quarter)}, {@clock}{@dated}"
        min="0"
        max={per_week - 1}
        value={@position}
        on.input={inspection.drag_to(value)}
        on.keydown={if step_out(event.key) { event.prevent_default() }}
      />
      <div class="needle" style.left="{F64(@position) * 100.0 / F64(per_week)}%">
        <span>{@clock}</span>
      </div>
    </div>
    <p class="hint">"Drag the needle"</p>
  </div>
}

view Row(lane: Lane) {
  <div class="lane kind-{lane.kind.name}">
    <span>{lane.label}</span>
    <svg viewBox="0 0 {per_week} 10" preserveAspectRatio="none" aria-hidden="true">
      <g class="open"><Bars bars={lane.bars}/></g>
      <g class="conflict"><Bars bars={lane.conflicts}/></g>
    </svg>
  </div>
}

view Bars(bars: [Bar]) {
  for bar in bars {
    <rect x={bar.start} y="2" width={bar.length} height="6"/>
  }
}
