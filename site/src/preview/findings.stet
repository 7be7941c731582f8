// What an inspector would find at the time that's chosen.
import icons { Icon }
import ../desk
import ../inspection
import ../rules/names
import ../rules/phrases
import ../rules/reading { AreaReading, Citation, Role }
import ../rules/week

pub view Findings() {
  <div class="findings" class.on-date={inspection.date is not none}>
    <Dial/>
    <div class="report">
      <ul class="areas" aria-label="What each area allows">
        for area in inspection.findings.areas { <AreaFindings area={area}/> }
        if inspection.findings.areas.is_empty() {
          <li class="muted">"Add an area to see what’s allowed in it."</li>
        }
      </ul>
      <div class="citations" role="group" aria-label="Clauses responsible">
        for citation in inspection.findings.citations { <Cited citation={citation}/> }
        <p class="legend">
          for role in Role.all { <span class="role-{role.name}">{role.name}</span> }
        </p>
      </div>
    </div>
  </div>
}

view Dial() {
  live time = week.time_of(inspection.now.quarter)

  <div class="dial">
    <h2><b>"{phrases.time(@time)} "</b> {phrases.part_of_week(inspection.now.quarter)}</h2>
    if inspection.date is some(date) {
      <p class="date">
        {phrases.full_date(date)}
        for occasion in inspection.now.setting.today {
          " · " <b>{names.occasion(desk.license, occasion.id)}</b>
        }
      </p>
    }
    <p>
      if @time < week.dawn { "Early {week.calendar_day(inspection.now.quarter).label} · " }
      if inspection.findings.is_open {
        "Open, up to {inspection.findings.capacity}"
      } else {
        "Closed"
      }
    </p>
    <div class="steps">
      <Step label="Previous change" on.press={inspection.go_to_change(-1)}>
        <Icon name={icons.chevron_first}/>
      </Step>
      <Step label="15 minutes earlier" on.press={inspection.step(-1)}>"−15"</Step>
      <Step label="15 minutes later" on.press={inspection.step(1)}>"+15"</Step>
      <Step label="Next change" on.press={inspection.go_to_change(1)}>
        <Icon name={icons.chevron_last}/>
      </Step>
    </div>
  </div>
}

view Step(label: Literal, children: view(), on.press) {
  <button class="small" aria-label={label} data-tip={label} on.click={on.press()}>
    children()
  </button>
}

view AreaFindings(area: AreaReading) {
  <li class={if area.is_open { "role-allows" } else { "role-restricts" }}>
    <h3>
      "{names.area(desk.license, area.id)} "
      <span>
        if area.is_open { "up to {area.capacity}" } else { "shut" }
      </span>
    </h3>
    <p>
      if not area.is_open {
        "Closed to the public"
      } else if area.allowed.is_empty() {
        "No licensed activity"
      } else {
        {area.allowed.map(activity => activity.label).join(" · ")}
      }
      for activity in area.barred { " · " <em>"No {activity.label.lower_ascii()}"</em> }
    </p>
  </li>
}

view Cited(citation: Citation) {
  live label = names.label(desk.license, citation.clause)

  <button
    class="plain role-{citation.role.name}"
    on.click={Window.scroll_into_view("clause-{@label}")}
  >
    <b>"{@label} "</b> {names.title(desk.license, citation.clause)}
  </button>
}
