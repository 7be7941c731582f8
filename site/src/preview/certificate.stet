// The certificate, as a ruled form on two sheets.
import locale
import ../desk
import ../editor/place
import ../inspection
import ../rules/hours { Period }
import ../rules/license { Clause, Piece }
import ../rules/names
import ../rules/phrases
import ../rules/problems
import ../rules/prose
import ../rules/schedule { OccasionHours, Schedule }
import ../rules/town
import ../rules/week
import ./crest { Crest }

pub view Certificate() {
  <article class="certificate light" aria-label="Certificate">
    <Sheet>
      <header>
        <Crest/>
        <div>
          <p class="town">{town.name}</p>
          <h2>"Premises License"</h2>
          <p class="serial">"No. " <span>{desk.license.particulars.number}</span></p>
        </div>
      </header>
      <Particulars/>
      <Opening/>
      <Areas/>
      <Permissions/>
    </Sheet>
    <Sheet>
      <p class="running-head">
        <span>"Premises License No. " <b>{desk.license.particulars.number}</b></span>
        <b>{desk.license.particulars.venue}</b>
      </p>
      <Conditions/>
      <footer>
        <p>
          "Hours that run past midnight belong to the day on which they began. "
          if not desk.license.occasions.items.is_empty() {
            "Hours for an occasion replace those that would begin on its dates, every year. "
          }
          "Every permission is subject to these conditions."
        </p>
        <div class="signatures">
          <span>"Licensing Officer"</span>
          <span>
            "Date of issue "
            if desk.casefile.issue_date() is some(date) { <b class="dated">{locale.date(date)}</b> }
          </span>
        </div>
      </footer>
    </Sheet>
  </article>
}

view Sheet(children: view()) {
  <div class="leaf">
    children()
    if desk.is_draft {
      <p class="stamp"><b>"Draft"</b> <small>"Not for issue"</small></p>
    }
  </div>
}

view Particulars() {
  live given = desk.license.particulars

  <dl class="particulars">
    <div><dt>"Premises"</dt><dd class="venue">{@given.venue}</dd></div>
    <div class="address"><dt>"Address"</dt><dd>{@given.address}</dd></div>
    <div><dt>"License holder"</dt><dd>{@given.holder}</dd></div>
    <div><dt>"Supervisor"</dt><dd>{@given.supervisor}</dd></div>
    <div>
      <dt>"Heard on"</dt>
      <dd>
        if @given.hearing is some(day) { {locale.date(day)} }
      </dd>
    </div>
  </dl>
}

view Opening() {
  <h3>"Part 1 · Opening hours"</h3>
  <Entry clause={:opening}>
    <b>"Open to the public"</b>
    <UsualHours schedule={desk.license.opening_schedule()}/>
  </Entry>
}

view Areas() {
  <h3>"Part 2 · Licensed areas"</h3>
  if desk.license.areas.items.is_empty() { <p class="nil">"None"</p> }
  for area in desk.license.areas.items {
    <Entry clause={:area(area.id)}>
      <b>{names.area(desk.license, area.id)}</b>
      <div class="line">
        <span>
          if area.is_outdoors { "Outdoors " } else { "Indoors " }
        </span>
        <span>{area.capacity.with_noun("person", "people")}</span>
      </div>
    </Entry>
  }
}

view Permissions() {
  <h3>"Part 3 · Permitted activities"</h3>
  if desk.license.permissions.items.is_empty() { <p class="nil">"None"</p> }
  for permission in desk.license.permissions.items {
    <Entry clause={:permission(permission.id)}>
      <div>
        <b>{permission.activity.label}</b>
        <p class="places">
          if permission.areas.is_empty() { "In no area" }
          for i, id in permission.areas key i {
            if i > 0 { ", " }
            <Printed piece={:area(id)}/>
          }
        </p>
      </div>
      <UsualHours schedule={permission.schedule()}/>
    </Entry>
  }
}

view Conditions() {
  <h3>"Part 4 · Conditions"</h3>
  if desk.license.conditions.items.is_empty() { <p class="nil">"None"</p> }
  for condition in desk.license.conditions.items {
    <Entry clause={:condition(condition.id)}>
      <p class="condition">
        if prose.heading(condition) is some(heading) { <b>"{heading} "</b> }
        for i, piece in prose.pieces(desk.license, condition) key i { <Printed piece={piece}/> }
      </p>
    </Entry>
  }
}

// One ruled row, which is lit while it's responsible for what the inspector finds.
view Entry(clause: Clause, children: view()) {
  live label = names.label(desk.license, clause)
  live role = inspection.findings.role_of(clause)

  <div
    id="clause-{@label}"
    class={if @role is some(role) { "entry lit role-{role.name}" } else { "entry" }}
    class.flagged={desk.problems.any(it => it.clause == clause)}
  >
    <button
      class="plain label"
      aria-label="Go to {names.full(desk.license, clause)}"
      on.click={place.go_to(clause)}
    >
      {@label}
    </button>
    children()
    for i, given in desk.license.schedule_of(clause).occasional key i {
      <Occasional clause={clause} given={given}/>
    }
  </div>
}

view Occasional(clause: Clause, given: OccasionHours) {
  live name = names.occasion(desk.license, given.occasion)

  <div class="occasional">
    <p>
      if desk.license.occasions.get(given.occasion) is some(occasion) {
        <b>"{@name}, "</b>
        "{phrases.dates(occasion.first, occasion.last)}. "
        <i>{prose.precedence(desk.license, clause, occasion)}</i>
      } else {
        <span class="broken">"[deleted: {@name}]"</span>
      }
    </p>
    <Hours
      periods={given.lines}
      if_none={if clause is :condition(_) { "No hours: it doesn’t apply" } else { "No hours" }}
    />
  </div>
}

view UsualHours(schedule: Schedule) {
  <Hours
    periods={schedule.usual}
    if_none={if schedule.occasional.is_empty() { "No hours" } else { "No usual hours" }}
  />
}

view Hours(periods: [Period], if_none: Str) {
  live used = periods.filter(period => not period.days.is_empty())

  <div>
    if @used.is_empty() { <i>{if_none}</i> }
    for i, period in @used key i {
      <div class="line">
        <span>
          "{phrases.days(period.days, is_short: true)} "
          if period.from < week.dawn { "(after midnight) " }
        </span>
        <span>{phrases.span(period)}</span>
      </div>
    }
  </div>
}

view Printed(piece: Piece) {
  <span class.broken={problems.is_broken(desk.license, piece)}>
    {prose.print(desk.license, piece)}
  </span>
}
