// The certificate, as a ruled form on two sheets. Its date of issue goes when what it says has
// changed, which rules/terms.stet decides from the particulars, the occasions and the rows. So take
// all that's printed about a clause from its Row.
import locale
import ../desk
import ../editor/place
import ../inspection
import ../rules/hours { Period }
import ../rules/names
import ../rules/phrases
import ../rules/rows { OccasionRow, Printed, Row }
import ../rules/town
import ../rules/week
import ./crest { Crest }

pub view Certificate() {
  live all = rows.of(desk.license)

  <article class="certificate light" aria-label="Certificate">
    <Sheet>
      <header>
        <Crest/>
        <div>
          <p class="town">{town.name}</p>
          <h2>"Premises License"</h2>
          <p class="serial">"No. " <span>{desk.license.particulars.number}</span></p>
        </div>
      </header>
      <Particulars/>
      <Part title="Part 1 · Opening hours" entries={@all.filter(it => it.clause == :opening)}/>
      <Part title="Part 2 · Licensed areas" entries={@all.filter(it => it.clause is :area(_))}/>
      <Part
        title="Part 3 · Permitted activities"
        entries={@all.filter(it => it.clause is :permission(_))}
      />
    </Sheet>
    <Sheet>
      <p class="running-head">
        <span>"Premises License No. " <b>{desk.license.particulars.number}</b></span>
        <b>{desk.license.particulars.venue}</b>
      </p>
      <Part title="Part 4 · Conditions" entries={@all.filter(it => it.clause is :condition(_))}/>
      <footer>
        <p>
          "Hours that run past midnight belong to the day on which they began. "
          if not desk.license.occasions.items.is_empty() {
            "Hours for an occasion replace those that would begin on its dates, every year. "
          }
          "Every permission is subject to these conditions."
        </p>
        <div class="signatures">
          <span>"Licensing Officer"</span>
          <span>
            "Date of issue "
            if desk.casefile.issue_date() is some(date) { <b class="dated">{locale.date(date)}</b> }
          </span>
        </div>
      </footer>
    </Sheet>
  </article>
}

view Sheet(children: view()) {
  <div class="leaf">
    children()
    if desk.is_draft {
      <p class="stamp"><b>"Draft"</b> <small>"Not for issue"</small></p>
    }
  </div>
}

view Particulars() {
  live given = desk.license.particulars

  <dl class="particulars">
    <div><dt>"Premises"</dt><dd class="venue">{@given.venue}</dd></div>
    <div class="address"><dt>"Address"</dt><dd>{@given.address}</dd></div>
    <div><dt>"License holder"</dt><dd>{@given.holder}</dd></div>
    <div><dt>"Supervisor"</dt><dd>{@given.supervisor}</dd></div>
    <div>
      <dt>"Heard on"</dt>
      <dd>
        if @given.hearing is some(day) { {locale.date(day)} }
      </dd>
    </div>
  </dl>
}

view Part(title: Str, entries: [Row]) {
  <h3>{title}</h3>
  if entries.is_empty() { <p class="nil">"None"</p> }
  for row in entries { <Entry row={row}/> }
}

// One ruled row, which is lit while it's responsible for what the inspector finds.
view Entry(row: Row) {
  live role = inspection.findings.role_of(row.clause)

  <div
    id="clause-{row.label}"
    class={if @role is some(role) { "entry lit role-{role.name}" } else { "entry" }}
    class.flagged={desk.problems.any(it => it.clause == row.clause)}
  >
    <button
      class="plain label"
      aria-label="Go to {names.full(desk.license, row.clause)}"
      on.click={place.go_to(row.clause)}
    >
      {row.label}
    </button>
    match row.clause {
      :opening => <Opening row={row}/>
      :area(_) => <Area row={row}/>
      :permission(_) => <Permission row={row}/>
      :condition(_) => <Condition row={row}/>
    }
    for i, given in row.occasional key i {
      <Occasional given={given} is_condition={row.clause is :condition(_)}/>
    }
  </div>
}

view Opening(row: Row) {
  <b>{row.heading}</b>
  <UsualHours row={row}/>
}

view Area(row: Row) {
  <b>{row.heading}</b>
  if row.room is some(room) {
    <div class="line">
      <span>
        if room.is_outdoors { "Outdoors " } else { "Indoors " }
      </span>
      <span>{room.capacity.with_noun("person", "people")}</span>
    </div>
  }
}

view Permission(row: Row) {
  <div>
    <b>{row.heading}</b>
    <p class="places">
      if row.pieces.is_empty() { "In no area" }
      for i, piece in row.pieces key i {
        if i > 0 { ", " }
        <Piece printed={piece}/>
      }
    </p>
  </div>
  <UsualHours row={row}/>
}

view Condition(row: Row) {
  <p class="condition">
    if not row.heading.is_empty() { <b>"{row.heading} "</b> }
    for i, piece in row.pieces key i { <Piece printed={piece}/> }
  </p>
}

view Occasional(given: OccasionRow, is_condition: Bool) {
  <div class="occasional">
    <p>
      if given.dates is some(dates) and given.precedence is some(precedence) {
        <b>"{given.name}, "</b>
        "{dates}. "
        <i>{precedence}</i>
      } else {
        <span class="broken">"[deleted: {given.name}]"</span>
      }
    </p>
    <Hours
      periods={given.lines}
      if_none={if is_condition { "No hours: it doesn’t apply" } else { "No hours" }}
    />
  </div>
}

view UsualHours(row: Row) {
  <Hours
    periods={row.usual}
    if_none={if row.occasional.is_empty() { "No hours" } else { "No usual hours" }}
  />
}

view Hours(periods: [Period], if_none: Str) {
  live used = periods.filter(period => not period.days.is_empty())

  <div>
    if @used.is_empty() { <i>{if_none}</i> }
    for i, period in @used key i {
      <div class="line">
        <span>
          "{phrases.days(period.days, is_short: true)} "
          if period.from < week.dawn { "(after midnight) " }
        </span>
        <span>{phrases.span(period)}</span>
      </div>
    }
  </div>
}

view Piece(printed: Printed) {
  <span class.broken={printed.is_broken}>{printed.text}</span>
}
