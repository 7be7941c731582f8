// Edits a clause's weekly hours, a line at a time: the usual ones, and then each occasion's.
import icons { Icon }
import widgets/menus
import ../desk
import ../rules/hours { Period }
import ../rules/license { Clause }
import ../rules/names
import ../rules/occasions { Occasion }
import ../rules/phrases
import ../rules/problems
import ../rules/quarters
import ../rules/roll { Id }
import ../rules/week { Day, Time, clock, dawn, per_day }

pub view HoursField(clause: Clause) {
  live given = desk.license.occasions_of(clause)
  live others = desk.license.occasions_in_order().filter(it => not @given.has(it))

  // An occasion starts with one line for every day, at the first of the usual times.
  fn give(occasion: Id) {
    line = desk.license.hours_of(clause).first() else next_line([])
    desk.change(it => it.set_hours(clause, [Period { ..line, days: Day.all }], occasion: occasion))
  }

  <Lines clause={clause} occasion={none}/>
  for occasion in @given { <OccasionLines clause={clause} occasion={occasion}/> }
  if not @others.is_empty() {
    <menus.Menu class="adder small">
      view label() {
        <Icon name={icons.calendar_plus}/>"Add hours for an occasion"
      }
      for occasion in @others {
        <menus.MenuItem on.click={give(occasion.id)}>
          {names.occasion(desk.license, occasion.id)}
        </menus.MenuItem>
      }
    </menus.Menu>
  }
}

view OccasionLines(clause: Clause, occasion: Occasion) {
  live name = names.occasion(desk.license, occasion.id)

  <div class="occasion">
    <div class="heading">
      <p>
        <b>"{@name} "</b> <span class="aside">{phrases.dates(occasion.first, occasion.last)}</span>
      </p>
      <button
        class="ghost icon small"
        aria-label="Use the usual hours for {@name}"
        data-tip="Use the usual hours"
        on.click={desk.change(it => it.remove_hours(clause, occasion.id))}
      >
        <Icon name={icons.trash}/>
      </button>
    </div>
    if desk.license.hours_of(clause, occasion: occasion.id).is_empty() {
      <p class="aside">"No hours on these dates."</p>
    }
    <Lines clause={clause} occasion={occasion.id}/>
  </div>
}

// One set of hours, which is the usual set if there's no occasion.
view Lines(clause: Clause, occasion: Id?) {
  live periods = desk.license.hours_of(clause, occasion: occasion)
  live at_fault = problems.times_at_fault(desk.license, desk.problems, clause, occasion)
  live whose = if occasion is some(id) { " for {names.occasion(desk.license, id)}" } else { "" }

  fn change(make_change: fn(edit List<Period>)) {
    var changed = desk.license.hours_of(clause, occasion: occasion)
    make_change(edit changed)
    desk.change(it => it.set_hours(clause, changed, occasion: occasion))
  }

  <div class="hours" role="group" aria-label="Hours{@whose}" tabindex="-1">
    for i, period in @periods key i {
      <Line
        period={period}
        name="line {i + 1}{@whose}"
        is_at_fault={@at_fault.meets(quarters.of_line(period))}
        on.change={change(lines => lines[i] = value)}
        on.remove={change(lines => _ = lines.remove(i))}
      />
    }
    <button
      class="link"
      aria-label="Add a line of hours{@whose}"
      on.click={change(lines => lines.push(next_line(lines)))}
    >
      "Add a line of hours"
    </button>
  </div>
}

// A new line takes the days that have no hours yet.
fn next_line(lines: [Period]) -> Period {
  days = Day.all.filter(day => not lines.any(line => line.days.has(day)))
  Period {
    days,
    from: lines.last()?.from else clock(12),
    until: lines.last()?.until else clock(23),
  }
}

view Line(period: Period, name: Str, is_at_fault: Bool, on.change: Period, on.remove) {
  fn toggle(day: Day) {
    var changed = copy period
    changed.toggle(day)
    on.change(changed)
  }

  <div class="period" class.at-fault={is_at_fault}>
    <div class="weekdays">
      for day in Day.all {
        <button
          class="plain"
          aria-label="{day.label}, {name}"
          aria-pressed={period.days.has(day)}
          on.click={toggle(day)}
        >
          {day.short.first_bytes(2)}
        </button>
      }
    </div>
    <div class="times">
      <select
        aria-label="From, {name}"
        value={period.from}
        on.change={on.change(Period { ..period, from: value })}
      >
        <Times first={dawn}/>
      </select>
      "–"
      <select
        aria-label="Until, {name}"
        value={period.until}
        on.change={on.change(Period { ..period, until: value })}
      >
        <Times first={dawn + 1}/>
      </select>
      <button class="ghost icon small" aria-label="Remove {name}" on.click={on.remove()}>
        <Icon name={icons.x}/>
      </button>
    </div>
    if remark(period) is some(text) { <p class="aside">{text}</p> }
  </div>
}

// The times are in the order of a licensing day, so 01:00 comes after 23:00.
view Times(first: Time) {
  for step in 0..per_day {
    time = (first + step) % per_day
    <option value={time}>{phrases.time(time)}</option>
  }
}

fn remark(period: Period) -> Text? {
  if period.days.is_empty() { return "Choose at least one day." }
  if period.until <= period.from < dawn {
    return "Starts after midnight, on the night of each day, and runs through the day after."
  }

  if period.length() == per_day { return "Runs for a full 24 hours." }
  if period.from < dawn { return "Starts after midnight, on the night of each day." }
  if 0 < period.until < period.from { return "Ends the next morning." }
  none
}
