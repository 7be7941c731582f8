// Edits a clause's weekly hours, a line at a time.
import icons { Icon }
import ../desk
import ../rules/hours { Period }
import ../rules/license { Clause }
import ../rules/phrases
import ../rules/week { Day, Time, clock, dawn, per_day }

pub view HoursField(clause: Clause) {
  live periods = desk.license.hours_of(clause)
  live problems = desk.problems.filter(problem => problem.clause == clause)

  fn change(make_change: fn(edit List<Period>)) {
    var changed = desk.license.hours_of(clause)
    make_change(edit changed)
    desk.change(it => it.set_hours(clause, changed))
  }

  <div class="hours" role="group" aria-label="Hours" tabindex="-1">
    for i, period in @periods key i {
      <Line
        period={period}
        number={i + 1}
        is_at_fault={@problems.any(problem => problem.quarters.any(now => period.covers(now)))}
        on.change={change(lines => lines[i] = value)}
        on.remove={change(lines => _ = lines.remove(i))}
      />
    }
    <button class="link" on.click={change(lines => lines.push(next_line(lines)))}>
      "Add a line of hours"
    </button>
  </div>
}

// A new line takes the days that have no hours yet.
fn next_line(lines: [Period]) -> Period {
  days = Day.all.filter(day => not lines.any(line => line.days.has(day)))
  Period {
    days,
    from: lines.last()?.from else clock(12),
    until: lines.last()?.until else clock(23),
  }
}

view Line(period: Period, number: Int, is_at_fault: Bool, on.change: Period, on.remove) {
  fn toggle(day: Day) {
    var changed = copy period
    changed.toggle(day)
    on.change(changed)
  }

  <div class="period" class.at-fault={is_at_fault}>
    <div class="weekdays">
      for day in Day.all {
        <button
          class="plain"
          aria-label="{day.label}, line {number}"
          aria-pressed={period.days.has(day)}
          on.click={toggle(day)}
        >
          {day.short.first_bytes(2)}
        </button>
      }
    </div>
    <div class="times">
      <select
        aria-label="From, line {number}"
        value={period.from}
        on.change={on.change(Period { ..period, from: value })}
      >
        <Times first={dawn}/>
      </select>
      "–"
      <select
        aria-label="Until, line {number}"
        value={period.until}
        on.change={on.change(Period { ..period, until: value })}
      >
        <Times first={dawn + 1}/>
      </select>
      <button class="ghost icon small" aria-label="Remove line {number}" on.click={on.remove()}>
        <Icon name={icons.x}/>
      </button>
    </div>
    if remark(period) is some(text) { <p class="aside">{text}</p> }
  </div>
}

// The times are in the order of a licensing day, so 01:00 comes after 23:00.
view Times(first: Time) {
  for step in 0..per_day {
    time = (first + step) % per_day
    <option value={time}>{phrases.time(time)}</option>
  }
}

fn remark(period: Period) -> Text? {
  if period.days.is_empty() { return "Choose at least one day." }
  if period.until <= period.from < dawn {
    return "Starts after midnight, on the night of each day, and runs through the day after."
  }

  if period.length() == per_day { return "Runs for a full 24 hours." }
  if period.from < dawn { return "Starts after midnight, on the night of each day." }
  if 0 < period.until < period.from { return "Ends the next morning." }
  none
}
