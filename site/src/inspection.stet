// The time that's chosen on the strip, and what an inspector would find then.
import locale
import time
import ./desk
import ./rules/needle { Needle }
import ./rules/problems { Problem }
import ./rules/reading { read_off }
import ./rules/week

var chosen = Needle { quarter: week.during(:saturday, week.clock(0, minute: 30)) }

pub live monday = @chosen.monday
pub live date = @chosen.date()
pub live now = @chosen.instant(desk.license)
pub live findings = read_off(desk.license, @now)

// The position counts from the start of the week that's shown.
pub fn drag_to(position: Int) { @chosen.quarter = week.wrap(position + week.dawn) }

pub fn step(quarters: Int) { go_to(@chosen.moved(quarters)) }

pub fn go_to_date(date: time.Date?) { go_to(@chosen.on(date)) }

pub fn go_to_change(direction: Int) { go_to(needle.next_change(desk.license, @chosen, direction)) }

pub fn go_to_problem(problem: Problem) {
  today = locale.local_date(Clock.now()) else return
  go_to(needle.at_problem(desk.license, problem, today))
}

fn go_to(place: Needle?) {
  if place is some(found) { @chosen = found }
}
