// The time that's chosen on the strip, and what an inspector would find then.
import ./desk
import ./rules/calendar { Instant }
import ./rules/reading { next_change, read_off }
import ./rules/week { Quarter }

pub var now: Quarter = week.during(:saturday, week.clock(0, minute: 30))

pub live findings = read_off(desk.license, Instant { quarter: @now })

// Any count will do, since the week comes round.
pub fn go_to(quarter: Int) { @now = week.wrap(quarter) }

pub fn go_to_change(direction: Int) {
  if next_change(desk.license, @now, direction) is some(quarter) { @now = quarter }
}
