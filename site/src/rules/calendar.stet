// Which occasions each date falls in.
import time
import ./occasions { DateNumber, Occasion, Yearday, leap_day, per_year }
import ./week { Quarter }

// The occasions of a licensing day and of its neighbors, which are all that its date decides.
// Yesterday's lines may still be running, and drinking-up time may reach into tomorrow. The usual
// week has none.
pub data Setting {
  yesterday: List<Occasion> = [],
  today: List<Occasion> = [],
  tomorrow: List<Occasion> = [],
}

// The next day's, as far as it's known. That's enough to say which lines hold then.
pub fn Setting.next(self) -> Setting { Setting { yesterday: @today, today: @tomorrow } }

// A quarter hour on some date, or in the usual week.
pub data Instant { quarter: Quarter, setting: Setting = Setting {} }

pub fn Instant.later(self, wait: Int) -> Instant {
  require 0 <= wait < week.per_day

  is_same_day = week.since_dawn(@quarter) + wait < week.per_day
  Instant {
    quarter: week.wrap(@quarter + wait),
    setting: if is_same_day { @setting } else { @setting.next() },
  }
}

pub fn day_before(date: DateNumber, is_leap_year: Bool) -> DateNumber {
  if date == leap_day + 1 and not is_leap_year {
    leap_day - 1
  } else {
    (date - 1).floor_mod(per_year)
  }
}

pub fn day_after(date: DateNumber, is_leap_year: Bool) -> DateNumber {
  if date == leap_day - 1 and not is_leap_year { leap_day + 1 } else { (date + 1) % per_year }
}

pub spec fn is_setting_of(
  setting: Setting,
  occasions: [Occasion],
  date: DateNumber,
  is_leap_year: Bool,
) -> Bool {
  setting.yesterday == occasions.filter(it => it.includes(day_before(date, is_leap_year)))
    and setting.today == occasions.filter(it => it.includes(date))
    and setting.tomorrow == occasions.filter(it => it.includes(day_after(date, is_leap_year)))
}

// Some date of some year has this setting. In time, that date falls on every day of the week.
pub spec fn occurs(setting: Setting, occasions: [Occasion]) -> Bool {
  opaque
  any date in 0..per_year {
    is_setting_of(setting, occasions, date, true) or is_setting_of(setting, occasions, date, false)
  }
}

fn setting_of(occasions: [Occasion], date: DateNumber, is_leap_year: Bool) -> Setting {
  claim is_setting_of(result, occasions, date, is_leap_year)

  Setting {
    yesterday: occasions.filter(it => it.includes(day_before(date, is_leap_year))),
    today: occasions.filter(it => it.includes(date)),
    tomorrow: occasions.filter(it => it.includes(day_after(date, is_leap_year))),
  }
}

pub fn setting_on(occasions: [Occasion], date: time.Date) -> Setting {
  claim occurs(result, occasions)

  number = Yearday { day: date.day, month: date.month }.number()
  setting_of(occasions, number, time.days_in_month(date.year, 2) == 29)
}

// The dates that have one setting, in leap years or in others.
pub data Scene { setting: Setting, dates: List<DateNumber> }

// These are the scenes of every date, and of nothing else.
pub spec fn are_all(year: [Scene], occasions: [Occasion]) -> Bool {
  (every scene in year { occurs(scene.setting, occasions) }) and every setting: Setting {
    if occurs(setting, occasions) { has_scene(year, setting) }
  }
}

spec fn has_scene(year: [Scene], setting: Setting) -> Bool {
  any scene in year { scene.setting == setting }
}

// Sorts all the dates of all years into the few settings that there are.
pub fn scenes(occasions: [Occasion]) -> List<Scene> {
  claim are_all(result, occasions)

  var found = List<Scene>()
  for date in 0..per_year {
    invariant every scene in found { occurs(scene.setting, occasions) }
    invariant every setting: Setting {
      every done in 0..date {
        if is_setting_of(setting, occasions, done, true)
            or is_setting_of(setting, occasions, done, false) {
          has_scene(found, setting)
        }
      }
    }

    add_date(edit found, date, setting_of(occasions, date, true))
    if date == leap_day - 1 or date == leap_day + 1 {
      add_date(edit found, date, setting_of(occasions, date, false))
    }
  }

  found
}

fn add_date(edit found: List<Scene>, date: DateNumber, take setting: Setting) {
  claim has_scene(found, old setting)
  claim every other: Setting {
    if has_scene(old found, other) { has_scene(found, other) }
  }

  claim every scene in found {
    scene.setting == old setting or has_scene(old found, scene.setting)
  }

  if found.find_last_where(it => it.setting == setting) is some(place) {
    if found[place].dates.last() != date { found[place].dates.push(date) }
  } else {
    found.push(Scene { setting, dates: [date] })
  }
}
