// How days, times and lists are put into English.
import time as calendar
import unicode
import ./hours { Period }
import ./occasions { DateNumber, Yearday, per_year }
import ./week { Day, Quarter, Time, dawn, per_hour }

pub fn time(value: Time) -> Text {
  "{(value / per_hour).zero_pad(2)}:{(value % per_hour * 15).zero_pad(2)}"
}

// Gives "a", "a and b" or "a, b and c".
pub fn listed(items: [Text], joiner: Str = "and") -> Text {
  last = items.last() else return ""
  if items.size == 1 { last } else { "{items[..items.size - 1].join(", ")} {joiner} {last}" }
}

// The full stop to follow a title or a name, which is nothing if that has ended its own sentence.
pub fn stop_after(text: Str) -> Str {
  bare = unicode.split_suffix_where(text, it => is_closing_quote(it) or "{it}".is_blank()).0
  if bare.ends_with(".") or bare.ends_with("?") or bare.ends_with("!") { "" } else { "." }
}

pub fn stopped(text: Str) -> Text { "{text}{stop_after(text)}" }

pub fn is_closing_quote(mark: Char) -> Bool { mark is '"' | '\'' | '”' | '’' }

// Splits days into runs of neighbors. A run can pass from Sunday to Monday.
fn runs(chosen: [Day]) -> List<List<Day>> {
  var found = List<List<Day>>()
  for first in Day.all {
    if not chosen.has(first) or chosen.has(first.previous) { continue }
    var run = List<Day>(), day = first
    while chosen.has(day) {
      run.push(day)
      day = Day.all[(day.number + 1) % 7]
    }

    found.push(run)
  }

  found
}

// Gives "Friday and Saturday", "Sunday to Thursday" or "every day".
pub fn days(chosen: [Day], is_short: Bool = false, joiner: Str = "and") -> Text {
  if chosen.is_empty() { return "no days" }
  if Day.all.all(day => chosen.has(day)) { return "every day" }

  var parts = List<Text>()
  for run in runs(chosen) {
    names = run.map(day => "{if is_short { day.short } else { day.label }}")
    if names.size >= 3 {
      parts.push("{names[0]} to {names[names.size - 1]}")
    } else {
      parts.append(names)
    }
  }

  listed(parts, joiner: joiner)
}

pub fn span(period: Period) -> Text { "{time(period.from)}–{time(period.until)}" }

// Gives "from 22:00 to 02:00 on Friday and Saturday", to go in a sentence.
pub fn when(periods: [Period]) -> Text {
  used = periods.filter(period => not period.days.is_empty())
  if used.is_empty() { return "at no time" }
  used.map(it => "from {time(it.from)} to {time(it.until)} {on_days(it)}").join(", and ")
}

// A period that starts after midnight is said to be on a night, so that nobody reads Friday's 01:00
// as Friday morning.
fn on_days(period: Period) -> Text {
  is_night = period.from < dawn
  if Day.all.all(day => period.days.has(day)) {
    return if is_night { "every night" } else { "every day" }
  }

  nights = if not is_night { "" } else if period.days.size == 1 { " night" } else { " nights" }
  "on {days(period.days)}{nights}"
}

// Gives "Saturday night" for the half hour after Saturday's midnight.
pub fn part_of_week(quarter: Quarter) -> Text {
  part = match week.time_of(quarter) / per_hour {
    6..=11 => "morning"
    12..=17 => "afternoon"
    18..=21 => "evening"
    else => "night"
  }

  "{week.licensing_day(quarter).label} {part}"
}

pub fn month(number: calendar.Month) -> Text { calendar.month_names[number - 1] }

pub fn yearday(date: Yearday) -> Text { "{date.day} {month(date.month)}" }

// Gives "Sunday 31 December 2028".
pub fn full_date(date: calendar.Date) -> Text {
  "{Day.all[date.weekday() - 1].label} {date.day} {month(date.month)} {date.year}"
}

// Gives "31 December" or "1 October to 31 March".
pub fn dates(first: Yearday, last: Yearday) -> Text {
  if first == last { yearday(first) } else { "{yearday(first)} to {yearday(last)}" }
}

// Gives "on 1 May and from 1 October to 31 March". A run can pass over the year's end.
pub fn on_dates(chosen: [DateNumber]) -> Text {
  if chosen.size == per_year { return "all year" }
  members = Set.of(chosen)
  var parts = List<Text>()
  for first in chosen {
    if members.has((first - 1).floor_mod(per_year)) { continue }
    var last = first
    while members.has((last + 1) % per_year) { last = (last + 1) % per_year }
    run = dates(Yearday.numbered(first), Yearday.numbered(last))
    parts.push(if first == last { "on {run}" } else { "from {run}" })
  }

  listed(parts)
}

// Gives "from 22:00 to 02:00 when 1 May is a Friday or Saturday".
pub fn when_date_is(periods: [Period], date: Str) -> Text {
  var parts = List<Text>()
  for period in periods {
    night = if period.from < dawn { " at night" } else { "" }
    subject = if parts.is_empty() { "{date} is" } else { "it’s" }
    weekdays = if Day.all.all(day => period.days.has(day)) {
      "any day of the week"
    } else {
      "a {days(period.days, joiner: "or")}"
    }

    parts.push("from {time(period.from)} to {time(period.until)}{night} when {subject} {weekdays}")
  }

  parts.join(", and ")
}
