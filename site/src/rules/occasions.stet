// Seasons and special dates, which come round every year.
import time
import ./roll { Id, Identified }
import ./soundness

// Dates are counted as in a leap year, so that each has the same number every year.
pub const per_year = 366
pub type DateNumber = Int where 0 <= it < per_year
pub const leap_day: DateNumber = 59

// How many dates come before each month, and then before the year's end.
const month_starts = [0, 31, 60, 91, 121, 152, 182, 213, 244, 274, 305, 335, 366]

fn month_length(month: time.Month) -> Int { month_starts[month] - month_starts[month - 1] }

// A date without its year. 29 February is one, and 31 April isn't.
pub data Yearday { day: time.Day, month: time.Month } where day <= month_length(month)

pub fn Yearday.of(day: time.Day, month: time.Month) -> Yearday? {
  claim (result is not none) == (day <= time.days_in_month(2028, month))

  if day <= month_length(month) { Yearday { day, month } } else { none }
}

pub fn Yearday.numbered(number: DateNumber) -> Yearday {
  month = month_starts.partition_point(start => start <= number)
  Yearday { day: number - month_starts[month - 1] + 1, month }
}

pub fn Yearday.number(self) -> DateNumber { month_starts[@month - 1] + @day - 1 }

const new_year = Yearday { day: 1, month: 1 }

// It runs from `first` to `last`, both included, and over the year's end if `last` is the earlier.
pub data Occasion {
  key id: Id,
  name: Text = "",
  first: Yearday = new_year,
  last: Yearday = new_year,
}

pub Occasion is Identified {
  fn id(self) -> Id { @id }
}

// This counts 29 February.
pub fn Occasion.length(self) -> Int { (@last.number() - @first.number()).floor_mod(per_year) + 1 }

pub fn Occasion.includes(self, date: DateNumber) -> Bool {
  (date - @first.number()).floor_mod(per_year) < @length()
}

pub fn Occasion.dates(self) -> List<DateNumber> { dates_where(date => @includes(date)) }

pub fn dates_where(holds: fn(DateNumber) -> Bool) -> List<DateNumber> {
  var found = List<DateNumber>()
  for date in 0..per_year {
    if holds(date) { found.push(date) }
  }

  found
}

// The occasion of lower rank prevails: the shorter, and then the one that was added first.
pub fn Occasion.rank(self) -> (Int, Id) { (@length(), @id) }

pub fn Occasion.meets(self, other: Occasion) -> Bool {
  claim result == any date in 0..per_year { @includes(date) and other.includes(date) }

  // If they share a date, they share one of their first dates.
  proof try_date(self, other, @first.number())
  proof try_date(self, other, other.first.number())
  @includes(other.first.number()) or other.includes(@first.number())
}

// Two occasions that give a clause hours may only share dates if one is an exception to the other.
pub fn Occasion.clashes_with(self, other: Occasion) -> Bool {
  claim result == not soundness.can_share_a_clause(self, other)

  @meets(other) and not @is_exception_to(other) and not other.is_exception_to(self)
}

pub fn Occasion.is_exception_to(self, outer: Occasion) -> Bool {
  claim result == soundness.is_nested_in(self, outer)

  delay = (@first.number() - outer.first.number()).floor_mod(per_year)

  // One that reaches outside has its own first date there, or else the day after the other's last.
  proof try_date(self, outer, @first.number())
  proof try_date(self, outer, (outer.last.number() + 1) % per_year)
  @length() < outer.length() and (outer.length() == per_year or delay + @length() <= outer.length())
}

// One date can show that two occasions meet, or that one isn't within the other.
proof fn try_date(one: Occasion, other: Occasion, date: DateNumber) {
  claim if one.includes(date) and other.includes(date) {
    any shared in 0..per_year { one.includes(shared) and other.includes(shared) }
  }

  claim if one.includes(date) and not other.includes(date) {
    not soundness.is_nested_in(one, other)
  }
}

// This goes by days and months, so it shares no counting with the code.
pub proof fn an_occasion_has_just_its_own_dates(occasion: Occasion, date: Yearday) {
  spec has_begun = is_in_order(occasion.first, date)
  spec is_not_over = is_in_order(date, occasion.last)
  claim occasion.includes(date.number())
    == if is_in_order(occasion.first, occasion.last) {
      has_begun and is_not_over
    } else {
      has_begun or is_not_over
    }
}

spec fn is_in_order(earlier: Yearday, later: Yearday) -> Bool {
  earlier.month < later.month or (earlier.month == later.month and earlier.day <= later.day)
}
