// Sets of quarter hours, with a bit for each. Every kind of date has to be checked after every
// edit, so the checks work on a whole week at once.
import ./hours { Period }
import ./week { Day, Quarter, per_week }

// Each word holds six hours, counted from dawn on Monday.
const per_word = 24
const words_per_day = 4
const word_count = 28

// In a browser, an array of these is much quicker to make than one of u32s.
type Word = Int where 0 <= it < 1 << per_word
type Place = Int where 0 <= it < per_word

pub type Quarters { words: [Word; word_count] }

pub const empty = Quarters { words: [0; word_count] }
pub const whole = Quarters { words: [(1 << per_word) - 1; word_count] }

fn has_bit(word: Word, place: Place) -> Bool { ((word >> place) & 1) == 1 }

pub fn Quarters.has(self, quarter: Quarter) -> Bool {
  position = week.since_start(quarter)
  has_bit(@words[position / per_word], position % per_word)
}

pub fn Quarters.is_empty(self) -> Bool {
  claim result == every quarter in 0..per_week { not @has(quarter) }

  @words.all(word => word == 0)
}

pub fn Quarters.list(self) -> List<Quarter> { week.quarters_where(quarter => @has(quarter)) }

pub fn Quarters.plus(self, other: Quarters) -> Quarters {
  claim every it in 0..per_week { result.has(it) == (@has(it) or other.has(it)) }

  var words = @words
  for i in 0..word_count { words[i] = @words[i] | other.words[i] }
  Quarters { words }
}

pub fn Quarters.within(self, other: Quarters) -> Quarters {
  claim every it in 0..per_week { result.has(it) == (@has(it) and other.has(it)) }

  var words = @words
  for i in 0..word_count { words[i] = @words[i] & other.words[i] }
  Quarters { words }
}

pub fn Quarters.without(self, other: Quarters) -> Quarters {
  claim every it in 0..per_week { result.has(it) == (@has(it) and not other.has(it)) }

  var words = @words
  for i in 0..word_count { words[i] = @words[i] & ~other.words[i] }
  Quarters { words }
}

// The quarters that are followed by one of these after `wait`. From the next dawn on, it looks in
// `tomorrow`.
pub fn Quarters.ahead(self, wait: Int, tomorrow: Quarters) -> Quarters {
  require 1 <= wait <= 2
  claim every it in 0..per_week {
    later = week.wrap(it + wait)
    result.has(it)
      == if week.since_dawn(it) + wait < week.per_day { @has(later) } else { tomorrow.has(later) }
  }

  var words = @words
  for i in 0..word_count {
    next = if (i + 1) % words_per_day == 0 {
      tomorrow.words[(i + 1) % word_count]
    } else {
      @words[i + 1]
    }

    words[i] = shifted(@words[i], next, wait)
  }

  Quarters { words }
}

fn shifted(word: Word, next: Word, wait: Int) -> Word {
  require 1 <= wait <= 2
  claim every place in 0..24 {
    has_bit(result, place)
      == if place + wait < per_word {
        has_bit(word, place + wait)
      } else {
        has_bit(next, place + wait - per_word)
      }
  }

  (word >> wait) | ((next & bits_below(wait)) << (per_word - wait))
}

pub fn Quarters.meets(self, other: Quarters) -> Bool { not @within(other).is_empty() }

pub fn Quarters.includes(self, other: Quarters) -> Bool { other.without(self).is_empty() }

// The quarters of each of these licensing days from `start` up to `end`, which count from its dawn.
fn on_days(is_chosen: pure fn(Day) -> Bool, start: Int, end: Int) -> Quarters {
  require 0 <= start <= per_week and -per_week <= end <= per_week
  claim every it in 0..per_week {
    result.has(it) == (is_chosen(week.licensing_day(it)) and start <= week.since_dawn(it) < end)
  }

  var words: [Word; word_count] = [0; word_count]
  for i in 0..word_count {
    offset = i % words_per_day * per_word
    words[i] = if start < offset + per_word
        and offset < end
        and is_chosen(Day.all[i / words_per_day]) {
      bits_between(start - offset, end - offset)
    } else {
      0
    }
  }

  Quarters { words }
}

fn bits_between(start: Int, end: Int) -> Word {
  claim every place in 0..24 { has_bit(result, place) == (start <= place < end) }

  bits_below(end) & ~bits_below(start)
}

fn bits_below(limit: Int) -> Word {
  claim every place in 0..24 { has_bit(result, place) == (place < limit) }

  (1 << limit.clamp(0, per_word)) - 1
}

pub fn of_day(day: Day) -> Quarters { on_days(it => it == day, 0, week.per_day) }

pub fn from_today(line: Period) -> Quarters {
  claim every it in 0..per_week { result.has(it) == line.covers_from_today(it) }

  on_days(day => line.days.has(day), line.start(), line.end())
}

pub fn from_yesterday(line: Period) -> Quarters {
  claim every it in 0..per_week { result.has(it) == line.covers_from_yesterday(it) }

  on_days(day => line.days.has(day.previous), 0, line.end() - week.per_day)
}

pub fn of_line(line: Period) -> Quarters {
  claim every it in 0..per_week { result.has(it) == line.covers(it) }

  from_today(line).plus(from_yesterday(line))
}

// What some lines cover, split by whether it's in the licensing day on which they start. That
// matters where the next day may have other hours.
pub data Reach { own_day: Quarters, next_day: Quarters = empty }

pub fn reach_of(lines: [Period]) -> Reach {
  Reach { own_day: of_any(lines, from_today), next_day: of_any(lines, from_yesterday) }
}

pub fn Reach.times(self) -> Quarters { @own_day.plus(@next_day) }

// The position counts from the day's dawn, and may be in the next day.
pub fn Reach.has(self, day: Day, position: Int) -> Bool {
  quarter = week.after_dawn(day, position)
  if position < week.per_day { @own_day.has(quarter) } else { @next_day.has(quarter) }
}

// The quarters that any of the items has.
pub fn of_any<T>(items: [T], quarters_of: pure fn(T) -> Quarters) -> Quarters {
  claim every it in 0..per_week {
    result.has(it) == any item in items { quarters_of(item).has(it) }
  }

  var found = empty
  for item in items { found = found.plus(quarters_of(item)) }
  found
}

// The quarters that more than one of the items has.
pub fn of_several<T>(items: [T], quarters_of: pure fn(T) -> Quarters) -> Quarters {
  claim every it in 0..per_week {
    result.has(it) == (items.count(item => quarters_of(item).has(it)) > 1)
  }

  var once = empty, twice = empty
  for at, item in items {
    invariant every it in 0..per_week {
      count = items[..at].count(done => quarters_of(done).has(it))
      once.has(it) == (count > 0) and twice.has(it) == (count > 1)
    }

    own = quarters_of(item)
    twice = twice.plus(once.within(own))
    once = once.plus(own)
  }

  twice
}
