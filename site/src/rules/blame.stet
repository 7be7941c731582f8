// Sorts the dates on which a fault bites into problems: the usual week's, and one for each cause.
import ./calendar { Scene, Setting }
import ./license { Clause, License }
import ./occasions { DateNumber, Occasion }
import ./problems { Fault, Problem }
import ./quarters { Quarters }
import ./roll { Id }
import ./town

pub type Cause =
  | usual_week          // Some dates may be spared all the same.
  | occasions(Setting)  // Those that bring a problem about, on its dates or beside them.

// The times at which a fault bites on the dates of one scene.
pub data Spell { scene: Scene, times: Quarters }

pub fn spells(year: [Scene], times_on: pure fn(Setting) -> Quarters) -> List<Spell> {
  claim result.is_empty() == every scene in year { times_on(scene.setting).is_empty() }

  var found = List<Spell>()
  for scene in year {
    times = times_on(scene.setting)
    if not times.is_empty() { found.push(Spell { scene, times }) }
  }

  found
}

pub fn dates_of(found: [Spell]) -> List<DateNumber> {
  dates = Set.of(found.flat_map(it => it.scene.dates))
  occasions.dates_where(date => dates.has(date))
}

// A look at one clause, through the year's scenes.
pub data Survey { license: read License, year: [Scene], clause: Clause }

// Returns the problems that a fault makes, if it ever bites.
pub fn Survey.whenever(
  self,
  fault: Fault,
  times_on: pure fn(Setting) -> Quarters,
) -> List<Problem> {
  claim result.is_empty() == every scene in @year { times_on(scene.setting).is_empty() }
  claim every problem in result { problem.clause == @clause }

  found = spells(@year, times_on)
  if found.is_empty() { return [] }

  usual = @usual_times(fault, found, times_on)
  causes = found.map(spell => {
    if @is_repeat(fault, usual, spell) {
      Cause.usual_week
    } else {
      @cause_of(fault, spell, times_on)
    }
  })

  var problems = List<Problem>()
  for cause in causes {
    if problems.any(it => it.cause == cause) { continue }
    var own = List<Spell>()
    for i, spell in found {
      if causes[i] == cause { own.push(spell) }
    }

    problems.push(
      if cause == :usual_week {
        // A date isn't spared just because an occasion makes it worse.
        felt =
          found.filter(it => own.has(it) or (it.times.meets(usual) and @may_be_usual(fault, it)))
        dates = if felt.size == @year.size { none } else { some(dates_of(felt)) }
        Problem { clause: @clause, fault, times: usual, dates, spells: own }
      } else {
        times = quarters.of_any(own, it => it.times)
        Problem { clause: @clause, fault, times, dates: dates_of(own), cause, spells: own }
      }
    )
  }

  problems.sorted_by(it => not it.is_usual())
}

// The times at which the usual week is at fault. Seasons may replace its hours on every date, so
// it takes a date on which they have no part in the fault, or else a fault on all dates.
fn Survey.usual_times(
  self,
  fault: Fault,
  found: [Spell],
  times_on: pure fn(Setting) -> Quarters,
) -> Quarters {
  weekly = times_on(Setting {})
  as_usual = found.filter(spell => {
    setting = spell.scene.setting
    if not @has_usual_lines(spell) or not weekly.includes(spell.times) { return false }
    if setting.today.is_empty() { return true }
    is_untouched = spell.times == weekly
      and @written_for(fault, spell) is none
      and setting.today.all(it => times_on(without(setting, it)) == weekly)
    is_untouched or (found.size == @year.size and found.all(it => it.times.includes(spell.times)))
  })

  quarters.of_any(as_usual, it => it.times)
}

fn Survey.has_usual_lines(self, spell: Spell) -> Bool {
  @license.schedule_of(@clause).prevailing(spell.scene.setting.today) is none
}

// The occasion that has the lines which a remedy would have to change, if any does. They're the
// clause's own, or those of the standard condition that falls short.
fn Survey.written_for(self, fault: Fault, spell: Spell) -> Id? {
  falling_short = @license.conditions.items.filter(it => match fault {
    :breaks(:door_staff) => it.is_standard(town.door_staff_code)
    :breaks(:proof_of_age) => it.is_standard(town.proof_of_age_code)
    else => false
  })

  clauses = [@clause] + falling_short.map(it => Clause.condition(it.id))
  giving = spell.scene.setting.today.filter(
    occasion => clauses.any(it => @license.schedule_of(it).has(occasion.id))
  )
  giving.min_by(it => it.rank())?.id
}

// An occasion's lines overlap, or reach the dead hours, whatever the usual ones do.
fn Survey.may_be_usual(self, fault: Fault, spell: Spell) -> Bool {
  fault is not :overlapping_lines | :breaks(:dead_hours) or @has_usual_lines(spell)
}

// Whether a spell is just the usual week's problem again.
fn Survey.is_repeat(self, fault: Fault, usual: Quarters, spell: Spell) -> Bool {
  if usual.is_empty() or not @may_be_usual(fault, spell) { return false }
  if usual.includes(spell.times) { return true }

  // Having no Proof of age at all is one problem, however many sets of hours need it.
  fault == :breaks(:proof_of_age)
    and not @license.conditions.items.any(it => it.is_standard(town.proof_of_age_code))
}

// Leaves out each occasion without which the fault would bite all the same. If that's all of them,
// it's the usual week's.
fn Survey.cause_of(
  self,
  fault: Fault,
  spell: Spell,
  times_on: pure fn(Setting) -> Quarters,
) -> Cause {
  kept = @written_for(fault, spell)

  // If the usual hours would be even worse, leaving out an occasion mustn't fall back on them.
  is_usual_worse = times_on(Setting {}).includes(spell.times)
  var needed = spell.scene.setting
  for occasion in each_once(needed).sorted_by(it => it.rank()) {
    if occasion.id == kept { continue }
    fewer = without(needed, occasion)
    times = times_on(fewer)
    is_same = if is_usual_worse {
      times == spell.times and not fewer.today.is_empty()
    } else {
      times.includes(spell.times)
    }

    if is_same { needed = fewer }
  }

  if each_once(needed).is_empty() { return :usual_week }

  // An occasion's first, middle and last days all have the same cause.
  yesterday = needed.yesterday.filter(it => not needed.today.has(it))
  tomorrow = needed.tomorrow.filter(it => not needed.today.has(it) and not yesterday.has(it))
  :occasions(Setting { yesterday, today: needed.today, tomorrow })
}

fn without(setting: Setting, occasion: Occasion) -> Setting {
  Setting {
    yesterday: setting.yesterday.filter(it => it != occasion),
    today: setting.today.filter(it => it != occasion),
    tomorrow: setting.tomorrow.filter(it => it != occasion),
  }
}

fn each_once(setting: Setting) -> List<Occasion> {
  var found = List<Occasion>()
  for it in setting.yesterday + setting.today + setting.tomorrow {
    if not found.has(it) { found.push(it) }
  }

  found
}
