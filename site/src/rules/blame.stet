// Sorts the dates on which a fault bites into problems: the usual week's, and one for each cause.
import ./calendar { Scene, Setting }
import ./license { Clause, License }
import ./occasions { DateNumber, Occasion }
import ./problems { Fault, Problem }
import ./quarters { Quarters }
import ./roll { Id }
import ./town

// The times at which a fault bites on the dates of one scene.
pub data Spell { scene: Scene, times: Quarters }

pub fn spells(year: [Scene], times_on: pure fn(Setting) -> Quarters) -> List<Spell> {
  claim result.is_empty() == every scene in year { times_on(scene.setting).is_empty() }

  var found = List<Spell>()
  for scene in year {
    times = times_on(scene.setting)
    if not times.is_empty() { found.push(Spell { scene, times }) }
  }

  found
}

pub fn dates_of(found: [Spell]) -> List<DateNumber> {
  dates = Set.of(found.flat_map(it => it.scene.dates))
  occasions.dates_where(date => dates.has(date))
}

// A look at one clause, through the year's scenes.
pub data Survey { license: read License, year: [Scene], clause: Clause }

// Returns the problems that a fault makes, if it ever bites.
pub fn Survey.whenever(
  self,
  fault: Fault,
  times_on: pure fn(Setting) -> Quarters,
) -> List<Problem> {
  claim result.is_empty() == every scene in @year { times_on(scene.setting).is_empty() }
  claim every problem in result { problem.clause == @clause }

  found = spells(@year, times_on)
  if found.is_empty() { return [] }

  // Occasions may replace the usual hours on every date, and then the usual week is never at fault.
  weekly = times_on(Setting {})
  as_usual = found.filter(it => @own_set(it) is none and weekly.includes(it.times))
  usual = quarters.of_any(as_usual, it => it.times)
  causes = found.map(spell => {
    if @is_repeat(fault, usual, spell) {
      Setting {}
    } else {
      cause_of(spell, @own_set(spell), times_on)
    }
  })

  var problems = List<Problem>()
  for cause in causes {
    if problems.any(it => it.cause == cause) { continue }
    var own = List<Spell>()
    for i, spell in found {
      if causes[i] == cause { own.push(spell) }
    }

    problems.push(
      if cause == Setting {} {
        // A date isn't spared just because an occasion makes it worse.
        felt =
          found.filter(it => own.has(it) or (it.times.meets(usual) and @may_be_usual(fault, it)))
        dates = if felt.size == @year.size { none } else { some(dates_of(felt)) }
        Problem { clause: @clause, fault, quarters: usual.list(), dates, spells: own }
      } else {
        times = quarters.of_any(own, it => it.times).list()
        Problem {
          clause: @clause,
          fault,
          quarters: times,
          dates: dates_of(own),
          cause,
          spells: own,
        }
      }
    )
  }

  problems.sorted_by(it => not it.is_usual())
}

// The occasion whose lines the clause has during a spell, or none for its usual ones.
fn Survey.own_set(self, spell: Spell) -> Id? {
  @license.schedule_of(@clause).prevailing(spell.scene.setting.today)
}

// An occasion's lines overlap, or reach the dead hours, whatever the usual ones do.
fn Survey.may_be_usual(self, fault: Fault, spell: Spell) -> Bool {
  fault is not :overlapping_lines | :breaks(:dead_hours) or @own_set(spell) is none
}

// Whether a spell is just the usual week's problem again.
fn Survey.is_repeat(self, fault: Fault, usual: Quarters, spell: Spell) -> Bool {
  if usual.is_empty() or not @may_be_usual(fault, spell) { return false }
  if usual.includes(spell.times) { return true }

  // Having no Proof of age at all is one problem, however many sets of hours need it.
  fault == :breaks(:proof_of_age)
    and not @license.conditions.items.any(it => it.is_standard(town.proof_of_age_code))
}

// Leaves out each occasion without which the fault would bite all the same. It keeps the one whose
// lines the clause has, since those are what a remedy would have to change.
fn cause_of(spell: Spell, own: Id?, times_on: pure fn(Setting) -> Quarters) -> Setting {
  var needed = spell.scene.setting
  for occasion in each_once(needed).sorted_by(it => it.rank()) {
    if occasion.id == own { continue }
    fewer = Setting {
      yesterday: needed.yesterday.filter(it => it != occasion),
      today: needed.today.filter(it => it != occasion),
      tomorrow: needed.tomorrow.filter(it => it != occasion),
    }

    if times_on(fewer).includes(spell.times) { needed = fewer }
  }

  // An occasion's first, middle and last days all have the same cause.
  yesterday = needed.yesterday.filter(it => not needed.today.has(it))
  tomorrow = needed.tomorrow.filter(it => not needed.today.has(it) and not yesterday.has(it))
  Setting { yesterday, today: needed.today, tomorrow }
}

fn each_once(setting: Setting) -> List<Occasion> {
  var found = List<Occasion>()
  for it in setting.yesterday + setting.today + setting.tomorrow {
    if not found.has(it) { found.push(it) }
  }

  found
}
