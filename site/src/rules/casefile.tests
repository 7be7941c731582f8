import ./edits
import ./license { Area, Clause, Permission }
import ./occasions { Occasion }
import ./sample
import ./schedule { OccasionHours }
import ./fixtures
import ./remedies

// The sample as it was issued, with a tenth condition whose ending was saved as plain words.
fn issued_with(ending: Str) -> Casefile {
  var draft = sample.issued()
  draft.conditions.add(Condition {
    id: 10,
    wording: [:words("Condition "), :condition(2), :words(ending)],
  })

  date = fixtures.date("2026-06-01")
  Casefile { draft, last_issue: Issue { license: draft, date } }
}

fn reopened(saved: Casefile) -> Casefile {
  Casefile.open(json.encode(saved)) else panic("what was saved should open")
}

test "a license with nothing more to find opens as it was" {
  expect reopened(sample.casefile()) == sample.casefile()
}

test "an issued license keeps its date when more of its references are found, unless one is flagged" {
  (linked, flagged) = (reopened(issued_with(" above or 3.")), reopened(issued_with(", 3 apply.")))
  expect linked.issue_date() is not none and flagged.issue_date() is none
  expect linked.is_as_issued() and flagged.is_as_issued()
  expect linked.draft.conditions.items[9].wording.has(:condition(3))
  expect problems.find(linked.draft).is_empty()
  expect problems.find(flagged.draft).map(it => it.fault) == [:broken(:unlinked("3"))]
}

test "a deleted condition is reread too, since it can be restored" {
  var saved = issued_with(" to 4.")
  saved.draft.conditions.delete(10)
  var license = reopened(saved).draft
  license.conditions.restore(10)
  expect problems.find(license).map(it => it.fault) == [:broken(:range(" to 4"))]
}

test "a time or a number of people that's out of range isn't opened" {
  (until, capacity) = (each(95, 96), each(0, -1))
  opening = `"opening":[{"days":[],"from":0,"until":#}]`.replace("#", "{until}")
  areas = `"areas":{"items":[{"id":1,"capacity":#}],"next_id":2}`.replace("#", "{capacity}")
  opened = Casefile.open(`{"draft":{#}}`.replace("#", "{opening},{areas}"))
  expect (opened is not none) == (until == 95 and capacity == 0)
}

test "just what's missing is named, and stops the issue without being a problem" (
  is_gone: [Bool; 7],
) {
  blank = each("", " ", "\t\u{a0}")
  var draft = sample.issued()
  if is_gone[0] { draft.particulars.venue = blank }
  if is_gone[1] { draft.particulars.address = blank }
  if is_gone[2] { draft.particulars.holder = blank }
  if is_gone[3] { draft.particulars.number = blank }
  if is_gone[4] {
    for id in 1..=4 { draft.permissions.delete(id) }
  }

  if is_gone[5] { draft.particulars.supervisor = blank }
  if is_gone[6] { draft.particulars.hearing = none }

  var expected = List<Text>()
  for i, name in [
    "a venue",
    "an address",
    "a license holder",
    "a license number",
    "a permitted activity",
  ] {
    if is_gone[i] { expected.push(name) }
  }

  expect missing(draft) == expected and problems.find(draft).is_empty()
  var file = Casefile { draft }
  expect file.issue(time.date(Clock.now())) == expected.is_empty()
}

type Part = area | permission | condition | occasion
type Change = add(Part) | venue | opening | capacity | hours | move | reword(u8) | give(Timed)
type Timed = opening | permission | condition

// Makes a change, or takes it back as the officer would by hand.
fn make(edit license: License, change: Change, is_back: Bool) {
  issued = sample.issued()
  match change {
    :add(:occasion) if is_back => license.occasions.delete(license.occasions.next_id - 1)
    :add(:occasion) => license.occasions.add(Occasion { id: license.occasions.next_id })
    :give(timed) => {
      clause: Clause = match timed {
        :opening => :opening
        :permission => :permission(1)
        :condition => :condition(4)
      }

      if is_back {
        license.remove_hours(clause, 1)
      } else {
        license.set_hours(clause, issued.hours_of(clause), occasion: 1)
      }
    }
    :add(part) if is_back => license.delete(match part {
      :area => :area(license.areas.next_id - 1)
      :permission => :permission(license.permissions.next_id - 1)
      else => :condition(license.conditions.next_id - 1)
    })
    :add(:area) => license.areas.add(Area { id: license.areas.next_id })
    :add(:permission) => license.permissions.add(Permission {
      ..issued.permissions.items[0],
      id: license.permissions.next_id,
    })
    :add(:condition) => license.conditions.add(Condition { id: license.conditions.next_id })
    :venue => license.particulars.venue = if is_back { issued.particulars.venue } else { "" }
    :opening => license.opening = if is_back { issued.opening } else { [] }
    :capacity => license.areas.update(Area {
      ..issued.areas.items[0],
      capacity: if is_back { 120 } else { 1 },
    })
    :hours =>
      license.set_hours(:permission(1), if is_back { issued.hours_of(:permission(1)) } else { [] })
    :move => license.conditions.move(1, if is_back { 0 } else { 1 })
    :reword(pick) => {
      it = copy license.conditions.items[pick % 9]
      typed = wording.write(issued, issued.conditions.items[pick % 9].wording)
        + if is_back { "" } else { "x" }
      license.conditions.update(Condition {
        ..it,
        wording: edits.enter(license, it.wording, typed, typed.size),
      })
    }
  }
}

test "the date goes with any change, and comes back when it's put back by hand" (
  changes: [Change; 4],
) {
  var file = issued_with(" applies.")
  file.draft.occasions.add(Occasion { id: 1 })
  expect file.issue(time.date(Clock.now()))
  date = file.issue_date() else panic("it has been issued")
  for change in changes {
    make(edit file.draft, change, false)
    expect file.issue_date() is none
    make(edit file.draft, change, true)
    expect file.issue_date() == date
  }

  expect reopened(file).issue_date() == date
}

test "whatever the browser holds opens again, with its wording as it was" (saved: Casefile) {
  expect json.try_decode<Casefile>(json.encode(saved)) == saved
  resumed = Casefile.resume(json.encode(saved)) else panic("what was saved should open")
  expect Casefile.open(json.encode(resumed)) is not none
  opened = resumed.draft
  expect opened.conditions.items.map(it => wording.write(opened, it.wording))
    == saved.draft.conditions.items.map(it => wording.write(saved.draft, it.wording))
}

type Holder = opening | permission | condition | condition_without_hours

// Occasions 1 and 3 are there, 2 is deleted, and 4 would be added next.
type OccasionId = Int where 0 <= it <= 4

fn with_sets(holder: Holder, ids: [OccasionId], is_deleted: Bool) -> License {
  var license = sample.issued()
  for id in 1..=3 { license.occasions.add(Occasion { id }) }
  license.occasions.delete(2)
  occasional = List.filled_by(ids.size, i => OccasionHours {
    occasion: ids[i],
    lines: fixtures.daily(12, i % 24),
  })

  match holder {
    :opening => license.occasional_opening = occasional
    :permission =>
      license.permissions.update(Permission { ..license.permissions.items[0], occasional })
    :condition => license.conditions.update(Condition { ..license.conditions.items[1], occasional })
    :condition_without_hours =>
      license.conditions.update(Condition { ..license.conditions.items[0], occasional })
  }

  if is_deleted {
    for clause in [Clause.permission(1), :condition(1), :condition(2)] { license.delete(clause) }
  }

  license
}

test "a file opens just if each set of hours, in any clause, is the only one for a known occasion" (
  holder: Holder,
  drawn: [OccasionId; 3],
  is_deleted: Bool,
  is_in_the_issue: Bool,
) {
  ids = drawn[..each(1, 2, 3)]
  license = with_sets(holder, ids, is_deleted)
  saved = if is_in_the_issue {
    Casefile {
      draft: sample.issued(),
      last_issue: Issue { license, date: fixtures.date("2026-06-01") },
    }
  } else {
    Casefile { draft: license }
  }

  could_be_saved = Set.of(ids).size == ids.size and ids.all(id => 1 <= id <= 3)
  expect Casefile.open(json.encode(saved)) == if could_be_saved { saved } else { none }
}

test "whatever remedies and deletions make of a license, its file opens as it was" (seed: u32) {
  var license = fixtures.drawn(seed)
  for problem in problems.find(license) {
    for remedy in fixtures.offers(license, problem) {
      remedies.apply(edit license, problem, remedy)
    }
  }

  var saved = Casefile {
    draft: license,
    last_issue: Issue { license, date: fixtures.date("2026-06-01") },
  }

  for id in 1..=3 {
    saved.draft.occasions.delete(id)
    saved.draft.permissions.delete(id)
    saved.draft.conditions.delete(id)
    expect reopened(saved) == saved
  }
}
