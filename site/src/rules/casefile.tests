import ./sample

// The sample as it was issued, with a tenth condition whose ending was saved as plain words.
fn issued_with(ending: Str) -> Casefile {
  var draft = sample.issued()
  draft.conditions.add(Condition {
    id: 10,
    wording: [:words("Condition "), :condition(2), :words(ending)],
  })

  date = time.Date.parse("2026-06-01") else panic("this is a date")
  Casefile { draft, last_issue: Issue { license: draft, date } }
}

fn reopened(saved: Casefile) -> Casefile {
  Casefile.open(json.encode(saved)) else panic("what was saved should open")
}

test "a license with nothing more to find opens as it was" {
  expect reopened(sample.casefile()) == sample.casefile()
}

test "an issued license keeps its date when more of its references are found" {
  (linked, flagged) = (reopened(issued_with(" above or 3.")), reopened(issued_with(", 3 apply.")))
  expect linked.issue_date() is not none and flagged.issue_date() is not none
  expect linked.draft.conditions.items[9].wording.has(:condition(3))
  expect problems.find(linked.draft).is_empty()
  expect problems.find(flagged.draft).map(it => it.fault) == [:broken(:unlinked("3"))]
}

test "a deleted condition is reread too, since it can be restored" {
  var saved = issued_with(" to 4.")
  saved.draft.conditions.delete(10)
  var license = reopened(saved).draft
  license.conditions.restore(10)
  expect problems.find(license).map(it => it.fault) == [:broken(:range(" to 4"))]
}

test "a time or a number of people that's out of range isn't opened" {
  (until, capacity) = (each(95, 96), each(0, -1))
  opening = `"opening":[{"days":[],"from":0,"until":#}]`.replace("#", "{until}")
  areas = `"areas":{"items":[{"id":1,"capacity":#}],"next_id":2}`.replace("#", "{capacity}")
  opened = Casefile.open(`{"draft":{#}}`.replace("#", "{opening},{areas}"))
  expect (opened is not none) == (until == 95 and capacity == 0)
}
