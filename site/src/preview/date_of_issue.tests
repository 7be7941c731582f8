// The certificate is dated while it reads as it was issued, and has no stamp.
import json
import test_tabs { BrowserTab, css, open_tab, role }
import ../events { with_music_until }
import ../rules/casefile { Casefile, Issue }
import ../rules/fixtures
import ../rules/license { Area, Condition, License }
import ../rules/problems
import ../rules/sample
import ../steps { is_stamped, open_mended, open_part, store }

with test_tabs

test "an issued license has its date again once a new condition is deleted" {
  set_time_limit(2m)
  tab = open_tab("/")
  for target in [
    "Trim the hours", "Go to condition 9", "Delete condition 9", "Review and issue", "Issue",
    "Write a condition",
  ] {
    tab.click(target)
  }

  expect tab.count(css(".dated")) == 0
  tab.click("Delete condition 9")
  expect tab.count(css(".dated")) == 1
}

fn add_cameras(tab: BrowserTab) {
  for target in ["Add from stock", "Add Cameras", "Done"] { tab.click(target) }
}

fn expect_as_issued(tab: BrowserTab) {
  expect tab.texts(css(".dated")) == ["Mar 1, 2027"]
  tab.click("Review and issue")
  expect tab.is_visible("Nothing has changed since it was issued on Mar 1, 2027.")
  expect tab.is_disabled("Issue")
  tab.click("Close")
}

test "the date stays through a spare line, a space, and a condition that's added again" {
  set_time_limit(4m)
  tab = open_mended()
  add_cameras(tab)
  steps.issue(tab)
  open_part(tab, "Premises")
  tab.click("Add a line of hours")
  expect_as_issued(tab)
  tab.click("Go to condition 9")
  tab.type("Title", "Parapet ")
  expect_as_issued(tab)

  tab.click("Delete condition 10")
  expect tab.count(css(".dated")) == 0
  tab.reload()
  open_part(tab, "Conditions")
  add_cameras(tab)
  expect_as_issued(tab)
  tab.type("Wording", tab.value("Wording").replace("31 days", "28 days"))
  expect tab.count(css(".dated")) == 0
}

test "an issued license that's stamped on opening has no date, except in the review" {
  set_time_limit(2m)
  var draft = sample.issued()
  draft.set_hours(:condition(5), [])
  date = fixtures.date("2026-06-01")
  saved = json.encode(Casefile { draft, last_issue: Issue { license: draft, date } })

  tab = open_tab("/")
  steps.open_file(tab, saved)
  expect steps.printed(tab, 5).ends_with("at no time.")
  expect is_stamped(tab) and tab.count(css(".dated")) == 0
  tab.click("Review and issue")
  expect tab.is_visible("Nothing has changed since it was issued on Jun 1, 2026.")
  expect tab.is_disabled("Issue")
}

// It's sound, and has a little of everything that's saved. Each of its occasions is printed.
fn with_everything() -> License {
  var draft = with_music_until(23)
  draft.opening = fixtures.weekly([:friday, :saturday], 12, 1) + fixtures.weekly([], 9, 10)
  draft.set_hours(:permission(1), fixtures.weekly([:friday], 19, 23))
  draft.conditions.add(Condition { id: 3, title: "Queue", effect: :limit(20), stock_code: "X1" })
  fixtures.give(edit draft, :condition(1), fixtures.occasion((1, 5), (7, 5), name: "Fair"), [])
  draft.areas.add(Area { id: 3, name: "Yard" })
  draft.areas.delete(3)
  _ = draft.conditions.reserve()
  draft
}

// Changes each number, text and switch of a saved license in turn, whatever it stands for.
fn with_one_change(saved: Str) -> List<Text> {
  var found = List<Text>()
  for at in 0..saved.size - 1 {
    if saved[at] >= 128 { continue }
    (before, rest) = (saved[..at], saved[at..])
    is_last = saved[at + 1] is ',' | '}' | ']'
    if saved[at].to_digit(10) is some(digit) and is_last {
      found.push("{before}{(digit + 1) % 10}{rest[1..]}")
    }

    if saved[at] == '"' and is_last { found.extend(["{before} {rest}", "{before}s{rest}"]) }
    if rest.strip_prefix("false") is some(after) { found.push("{before}true{after}") }
  }

  found
}

test "whatever is changed, an unstamped certificate is dated just if it reads as it was issued" {
  set_time_limit(6m)
  last_issue = Issue { license: with_everything(), date: fixtures.date("2026-06-01") }
  tab = open_tab("/")
  store(tab, json.encode(Casefile { draft: last_issue.license, last_issue }))
  wording = css(".leaf > :not(footer)")
  issued = tab.texts(wording)
  var outcomes = Set<Bool>()
  for changed in with_one_change(json.encode(last_issue.license)) {
    draft = json.try_decode<License>(changed) else continue
    if not problems.find(draft).is_empty() { continue }
    store(tab, json.encode(Casefile { draft, last_issue }))
    reads_as_issued = tab.texts(wording) == issued
    expect (changed, tab.count(css(".dated")) == 1) == (changed, reads_as_issued)
    outcomes.add(reads_as_issued)
  }

  expect outcomes.size == 2
}

test "the date goes when one of two Fairs is deleted, and is back when it's restored" {
  set_time_limit(3m)
  tab = open_mended()
  for date in ["1 May", "1 September"] { steps.add_occasion(tab, "Fair", date, date) }
  steps.give(tab, "condition 5", "Fair (O1)", "23:00-09:00")
  steps.give(tab, "condition 5", "Fair (O2)", "21:00-09:00")
  steps.issue(tab)
  as_issued: List<Text> = [
    "Fair (O1), 1 May. Prevails over the usual hours.",
    "every day 23:00–09:00",
    "Fair (O2), 1 September. Prevails over the usual hours.",
    "every day 21:00–09:00",
  ]

  expect tab.texts(css("#clause-5 .occasional > *")) == as_issued
  open_part(tab, "Occasions")
  tab.click("Delete occasion O1")
  expect tab.texts(css("#clause-5 .occasional > p"))
    == ["[deleted: Fair]", "Fair, 1 September. Prevails over the usual hours."]
  expect is_stamped(tab) and tab.count(css(".dated")) == 0

  open_part(tab, "Conditions")
  tab.click("Restore Fair")
  expect tab.texts(css("#clause-5 .occasional > *")) == as_issued
  expect_as_issued(tab)
}

test "the date goes while an activity's areas are printed in another order" {
  set_time_limit(3m)
  tab = open_mended()
  steps.issue(tab)
  tab.click("Go to activity P2")
  for (area, places, dates) in [
    ("Main Bar", "Cellar, Main Bar", 0), ("Cellar", "Main Bar, Cellar", 1),
  ] {
    tab.click("Remove: {area}")
    tab.type("Areas where it’s permitted", area)
    tab.click(role(:option, area))
    expect tab.texts(css("#clause-P2 .places")) == [places]
    expect tab.count(css(".dated")) == dates and not is_stamped(tab)
  }
}
