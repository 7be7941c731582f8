import json
import test_tabs { BrowserTab, css, open_tab }
import ./rules/casefile { Casefile, Issue }
import ./rules/fixtures { bar, daily, occasion }
import ./rules/license { Area, Condition, Effect, Particulars }
import ./rules/sample
import ./steps { is_stamped, open_mended, open_part }

with test_tabs

test "a draft can't be issued, and the review shows what the patch changed" {
  set_time_limit(2m)
  tab = open_tab("/")
  tab.click("Review and issue")
  expect tab.is_disabled("Issue")
    and tab.is_visible("It can’t be issued with 2 problems unresolved.")
  expect tab.texts(css("dialog del")).join(" ").contains("Roof Garden")
  expect tab.texts(css("dialog del")).join(" ").contains("Outdoors, for 25.")
  expect tab.texts(css("dialog ins")).join(" ").contains("02:30")
}

test "the list of problems leads to each one, and then the license can be issued" {
  set_time_limit(2m)
  tab = open_tab("/")
  tab.click("2 problems")
  expect tab.texts(css(".problem b")) == ["P2 · Live music", "9 · Parapet"]
  tab.click(css(".problem b", text: "9 · Parapet"))
  expect tab.value("Title") == "Parapet"
  tab.click("Delete condition 9")
  tab.click("1 problem")
  tab.click(css(".problem"))
  tab.click("Trim the hours")
  expect tab.is_visible("No conflicts") and not is_stamped(tab) and tab.count(css(".dated")) == 0

  for target in ["Review and issue", "Issue", "Review and issue"] { tab.click(target) }
  expect tab.is_disabled("Issue")
  tab.click("Close")
  expect tab.count(css(".dated")) == 1

  // A sound change takes the date off, but doesn't bring the stamp back.
  tab.type("Until, line 2", "01:00")
  expect tab.count(css(".dated")) == 0 and not is_stamped(tab)
}

test "an issued license has its date again once a new condition is deleted" {
  set_time_limit(2m)
  tab = open_tab("/")
  for target in [
    "Trim the hours", "Go to condition 9", "Delete condition 9", "Review and issue", "Issue",
    "Write a condition",
  ] {
    tab.click(target)
  }

  expect tab.count(css(".dated")) == 0
  tab.click("Delete condition 9")
  expect tab.count(css(".dated")) == 1
}

fn add_cameras(tab: BrowserTab) {
  for target in ["Add from stock", "Add Cameras", "Done"] { tab.click(target) }
}

fn expect_as_issued(tab: BrowserTab) {
  expect tab.texts(css(".dated")) == ["Mar 1, 2027"]
  tab.click("Review and issue")
  expect tab.is_visible("Nothing has changed since it was issued on Mar 1, 2027.")
  expect tab.is_disabled("Issue")
  tab.click("Close")
}

test "the date stays through a spare line, a space, and a condition that's added again" {
  set_time_limit(4m)
  tab = open_mended()
  add_cameras(tab)
  steps.issue(tab)
  open_part(tab, "Premises")
  tab.click("Add a line of hours")
  expect_as_issued(tab)
  tab.click("Go to condition 9")
  tab.type("Title", "Parapet ")
  expect_as_issued(tab)

  tab.click("Delete condition 10")
  expect tab.count(css(".dated")) == 0
  tab.reload()
  open_part(tab, "Conditions")
  add_cameras(tab)
  expect_as_issued(tab)
  tab.type("Wording", tab.value("Wording").replace("31 days", "28 days"))
  expect tab.count(css(".dated")) == 0
}

test "the review doesn't say No changes of a stop that shows only on the certificate" {
  set_time_limit(2m)
  tab = open_mended()
  steps.issue(tab)
  open_part(tab, "Premises")
  tab.type("Supervisor", "Marguerite Okafor.")
  expect tab.count(css(".dated")) == 0
  tab.click("Review and issue")
  expect tab.has_text(css("dialog"), "has a small change") and not tab.is_disabled("Issue")
  expect not tab.has_text(css("dialog"), "No changes")
}

test "blank particulars bring no stamp, but are named and stop the issue" {
  set_time_limit(2m)
  tab = open_mended()
  open_part(tab, "Premises")
  tab.type("License number", "")
  tab.type("Address", " ")
  expect not is_stamped(tab)
  tab.click("Review and issue")
  expect tab.is_disabled("Issue")
  expect tab.texts(css("dialog .alert"))
    == ["It can’t be issued without an address and a license number."]

  tab.click("Close")
  tab.type("License number", "TOL/1")
  tab.type("Address", "1 Quay")
  tab.type("Supervisor", "")
  steps.issue(tab)
  expect tab.count(css(".dated")) == 1
}

test "a wholly blank license can't be issued" {
  set_time_limit(2m)
  tab = open_tab("/")
  for target in ["File", "Start a blank license", "Replace"] { tab.click(target) }
  expect not is_stamped(tab)
  tab.click("Review and issue")
  expect tab.is_disabled("Issue")
  expect tab.texts(css("dialog .alert")) == [
    "It can’t be issued without a venue, an address, a license holder, a license number and a permitted activity.",
  ]
}

test "an issued license that's stamped on opening has no date, except in the review" {
  set_time_limit(2m)
  var draft = sample.issued()
  draft.set_hours(:condition(5), [])
  date = fixtures.date("2026-06-01")
  saved = json.encode(Casefile { draft, last_issue: Issue { license: draft, date } })

  tab = open_tab("/")
  steps.open_file(tab, saved)
  expect steps.printed(tab, 5).ends_with("at no time.")
  expect is_stamped(tab) and tab.count(css(".dated")) == 0
  tab.click("Review and issue")
  expect tab.is_visible("Nothing has changed since it was issued on Jun 1, 2026.")
  expect tab.is_disabled("Issue")
}

// Every title, name, particular and duty ends the same way, and is printed wherever one can be.
fn all_ending_in(ending: Str) -> License {
  var license = fixtures.tavern()
  license.particulars = Particulars {
    venue: ending,
    address: ending,
    holder: ending,
    supervisor: ending,
    number: ending,
  }

  license.areas.update(Area { id: bar, name: ending })
  fixtures.permit(edit license, :films, [bar], daily(19, 22))
  fixtures.give(edit license, :opening, occasion((1, 6), (31, 8), name: "A {ending}"), daily(11, 1))
  fixtures.give(
    edit license,
    :opening,
    occasion((1, 7), (1, 7), name: ending, id: 2),
    daily(12, 21),
  )
  for effect in [Effect.duty, :limit(5)] {
    id = license.conditions.next_id
    license.conditions.add(Condition {
      id,
      title: ending,
      effect,
      area: bar,
      wording: [:words(ending)],
    })
  }

  license
}

test "nowhere on the page does a stop follow text that has ended its own sentence" {
  set_time_limit(4m)
  tab = open_tab("/")
  open_part(tab, "Conditions")
  for ending in ["zz.", "zz?", "zz! ", "“zz.”", `"zz?"`, "“‘zz!’”", "'zz.'", "zz"] {
    last_issue = Issue { license: License {}, date: fixtures.date("2026-06-01") }
    steps.store(tab, json.encode(Casefile { draft: all_ending_in(ending), last_issue }))
    tab.click("Review and issue")
    stops = [".certificate", ".editor", "dialog"].map(part => {
      tab.texts(css("{part}"))[0].replace(" .", ".").split_text("{ending.trim()}.").list().size - 1
    })

    expect (ending, stops) == (ending, if ending == "zz" { [5, 2, 9] } else { [0, 0, 0] })
    tab.click("Close")
  }
}
