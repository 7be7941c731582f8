import test_tabs { BrowserTab, css }
import ./rules/week { Day }
import ./steps { flags, is_stamped, open_mended, open_part, printed, printed_hours, set_line }

with test_tabs

// Expects one problem on each of these clauses and no others, and the stamp if there are any.
fn expect_flagged(tab: BrowserTab, labels: [Text]) {
  count = labels.size.with_noun("problem", "problems")
  expect tab.texts(css(".verdict")) == [if labels.is_empty() { "No conflicts" } else { count }]
  expect tab.texts(css(".entry.flagged .label")) == labels
  expect is_stamped(tab) == not labels.is_empty()
}

fn toggle_days(tab: BrowserTab, days: [Day], line: Int = 1) {
  for day in days { tab.click("{day.label}, line {line}") }
}

fn close_on_sunday(tab: BrowserTab, area: Str, from: Str, until: Str) {
  tab.click("Write a condition")
  tab.type("Where", area)
  tab.type("What it does", "Closes a place")
  tab.click("Only at set hours")
  toggle_days(tab, Day.all[..6])
  set_line(tab, "line 1", from, until)
}

test "a Sunday closure that would fall on Monday's lunch is flagged" {
  set_time_limit(3m)
  tab = open_mended()
  close_on_sunday(tab, "Terrace", "00:00", "15:00")
  for (from, until) in [
    ("00:00", "15:00"), ("00:00", "12:00"), ("00:00", "00:00"), ("05:00", "01:00"),
  ] {
    set_line(tab, "line 1", from, until)
    expect_flagged(tab, ["10"])
    expect flags(tab) == [
      "The time from {from} to {until} on Sunday night runs into the next day. A day’s own hours start at 06:00. Split {from}–{until} into two lines: {from}–06:00 for the night, and 06:00–{until} for the day that follows.",
    ]
  }

  for (from, until) in [("00:00", "11:45"), ("06:00", "15:00"), ("06:00", "06:00")] {
    set_line(tab, "line 1", from, until)
    expect_flagged(tab, [])
  }

  set_line(tab, "line 1", "00:00", "15:00")
  toggle_days(tab, Day.all[..6])
  expect_flagged(tab, [])
}

test "merging Sunday's night with Monday's morning names both days" {
  set_time_limit(3m)
  tab = open_mended()
  close_on_sunday(tab, "Terrace", "00:00", "09:00")
  tab.click("Add a line of hours")
  toggle_days(tab, Day.all[1..6], line: 2)
  set_line(tab, "line 2", "08:00", "15:00")
  expect flags(tab) == ["Two lines of these hours overlap, from 08:00 to 09:00 on Monday."]
  tab.click("Merge the lines")
  expect_flagged(tab, [])
  expect printed(tab, 10)
    == "The Terrace shall be closed to the public from 00:00 to 06:00 on Sunday night, and from 06:00 to 15:00 on Monday."
}

test "shutting the last area before closing time is flagged, and trimming leaves time to drink up" {
  set_time_limit(3m)
  tab = open_mended()
  close_on_sunday(tab, "Main Bar", "00:30", "03:00")
  expect_flagged(tab, [])
  close_on_sunday(tab, "Cellar", "00:30", "03:00")
  expect_flagged(tab, ["H"])
  open_part(tab, "Premises")
  expect flags(tab) == [
    "These hours say open, but nowhere is open from 00:30 to 01:00 on Sunday night, because of conditions 5, 10 and 11.",
  ]

  tab.click("Trim the hours")
  expect printed_hours(tab, "H")[2] == "Sun 12:00–00:30"
  expect_flagged(tab, ["P1"])
  open_part(tab, "Activities")
  expect flags(tab)[0].ends_with("against Bylaw 2.")
  tab.click("Trim the hours")
  expect printed_hours(tab, "P1")[2] == "Sun 12:00–00:00"
  expect_flagged(tab, [])
}

test "closing the whole premises is flagged only within the opening hours" {
  set_time_limit(3m)
  tab = open_mended()
  tab.click("Go to activity P1")
  tab.type("Until, line 3", "23:00")
  open_part(tab, "Conditions")
  close_on_sunday(tab, "Whole premises", "23:30", "06:00")
  expect_flagged(tab, ["H"])
  open_part(tab, "Premises")
  expect flags(tab) == [
    "These hours say open, but nowhere is open from 23:30 to 01:00 on Sunday, because of condition 10.",
  ]

  tab.click("Go to condition 10")
  tab.type("From, line 1", "01:00")
  expect_flagged(tab, [])
}

test "a clause with no place or no time is flagged, but not a spare line or an area for nobody" {
  set_time_limit(3m)
  tab = open_mended()
  tab.click("Go to activity P4")
  tab.click("Remove: Cellar")
  expect_flagged(tab, ["P4"])
  expect flags(tab) == ["Dancing is permitted in no area. Choose one, or delete the activity."]
  tab.click("Undo")

  no_time = "These hours cover no time. They need a line with at least one day."
  tab.click("Remove line 1")
  expect_flagged(tab, ["P4"])
  expect flags(tab) == [no_time]
  tab.click("Undo")

  tab.click("Go to condition 5")
  toggle_days(tab, Day.all)
  expect_flagged(tab, ["5"])
  expect flags(tab) == [no_time]
  toggle_days(tab, Day.all)

  tab.click("Add a line of hours")
  expect tab.is_visible("Choose at least one day.")
  expect_flagged(tab, [])
  open_part(tab, "Areas")
  tab.type("Capacity of area A3", "0")
  expect_flagged(tab, [])
}

test "a limit on the premises is flagged once their areas hold fewer" {
  set_time_limit(3m)
  tab = open_mended()
  tab.click("Write a condition")
  tab.type("What it does", "Limits numbers")
  tab.type("Most people", "240")
  expect_flagged(tab, [])
  open_part(tab, "Areas")
  tab.type("Capacity of area A1", "119")
  expect_flagged(tab, ["10"])
  open_part(tab, "Conditions")
  expect flags(tab) == ["This limit is more than the total of the areas’ capacities, which is 239."]
}
