// The conflicts that are flagged on a clause's card. Pressing a remedy is in remedies.tests.
import test_tabs
import ../rules/week { Day }
import ../steps {
  add_occasion, close_on_sunday, expect_flagged, flags, give, is_sound, is_terrace_open,
  open_mended, open_part, set_line, toggle_days,
}

with test_tabs

test "a Sunday closure that would fall on Monday's lunch is flagged" {
  set_time_limit(3m)
  tab = open_mended()
  close_on_sunday(tab, "Terrace", "00:00", "15:00")
  for (from, until) in [
    ("00:00", "15:00"), ("00:00", "12:00"), ("00:00", "00:00"), ("05:00", "01:00"),
  ] {
    set_line(tab, "line 1", from, until)
    expect_flagged(tab, ["10"])
    expect flags(tab) == [
      "The time from {from} to {until} on Sunday night runs into the next day. A day’s own hours start at 06:00. Split {from}–{until} into two lines: {from}–06:00 for the night, and 06:00–{until} for the day that follows.",
    ]
  }

  for (from, until) in [("00:00", "11:45"), ("06:00", "15:00"), ("06:00", "06:00")] {
    set_line(tab, "line 1", from, until)
    expect_flagged(tab, [])
  }

  set_line(tab, "line 1", "00:00", "15:00")
  toggle_days(tab, Day.all[..6])
  expect_flagged(tab, [])
}

test "a daily closure from midnight to 15:00 has to be split once the Regatta lifts it" {
  set_time_limit(3m)
  tab = open_mended()
  steps.close_daily(tab, "Terrace", "00:00", "15:00")
  expect is_sound(tab)
  add_occasion(tab, "Regatta", "10 July", "10 July")
  expect is_sound(tab)

  give(tab, "condition 10", "Regatta", "")
  expect steps.flagged(tab) == ["10"] and steps.is_stamped(tab)
  expect flags(tab) == [
    "The time from 00:00 to 15:00 every night runs into the next day. A day’s own hours start at 06:00. Split 00:00–15:00 into two lines: 00:00–06:00 for the night, and 06:00–15:00 for the day that follows.",
  ]

  tab.type("Until, line 1", "06:00")
  tab.click("Add a line of hours")
  for day in Day.all { tab.click("{day.label}, line 2") }
  set_line(tab, "line 2", "06:00", "15:00")
  expect is_sound(tab)
  expect is_terrace_open(tab, "2027-07-10", 13) and not is_terrace_open(tab, "2027-07-11", 13)
}

test "closing the whole premises is flagged only within the opening hours" {
  set_time_limit(3m)
  tab = open_mended()
  tab.click("Go to activity P1")
  tab.type("Until, line 3", "23:00")
  open_part(tab, "Conditions")
  close_on_sunday(tab, "Whole premises", "23:30", "06:00")
  expect_flagged(tab, ["H"])
  open_part(tab, "Premises")
  expect flags(tab) == [
    "These hours say open, but nowhere is open from 23:30 to 01:00 on Sunday, because of condition 10.",
  ]

  tab.click("Go to condition 10")
  tab.type("From, line 1", "01:00")
  expect_flagged(tab, [])
}

test "a clause with no place or no time is flagged, but not a spare line or an area for nobody" {
  set_time_limit(3m)
  tab = open_mended()
  tab.click("Go to activity P4")
  tab.click("Remove: Cellar")
  expect_flagged(tab, ["P4"])
  expect flags(tab) == ["Dancing is permitted in no area. Choose one, or delete the activity."]
  tab.click("Undo")

  no_time = "These hours cover no time. They need a line with at least one day."
  tab.click("Remove line 1")
  expect_flagged(tab, ["P4"])
  expect flags(tab) == [no_time]
  tab.click("Undo")

  tab.click("Go to condition 5")
  toggle_days(tab, Day.all)
  expect_flagged(tab, ["5"])
  expect flags(tab) == [no_time]
  toggle_days(tab, Day.all)

  tab.click("Add a line of hours")
  expect tab.is_visible("Choose at least one day.")
  expect_flagged(tab, [])
  open_part(tab, "Areas")
  tab.type("Capacity of area A3", "0")
  expect_flagged(tab, [])
}

test "a limit on the premises is flagged once their areas hold fewer" {
  set_time_limit(3m)
  tab = open_mended()
  tab.click("Write a condition")
  tab.type("What it does", "Limits numbers")
  tab.type("Most people", "240")
  expect_flagged(tab, [])
  open_part(tab, "Areas")
  tab.type("Capacity of area A1", "119")
  expect_flagged(tab, ["10"])
  open_part(tab, "Conditions")
  expect flags(tab) == ["This limit is more than the total of the areas’ capacities, which is 239."]
}
