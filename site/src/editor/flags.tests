// The owner's cases for flags and remedies in clauses that have hours for an occasion.
import test_tabs { BrowserTab }
import ../rules/week { Day }
import ../steps {
  add_occasion, dial, flags, give, inspect_date, is_sound, is_terrace_open, open_mended, printed,
  set_line,
}

with test_tabs

fn add_sunday_curfew(tab: BrowserTab) {
  tab.click("Go to condition 5")
  for target in ["Add a line of hours", "Sunday, line 2"] { tab.click(target) }
  set_line(tab, "line 2", "06:00", "22:00")
  expect flags(tab).size == 1 and flags(tab)[0].starts_with("Two lines of these hours overlap")
}

fn expect_sundays_kept(tab: BrowserTab) {
  expect not is_terrace_open(tab, "2027-07-11", 13) and is_terrace_open(tab, "2033-07-10", 13)
}

test "a merge is offered only if it keeps the Regatta and the Sunday after it as they were" {
  set_time_limit(3m)
  tab = open_mended()
  add_occasion(tab, "Regatta", "10 July", "10 July")
  give(tab, "condition 5", "Regatta", "")
  add_sunday_curfew(tab)
  expect not tab.is_visible("Merge the lines")
  expect_sundays_kept(tab)

  set_line(tab, "line 2", "12:00", "23:00")
  expect_sundays_kept(tab)
  tab.click("Merge the lines")
  expect printed(tab, 5)
    .ends_with("from 22:00 to 09:00 on Monday to Saturday, and from 12:00 to 09:00 on Sunday.")
  expect is_sound(tab)
  expect_sundays_kept(tab)
}

test "with no occasion, a merge joins Saturday's night to Sunday's day" {
  set_time_limit(3m)
  tab = open_mended()
  add_sunday_curfew(tab)
  tab.click("Merge the lines")
  expect printed(tab, 5)
    .ends_with("from 22:00 to 09:00 on Sunday to Friday, and from 22:00 to 22:00 on Saturday.")
  expect is_sound(tab)
}

test "a trim doesn't open the morning after Christmas Day" {
  set_time_limit(3m)
  tab = open_mended()
  add_occasion(tab, "Christmas Day", "25 December", "25 December")
  give(tab, "opening hours", "Christmas Day", "")
  tab.type("Until, line 3", "08:00")
  inspect_date(tab, "2033-12-26", 7)
  expect dial(tab)[2].contains("Closed") and flags(tab)[0].ends_with("against Bylaw 1.")

  tab.click("Trim the hours")
  expect dial(tab)[2].contains("Closed") and not flags(tab).any(it => it.contains("Bylaw 1"))
  expect steps.printed_hours(tab, "H")
    == ["Mon to Thu 11:00–23:30", "Fri and Sat 11:00–02:00", "Sun 12:00–03:00"]
}

test "a daily closure from midnight to 15:00 has to be split once the Regatta lifts it" {
  set_time_limit(3m)
  tab = open_mended()
  tab.click("Write a condition")
  tab.type("Where", "Terrace")
  tab.type("What it does", "Closes a place")
  tab.click("Only at set hours")
  set_line(tab, "line 1", "00:00", "15:00")
  expect is_sound(tab)
  add_occasion(tab, "Regatta", "10 July", "10 July")
  expect is_sound(tab)

  give(tab, "condition 10", "Regatta", "")
  expect steps.flagged(tab) == ["10"] and steps.is_stamped(tab)
  expect flags(tab) == [
    "The time from 00:00 to 15:00 every night runs into the next day. A day’s own hours start at 06:00. Split 00:00–15:00 into two lines: 00:00–06:00 for the night, and 06:00–15:00 for the day that follows.",
  ]

  tab.type("Until, line 1", "06:00")
  tab.click("Add a line of hours")
  for day in Day.all { tab.click("{day.label}, line 2") }
  set_line(tab, "line 2", "06:00", "15:00")
  expect is_sound(tab)
  expect is_terrace_open(tab, "2027-07-10", 13) and not is_terrace_open(tab, "2027-07-11", 13)
}
