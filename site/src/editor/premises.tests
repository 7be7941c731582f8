import test_tabs { css, open_tab }
import ../steps { dial, inspect, open_part, printed_hours }

with test_tabs

test "each particular goes in its own box on the certificate" {
  set_time_limit(2m)
  tab = open_tab("/")
  open_part(tab, "Premises")
  for i, field in ["Venue", "Address", "License holder", "Supervisor", "License number"] {
    tab.type(field, "x{i}")
  }

  tab.type("Hearing date", "2027-02-03")
  tab.focus("Venue")
  expect tab.texts(css(".serial span, .particulars dd"))
    == ["x4", "x0", "x1", "x2", "x3", "Feb 3, 2027"]
}

test "overlapping opening hours are flagged on their lines, and can be merged" {
  set_time_limit(2m)
  tab = open_tab("/")
  open_part(tab, "Premises")
  tab.click("Thursday, line 2")
  expect steps.flags(tab)[0] == "Two lines of these hours overlap, from 11:00 to 23:30 on Thursday."
  expect tab.count(css(".period.at-fault")) == 2
  tab.click("Merge the lines")
  expect printed_hours(tab, "H")
    == ["Mon to Wed 11:00–23:30", "Thu to Sat 11:00–02:00", "Sun 12:00–01:00"]
}

test "a later Sunday runs into Monday, and needs door staff" {
  set_time_limit(2m)
  tab = open_tab("/")
  open_part(tab, "Premises")
  tab.type("Until, line 3", "02:00")
  expect steps.flags(tab) == [
    "The premises are open without the standard Door staff condition from 01:00 to 02:00 on Sunday night, against Bylaw 5.",
  ]
  tab.click("Show on the strip")
  expect dial(tab) == ["01:00 Sunday night", "Early Monday · Open, up to 200"]
  tab.click("Add Door staff")
  expect steps.flags(tab).is_empty() and steps.lit(tab) == ["H", "5", "10"]
}

test "a removed line closes its days, and a new line takes them up" {
  set_time_limit(2m)
  tab = open_tab("/")
  open_part(tab, "Premises")
  tab.click("Remove line 1")
  inspect(tab, 0, 13)
  expect dial(tab)[1] == "Closed"
  tab.click("Add a line of hours")
  tab.type("From, line 3", "13:00")
  expect printed_hours(tab, "H")
    == ["Fri and Sat 11:00–02:00", "Sun 12:00–01:00", "Mon to Thu 13:00–01:00"]
  expect dial(tab)[1] == "Open, up to 240"
}

test "hours from before 06:00 to past the next midnight say which day they take in" {
  set_time_limit(2m)
  tab = open_tab("/")
  open_part(tab, "Premises")
  tab.click("Remove line 1")
  tab.type("From, line 2", "05:00")
  expect tab.texts(css(".period .aside")) == [
    "Ends the next morning.",
    "Starts after midnight, on the night of each day, and runs through the day after.",
  ]
  expect printed_hours(tab, "H")[1] == "Sun (after midnight) 05:00–01:00"
  inspect(tab, 6, 13)
  expect dial(tab) == ["13:00 Sunday afternoon", "Closed"]
  inspect(tab, 0, 13)
  expect dial(tab) == ["13:00 Monday afternoon", "Open, up to 240"]
}
