import test_tabs { css, open_tab, role }
import ../steps { findings, inspect, printed_hours }

with test_tabs

test "music past closing is flagged on its card until it ends in time" {
  set_time_limit(2m)
  tab = open_tab("/")
  expect steps.flags(tab)
    == ["Live music runs while the premises are closed, from 02:00 to 02:30 on Saturday night."]
  tab.type("Until, line 2", "02:15")
  expect tab.count(css("#edit-P2 .flag")) == 1 and tab.count(css(".at-fault")) == 1
  tab.click("Trim the hours")
  expect steps.flags(tab).is_empty() and tab.count(css(".conflict rect")) == 0
  expect printed_hours(tab, "P2") == ["Fri 19:00–00:00", "Sat 19:00–02:00"]
}

test "a new activity starts indoors, can change its areas, and can be deleted" {
  set_time_limit(2m)
  tab = open_tab("/")
  tab.click("Permit an activity")
  tab.click(role(:menuitem, "Late hot food"))
  expect tab.texts(css("#clause-P5 .places")) == ["Main Bar, Cellar"]
  tab.type("Areas where it’s permitted", "ter")
  tab.click(role(:option, "Terrace"))
  tab.click("Remove: Cellar")
  expect tab.texts(css("#clause-P5 .places")) == ["Main Bar, Terrace"]
  inspect(tab, 0, 11)
  expect findings(tab)[3] == "Sale of alcohol"
    and findings(tab)[5] == "Sale of alcohol · Late hot food"
  tab.click("Delete activity P5")
  expect findings(tab)[5] == "Sale of alcohol"
}

test "hours that start after midnight say so, and are on that day's night" {
  set_time_limit(2m)
  tab = open_tab("/")
  tab.type("From, line 2", "00:30")
  expect printed_hours(tab, "P2")[1] == "Sat (after midnight) 00:30–02:30"
  inspect(tab, 4, 24, minute: 30)
  expect findings(tab)[1] == "Sale of alcohol"
  inspect(tab, 5, 24, minute: 30)
  expect findings(tab)[1] == "Sale of alcohol · Live music"
}
