// What pressing a flag's remedy does to the certificate.
import test_tabs { BrowserTab, css }
import ../rules/week { Day }
import ../steps {
  add_occasion, close_on_sunday, dial, expect_flagged, flags, give, inspect_date, is_sound,
  is_terrace_open, open_mended, open_part, printed, printed_hours, set_line, toggle_days,
}

with test_tabs

test "merging Sunday's night with Monday's morning names both days" {
  set_time_limit(3m)
  tab = open_mended()
  close_on_sunday(tab, "Terrace", "00:00", "09:00")
  tab.click("Add a line of hours")
  toggle_days(tab, Day.all[1..6], line: 2)
  set_line(tab, "line 2", "08:00", "15:00")
  expect flags(tab) == ["Two lines of these hours overlap, from 08:00 to 09:00 on Monday."]
  tab.click("Merge the lines")
  expect_flagged(tab, [])
  expect printed(tab, 10)
    == "The Terrace shall be closed to the public from 00:00 to 06:00 on Sunday night, and from 06:00 to 15:00 on Monday."
}

test "shutting the last area before closing time is flagged, and trimming leaves time to drink up" {
  set_time_limit(3m)
  tab = open_mended()
  close_on_sunday(tab, "Main Bar", "00:30", "03:00")
  expect_flagged(tab, [])
  close_on_sunday(tab, "Cellar", "00:30", "03:00")
  expect_flagged(tab, ["H"])
  open_part(tab, "Premises")
  expect flags(tab) == [
    "These hours say open, but nowhere is open from 00:30 to 01:00 on Sunday night, because of conditions 5, 10 and 11.",
  ]

  tab.click("Trim the hours")
  expect printed_hours(tab, "H")[2] == "Sun 12:00–00:30"
  expect_flagged(tab, ["P1"])
  open_part(tab, "Activities")
  expect flags(tab)[0].ends_with("against Bylaw 2.")
  tab.click("Trim the hours")
  expect printed_hours(tab, "P1")[2] == "Sun 12:00–00:00"
  expect_flagged(tab, [])
}

fn add_sunday_curfew(tab: BrowserTab) {
  tab.click("Go to condition 5")
  for target in ["Add a line of hours", "Sunday, line 2"] { tab.click(target) }
  set_line(tab, "line 2", "06:00", "22:00")
  expect flags(tab).size == 1 and flags(tab)[0].starts_with("Two lines of these hours overlap")
}

fn expect_sundays_kept(tab: BrowserTab) {
  expect not is_terrace_open(tab, "2027-07-11", 13) and is_terrace_open(tab, "2033-07-10", 13)
}

test "a merge is offered only if it keeps the Regatta and the Sunday after it as they were" {
  set_time_limit(3m)
  tab = open_mended()
  add_occasion(tab, "Regatta", "10 July", "10 July")
  give(tab, "condition 5", "Regatta", "")
  add_sunday_curfew(tab)
  expect not tab.is_visible("Merge the lines")
  expect_sundays_kept(tab)

  set_line(tab, "line 2", "12:00", "23:00")
  expect_sundays_kept(tab)
  tab.click("Merge the lines")
  expect printed(tab, 5)
    .ends_with("from 22:00 to 09:00 on Monday to Saturday, and from 12:00 to 09:00 on Sunday.")
  expect is_sound(tab)
  expect_sundays_kept(tab)
}

test "with no occasion, a merge joins Saturday's night to Sunday's day" {
  set_time_limit(3m)
  tab = open_mended()
  add_sunday_curfew(tab)
  tab.click("Merge the lines")
  expect printed(tab, 5)
    .ends_with("from 22:00 to 09:00 on Sunday to Friday, and from 22:00 to 22:00 on Saturday.")
  expect is_sound(tab)
}

test "a trim doesn't open the morning after Christmas Day" {
  set_time_limit(3m)
  tab = open_mended()
  add_occasion(tab, "Christmas Day", "25 December", "25 December")
  give(tab, "opening hours", "Christmas Day", "")
  tab.type("Until, line 3", "08:00")
  inspect_date(tab, "2033-12-26", 7)
  expect dial(tab)[2].contains("Closed") and flags(tab)[0].ends_with("against Bylaw 1.")

  tab.click("Trim the hours")
  expect dial(tab)[2].contains("Closed") and not flags(tab).any(it => it.contains("Bylaw 1"))
  expect printed_hours(tab, "H")
    == ["Mon to Thu 11:00–23:30", "Fri and Sat 11:00–02:00", "Sun 12:00–03:00"]
}

test "a merge of the Fair's lines says that it changes those alone, and does" {
  set_time_limit(3m)
  tab = open_mended()
  usual = printed(tab, 4)
  add_occasion(tab, "Fair", "1 May", "3 May")
  give(tab, "condition 4", "Fair", "20:00-22:00")
  for target in ["Add a line of hours for Fair", "Monday, line 2 for Fair"] { tab.click(target) }
  set_line(tab, "line 2 for Fair", "21:00", "23:00")
  expect tab.texts(css(".flag small")) == ["This remedy changes hours for Fair alone."]

  tab.click("Merge the lines")
  expect tab.texts(css("#clause-4 .occasional .line"))
    == ["Mon 20:00–23:00", "Tue to Sun 20:00–22:00"]
  expect printed(tab, 4) == usual and is_sound(tab)
}

test "Proof of age is given the hours that it lacks for the Regatta, and isn't added again" {
  set_time_limit(3m)
  tab = open_mended()
  for target in ["Go to condition 1", "Only at set hours"] { tab.click(target) }
  set_line(tab, "line 1", "11:00", "02:00")
  add_occasion(tab, "Regatta", "10 July", "10 July")
  give(tab, "condition 1", "Regatta", "12:00-02:00")
  expect_flagged(tab, ["P1"])
  open_part(tab, "Activities")
  expect flags(tab) == [
    "Alcohol is sold without the standard Proof of age condition from 11:00 to 12:00 when 10 July (Regatta) is a Monday to Saturday, against Bylaw 4.",
  ]

  tab.click("Add Proof of age")
  expect tab.texts(css("#clause-1 .occasional .line"))
    == ["Mon to Sat 11:00–02:00", "Sun 12:00–02:00"]
  expect tab.count(css("#clause-10")) == 0 and is_sound(tab)
}

test "a daily early line is flagged if its deleted occasion is restored, but not if it's left out" {
  set_time_limit(3m)
  tab = open_mended()
  steps.close_daily(tab, "Terrace", "00:00", "15:00")
  add_occasion(tab, "Regatta", "10 July", "10 July")
  give(tab, "condition 10", "Regatta", "")
  open_part(tab, "Occasions")
  tab.click("Delete occasion O1")
  open_part(tab, "Conditions")
  expect_flagged(tab, ["10"])
  expect flags(tab) == ["It has hours for the occasion “Regatta”, which has been deleted."]

  tab.click("Restore Regatta")
  expect_flagged(tab, ["10"])
  expect flags(tab)[0].contains("Split 00:00–15:00 into two lines")
  for target in ["Undo", "Leave out the hours for Regatta"] { tab.click(target) }
  expect is_sound(tab)
}
