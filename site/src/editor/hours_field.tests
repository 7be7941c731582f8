import test_tabs { css }
import ../steps { add_occasion, flagged, flags, give, is_sound, open_mended, set_line }

with test_tabs

test "staying open until 05:00 on 31 December is flagged on that line, until it's taken away" {
  set_time_limit(2m)
  tab = open_mended()
  add_occasion(tab, "Fair", "31 December", "31 December")
  give(tab, "opening hours", "Fair", "11:00-05:00")
  expect flagged(tab) == ["H"] and steps.is_stamped(tab)
  expect flags(tab)[0]
    == "The opening hours reach into the dead hours from 03:00 to 05:00 at night when 31 December (Fair) is any day of the week, against Bylaw 1."
  expect tab.count(css(".at-fault")) == 1 and tab.count(css(".occasion .at-fault")) == 1

  tab.click("Use the usual hours for Fair")
  expect is_sound(tab)
  tab.click("Undo")
  tab.reload()
  expect tab.value("Until, line 1 for Fair") == "20" and tab.value("Until, line 1") == "94"
}

test "an occasion's hours can have several lines, and go when a condition's set hours do" {
  set_time_limit(2m)
  tab = open_mended()
  add_occasion(tab, "Fair", "1 May", "3 May")
  give(tab, "condition 4", "Fair", "20:00-22:00")
  tab.click("Add a line of hours for Fair")
  tab.click("Monday, line 2 for Fair")
  set_line(tab, "line 2 for Fair", "21:00", "23:00")
  expect flags(tab) == [
    "Two lines of these hours overlap, from 21:00 to 22:00 on Monday, from 1 May to 3 May (Fair).",
  ]
  for _ in 0..2 {
    tab.click("Only at set hours")
    expect is_sound(tab) and tab.count(css(".occasion")) == 0
  }
}
