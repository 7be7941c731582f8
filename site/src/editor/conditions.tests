import test_tabs { BrowserTab, css, open_tab, wait }
import ../steps { findings, flags, handle, is_stamped, open_part, printed }

with test_tabs

fn open_conditions() -> BrowserTab {
  tab = open_tab("/")
  open_part(tab, "Conditions")
  tab
}

test "a reference follows its target, on the certificate and in an open field" {
  set_time_limit(2m)
  tab = open_conditions()
  tab.click("Edit condition 3")
  tab.focus(handle(2))
  for key in ["space", "down", "down", "space"] { tab.press(key) }
  expect printed(tab, 4).starts_with("Door staff.")
  expect printed(tab, 2).starts_with("Door register. The supervisors required by condition 4 ")
  expect tab.value("Wording").contains("condition 4 ")
  expect steps.lit(tab).has("4") and not steps.lit(tab).has("2")
}

test "a drag renumbers the conditions, and one that's abandoned doesn't" {
  set_time_limit(3m)  // Chromium draws every frame of the drag.
  tab = open_conditions()
  tab.focus(handle(2))
  for key in ["space", "down", "escape"] { tab.press(key) }
  expect printed(tab, 3).contains("condition 2 ")

  wait(1s)
  tab.point_at(handle(2), 8.0, 8.0)
  tab.pointer_down()
  for y in [60.0, 20.0, 2.0] {
    tab.point_at(css(".conditions"), 8.0, y)
    wait(300ms)
  }

  tab.pointer_up()
  expect printed(tab, 1).starts_with("Door staff.") and printed(tab, 3).contains("condition 1 ")
}

test "the stamp goes with the last problem, and comes back with a broken reference" {
  set_time_limit(2m)
  tab = open_tab("/")
  tab.click("Trim the hours")
  expect is_stamped(tab)
  open_part(tab, "Conditions")
  tab.click("Edit condition 9")
  tab.type("Where", "Terrace")
  expect not is_stamped(tab)

  tab.click("Delete condition 2")
  expect is_stamped(tab) and printed(tab, 2).contains("condition [deleted: Door staff] ")
  expect tab.texts(css("#edit-2 .flag p"))
    == ["It refers to the condition “Door staff”, which has been deleted."]
  tab.click("Restore Door staff")
  expect not is_stamped(tab) and printed(tab, 2).contains("condition 9 ")
}

test "references can be typed or picked, and a wrong one is flagged" {
  set_time_limit(2m)
  tab = open_conditions()
  tab.click("Write a condition")
  expect tab.is_focused("Title")
  tab.type("Wording", "See condition 40.")
  expect flags(tab)[1].starts_with("The reference “40” matched nothing")
  tab.type("Wording", "Despite @curf")
  tab.press("enter")
  expect tab.value("Wording") == "Despite condition 5"
  tab.type("Wording", "Despite condition 5, sweep the @terr")
  tab.press("enter")
  expect printed(tab, 10) == "Despite condition 5, sweep the Terrace" and flags(tab).size == 1
  expect tab.texts(css(".links")) == ["Linked to: 5. Outdoor curfew; Terrace"]
}

test "each kind of condition changes what the inspector finds" {
  set_time_limit(2m)
  tab = open_conditions()
  tab.click("Write a condition")
  tab.type("Where", "Main Bar")
  tab.type("What it does", "Bans an activity")
  tab.type("Banned activity", "Sale of alcohol")
  expect findings(tab)[1] == "Live music · No sale of alcohol"

  tab.type("What it does", "Limits numbers")
  tab.type("Most people", "95")
  tab.press("enter")
  expect findings(tab)[0] == "Main Bar up to 95"

  tab.type("What it does", "Closes a place")
  tab.click("Only at set hours")
  tab.click("Sunday, line 1")
  expect findings(tab)[0] == "Main Bar shut"
  tab.click("Saturday, line 1")
  expect findings(tab)[0] == "Main Bar up to 120"
  expect printed(tab, 10)
    == "The Main Bar shall be closed to the public from 22:00 to 06:00 on Monday to Friday."
}

test "a title that cites a condition is flagged until the citation is taken out" {
  set_time_limit(2m)
  tab = open_conditions()
  tab.click("Edit condition 6")
  tab.type("Title", "Exception to condition 5")
  expect tab.texts(css("#edit-6 .flag p"))
    == ["A number in a title can’t follow a reordering. Cite the condition in the wording instead."]
  tab.type("Title", "Furniture after 10pm")
  expect tab.count(css("#edit-6 .flag")) == 0
}
