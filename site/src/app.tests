import test_tabs { css, open_tab }
import ./steps

with test_tabs

test "the certificate prints the sample, with its two faults marked and both sheets stamped" {
  set_time_limit(2m)
  tab = open_tab("/")
  expect tab.texts(css(".particulars dd")) == [
    "The Eel & Lantern",
    "14 Chandlers’ Quay, Tollmouth",
    "Okafor & Daughters Ltd",
    "Marguerite Okafor",
    "Jan 5, 2027",
  ]
  expect tab.texts(css("#clause-H .line"))
    == ["Mon to Thu 11:00–23:30", "Fri and Sat 11:00–02:00", "Sun 12:00–01:00"]
  expect tab.texts(css("#clause-A3 > *")) == ["A3", "Terrace", "Outdoors 40 people"]
  expect tab.texts(css("#clause-P2 .places")) == ["Main Bar, Cellar"]
  expect tab.texts(css("#clause-P2 .line")) == ["Fri 19:00–00:00", "Sat 19:00–02:30"]
  expect tab.texts(css("#clause-6 .condition")) == [
    "Furniture. When the Terrace closes under condition 5, its tables shall be stacked and chained.",
  ]
  expect tab.texts(css(".entry.flagged .label")) == ["P2", "9"]
  expect tab.count(css(".stamp")) == 2
}

test "the README's example runs as shown" {
  set_time_limit(2m)
  tab = open_tab("/")
  expect tab.is_visible("2 problems") and steps.is_stamped(tab)
  for target in ["Trim the hours", "Go to condition 9"] { tab.click(target) }
  expect steps.printed_hours(tab, "P2")[1] == "Sat 19:00–02:00"
  tab.type("Where", "Terrace")
  expect steps.is_sound(tab)

  expect steps.dial(tab) == ["00:30 Saturday night", "Early Sunday · Open, up to 180"]
  expect steps.findings(tab) == [
    "Main Bar up to 120", "Sale of alcohol · Live music",
    "Cellar up to 60", "Sale of alcohol · Live music · Dancing",
    "Terrace shut", "Closed to the public",
  ]
  expect tab.texts(css(".entry.role-restricts .label")) == ["5", "8"]

  steps.issue(tab)
  expect tab.texts(css(".dated")) == ["Mar 1, 2027"]
}

test "a click on a clause of the certificate opens it in the editor" {
  set_time_limit(2m)
  tab = open_tab("/")
  tab.click("Go to condition 4")
  expect tab.value("Title") == "Last entry"
}

test "the page fits a phone, and prints only the stamped certificate" {
  set_time_limit(2m)
  tab = open_tab("/")
  tab.resize(390, 800)
  expect not tab.overflows_horizontally(css("html")) and tab.is_visible(css(".editor"))
  expect tab.bounding_box(css(".strip")).x + tab.bounding_box(css(".strip")).width <= 390.0
  tab.set_printing(true)
  expect tab.count(css(".stamp")) == 2 and tab.is_visible(css("#clause-9 .label"))
  expect not tab.is_visible(css(".editor")) and not tab.is_visible(css(".strip"))
}

test "nothing panics under random use" {
  set_time_limit(6m)
  tab = open_tab("/")
  tab.run_random_steps(80)
}
