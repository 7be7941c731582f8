import test_tabs { css, open_tab }
import ../steps { add_occasion, give, open_mended, open_part, printed }

with test_tabs

test "a duty's (a) and (b) each start a line, on the screen and in print" {
  set_time_limit(3m)
  tab = open_mended()
  tab.click("Write a condition")
  typed = "A log shall record:\n(a) each refusal under condition 1;\n(b) each ejection."
  tab.type("Wording", typed)
  expect tab.value("Wording") == typed and not steps.is_stamped(tab)
  for is_printing in [false, true] {
    tab.set_printing(is_printing)

    // The reference is on the middle line, so the words on each side of it take up two.
    [before, reference, after] = tab.bounding_boxes(css("#clause-10 .condition span"))
      else panic("the wording has three pieces")
    expect [before, after].map(it => (it.height / reference.height).round()) == [2.0, 2.0]
    expect before.y < reference.y and after.x == before.x
  }
}

test "the second sheet is headed with the license number and the venue, in print too" {
  set_time_limit(2m)
  tab = open_tab("/")
  open_part(tab, "Premises")
  tab.type("Venue", "The Ship")
  tab.set_printing(each(false, true))
  expect tab.texts(css(".leaf:nth-child(2) > :first-child b")) == ["TOL/0417", "The Ship"]
}

test "each occasion's hours are printed under their clause, with which prevail, and are reviewed" {
  set_time_limit(3m)
  tab = open_mended()
  add_occasion(tab, "Fair", "31 December", "31 December")
  add_occasion(tab, "Winter", "1 October", "31 March")
  add_occasion(tab, "Regatta", "10 July", "11 July")
  give(tab, "condition 5", "Winter", "06:00-06:00")
  give(tab, "condition 5", "Regatta", "")
  give(tab, "condition 5", "Fair", "22:00-09:00")
  expect tab.texts(css("#clause-5 .occasional > *")) == [
    "Fair, 31 December. Prevails over the usual hours, and those for Winter.",
    "every day 22:00–09:00",
    "Winter, 1 October to 31 March. Prevails over the usual hours.",
    "every day 06:00–06:00",
    "Regatta, 10 July to 11 July. Prevails over the usual hours.",
    "No hours: it doesn’t apply",
  ]

  tab.click("Remove line 1")
  expect printed(tab, 5)
    == "Outdoor curfew. The Terrace shall be closed to the public only on the occasions that follow."
  tab.click("Undo")
  steps.issue(tab)
  tab.type("From, line 1 for Fair", "21:15")
  expect tab.count(css(".dated")) == 0
  tab.click("Review and issue")
  expect tab.texts(css("dialog ins")).join(" ").contains("21")
  expect tab.has_text(css("dialog"), "Regatta, 10 July to 11 July: at no time.")
}
