import test_tabs { css, open_tab }
import ./rules/casefile { Issue }
import ./rules/schedule { OccasionHours }
import ./steps { open_part, open_stored, stored, venue }
import ./rules/fixtures

with test_tabs

test "typing in one field is one step of Undo, and the work survives a reload" {
  set_time_limit(2m)
  tab = open_tab("/")
  expect tab.is_disabled("Undo")
  open_part(tab, "Premises")
  for typed in ["T", "The", "The Ship"] { tab.type("Venue", typed) }
  tab.type("Address", "1 Quay")
  tab.click("Undo")
  expect venue(tab) == "The Ship" and tab.value("Address").starts_with("14 ")
  tab.click("Undo")
  expect venue(tab) == "The Eel & Lantern" and tab.is_disabled("Undo")
  tab.press("ctrl+shift+z")
  tab.reload()
  expect venue(tab) == "The Ship"
}

test "undoing a deletion puts the condition back at its number" {
  set_time_limit(2m)
  tab = open_tab("/")
  open_part(tab, "Conditions")
  before = tab.texts(css(".certificate"))
  tab.click("Delete condition 2")
  tab.press("ctrl+z")
  expect tab.texts(css(".certificate")) == before
}

test "the officer is told if what was saved can't be read" {
  set_time_limit(2m)
  tab = open_tab("/")
  steps.store(tab, "not a license")
  tab.reload()
  expect tab.has_text(css("[role=alert].warning"), "couldn’t be read")
}

test "stray hours that an earlier version saved in the browser are dropped, and the rest is kept" {
  set_time_limit(2m)
  var draft = sample.issued()
  draft.particulars.venue = "The Ship"
  fixtures.give(edit draft, :opening, fixtures.occasion((25, 12), (25, 12)), fixtures.daily(9, 1))
  draft.opening = fixtures.daily(9, 1)
  for id in 1..=4 { draft.permissions.delete(id) }
  draft.occasional_opening.push(OccasionHours {
    occasion: each(1, 2),
    lines: fixtures.daily(11, 5),
  })

  last_issue = Issue { license: draft, date: fixtures.date("2026-06-01") }
  tab = open_stored(Casefile { draft, last_issue })
  expect venue(tab) == "The Ship" and steps.is_sound(tab) and tab.count(css(".dated")) == 0
  expect tab.texts(css(".occasional .line")) == ["every day 09:00–01:00"]
}

test "while the browser's storage is full, changes add up and can be saved to a file" {
  set_time_limit(2m)
  tab = open_tab("/")
  if each(true, false) { tab.click("Trim the hours") }
  tab.set_storage_full(true)
  open_part(tab, "Premises")
  tab.type("Venue", "The Ship")
  tab.type("Address", "1 Quay")
  tab.press("ctrl+s")
  saved = tab.downloads()[0].text()
  expect saved.contains("The Ship") and saved.contains("1 Quay")
  expect not tab.has_text(css("body"), "changed in another tab")
}

test "whatever is typed in any field is printed and saved before the field is left" {
  set_time_limit(4m)
  fields = [
    ("opening hours", "Venue"), ("opening hours", "Address"), ("opening hours", "License holder"),
    ("opening hours", "Supervisor"), ("opening hours", "License number"),
    ("opening hours", "Hearing date"), ("area A1", "Name of area A1"), ("condition 8", "Title"),
    ("condition 8", "Further wording"), ("condition 8", "Most people"),
    ("area A1", "Capacity of area A1"),
  ]

  tab = open_tab("/")
  for i, (clause, field) in fields {
    number = "{2040 + i}"
    tab.click("Go to {clause}")
    tab.type(field, if field == "Hearing date" { "{number}-01-02" } else { number })
    expect tab.texts(css(".certificate"))[0].replace(",", "").contains(number)
    expect stored(tab).contains(number)
  }
}

test "Undo brings back a wording that was left, and later typed over" {
  set_time_limit(2m)
  sentence = "The yard gate shall be kept locked."
  tab = steps.open_mended()
  tab.click("Write a condition")
  tab.type("Wording", sentence)
  for part in ["Areas", "Conditions"] { open_part(tab, part) }
  tab.type("Wording", "x")
  for (button, wording) in [("Undo", sentence), ("Undo", ""), ("Redo", sentence), ("Redo", "x")] {
    tab.click(button)
    expect tab.value("Wording") == wording
  }
}

test "Undo brings back a venue that was left for the address, and then typed over" {
  set_time_limit(2m)
  tab = open_tab("/")
  open_part(tab, "Premises")
  tab.type("Venue", "The Anchor")
  tab.click("Address")
  tab.type("Venue", "x")
  tab.click("Undo")
  expect venue(tab) == "The Anchor"
}

test "in every field, each visit is one step of Undo, however the field was left" {
  set_time_limit(6m)
  fields = [
    ("Premises", "Venue"), ("Premises", "Address"), ("Premises", "License holder"),
    ("Premises", "Supervisor"), ("Premises", "License number"), ("Premises", "Hearing date"),
    ("Areas", "Name of area A1"), ("Areas", "Capacity of area A1"), ("Conditions", "Title"),
    ("Conditions", "Further wording"), ("Conditions", "Most people"),
    ("Occasions", "Name of occasion O1"),
  ]

  tab = open_tab("/")
  tab.click("Go to condition 8")
  open_part(tab, "Occasions")
  tab.click("Add an occasion")
  for (part, field) in fields {
    open_part(tab, part)
    var on_entering = List<Text>()
    for visit in 1..=3 {
      on_entering.push(tab.value(field))
      for typed in ["{visit}0", "{visit}1"] {
        tab.type(field, if field == "Hearing date" { "20{typed}-01-02" } else { typed })
      }

      if visit == 1 { tab.focus("Time of the week") }
      if visit == 2 {
        for shown in ["Activities", part] { open_part(tab, shown) }
      }
    }

    for held in reverse on_entering {
      tab.click("Undo")
      expect (field, tab.value(field)) == (field, held)
    }
  }
}

test "picking a reference is part of the typing, and a switch between two visits is its own step" {
  set_time_limit(2m)
  tab = steps.open_mended()
  tab.click("Write a condition")
  tab.type("Wording", "Despite @curf")
  tab.press("enter")
  tab.paste("Wording", ", sweep up.")
  tab.click("Only at set hours")
  tab.paste("Wording", " Daily.")
  words = "Despite condition 5, sweep up."
  expect tab.value("Wording") == "{words} Daily."
  for (wording, has_set_hours) in [(words, true), (words, false), ("", false)] {
    tab.click("Undo")
    expect tab.value("Wording") == wording and tab.is_checked("Only at set hours") == has_set_hours
  }
}

test "the browser's own Undo starts a new step when it reaches back into the previous field" {
  set_time_limit(2m)
  tab = open_tab("/")
  open_part(tab, "Premises")
  for field in ["Venue", "Address"] {
    tab.click(field)
    for key in ["end", "x"] { tab.press(key) }
  }

  for _ in 0..2 { tab.press("ctrl+z") }
  expect venue(tab) == "The Eel & Lantern"
  for shown in ["The Eel & Lanternx", "The Eel & Lanternx", "The Eel & Lantern"] {
    tab.click("Undo")
    expect venue(tab) == shown
  }
}
