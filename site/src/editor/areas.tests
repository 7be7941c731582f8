import test_tabs { css, open_tab }
import ../steps { dial, is_stamped, open_part }

with test_tabs

test "a new name reaches every clause about the area" {
  set_time_limit(2m)
  tab = open_tab("/")
  open_part(tab, "Areas")
  tab.type("Name of area A3", "Jetty")
  expect tab.texts(css("#clause-P3 .places")) == ["Main Bar, Jetty"]
  expect tab.has_text(css("#clause-6"), "When the Jetty closes")
  expect not tab.has_text(css(".preview"), "Terrace")
}

test "a new area counts toward the capacity, and nonsense isn't taken for a number" {
  set_time_limit(2m)
  tab = open_tab("/")
  open_part(tab, "Areas")
  tab.click("Add an area")
  expect tab.is_focused("Name of area A4")
  tab.click("Area A4 is outdoors")
  for typed in ["12", "-3", "lots"] {
    tab.type("Capacity of area A4", typed)
    tab.press("enter")
  }

  expect tab.texts(css("#clause-A4 > *")) == ["A4", "Unnamed area", "Outdoors 12 people"]
  expect dial(tab)[1] == "Early Sunday · Open, up to 192"
}

test "deleting the terrace flags every clause about it, and restoring it clears them" {
  set_time_limit(2m)
  tab = open_tab("/")
  open_part(tab, "Areas")
  tab.click("Delete area A3")
  expect tab.texts(css(".entry.flagged .label")) == ["P1", "P2", "P3", "5", "6", "7", "9"]
  expect tab.texts(css(".tally")) == ["3 to resolve", "4 to resolve"] and is_stamped(tab)
  open_part(tab, "Activities")
  tab.click(css("#edit-P1 button", text: "Leave out Terrace"))
  tab.click("Restore Terrace")
  expect tab.texts(css(".entry.flagged .label")) == ["P2", "9"]
  expect tab.texts(css("#clause-P1 .places")) == ["Main Bar, Cellar"]
}

test "a double click deletes one area" {
  set_time_limit(2m)
  tab = open_tab("/")
  open_part(tab, "Areas")
  button = tab.bounding_box("Delete area A1")
  tab.double_click("Delete area A1")

  // The next area's has taken its place.
  expect tab.bounding_box("Delete area A1").overlaps(button)
  expect tab.texts(css(".areas h3")) == ["Cellar up to 60", "Terrace shut"]
}

test "a capacity that has just been typed is in the file that Ctrl+S saves" {
  set_time_limit(2m)
  tab = open_tab("/")
  open_part(tab, "Areas")
  tab.type("Capacity of area A1", "95")
  tab.press("ctrl+s")
  expect tab.downloads()[0].text().contains(`"capacity":95`)
}

test "a mistyped capacity leaves the old one, and a typed one is one step of Undo" {
  set_time_limit(2m)
  tab = open_tab("/")
  open_part(tab, "Areas")
  for typed in ["9O", "100000", ""] {
    tab.type("Capacity of area A1", typed)
    tab.focus("Name of area A1")
    expect tab.texts(css("#clause-A1 .line")) == ["Indoors 120 people"]
  }

  tab.type("Capacity of area A1", "1,250")
  expect steps.findings(tab)[0] == "Main Bar up to 1250"
  tab.click("Undo")
  expect tab.value("Capacity of area A1") == "120"
}
