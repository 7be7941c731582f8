import json
import test_tabs { BrowserTab, css, wait }
import ../rules/casefile { Casefile }
import ../rules/fixtures { daily, give, occasion, permit, weekly }
import ../rules/license { Area }
import ../rules/sample
import ../rules/week { clock }
import ../rules/hours { Period }
import ../steps { dial, flagged, flags, is_sound, is_stamped, open_part, printed, stored }

with test_tabs

const door_staff = "Door staff. Two registered door supervisors shall be on duty while the premises are open. This applies from 21:00 to 03:00 on Friday and Saturday."

fn open_anchor() -> BrowserTab {
  var draft = License { opening: weekly([:friday, :saturday], 11, 2) }
  draft.areas.add(Area { id: 1, name: "terrace", is_outdoors: true, capacity: 30 })
  draft.areas.add(Area { id: 2, name: "Saloon", capacity: 100 })
  draft.areas.add(Area { id: 3, name: "Cellar", capacity: 50 })
  permit(edit draft, :alcohol, [2], [Period { ..draft.opening[0], until: clock(1, minute: 30) }])
  steps.open_stored(Casefile { draft })
}

fn list_conditions_in(tab: BrowserTab, file: Str) {
  open_part(tab, "Conditions")
  steps.choose_file(tab, :to_borrow, file)
}

fn eel() -> Text { json.encode(sample.casefile()) }

fn add(tab: BrowserTab, headings: [Text]) {
  for heading in headings { tab.click("Select {heading}") }
  tab.click("Add")
}

fn borrow_from_eel(tab: BrowserTab, headings: [Text]) {
  list_conditions_in(tab, eel())
  add(tab, headings)
}

// The same venue, once it has borrowed the two conditions that the bylaws ask for.
fn open_sound_anchor() -> BrowserTab {
  tab = open_anchor()
  borrow_from_eel(tab, ["2. Door staff", "1. Proof of age"])
  tab
}

fn titles(tab: BrowserTab) -> List<Text> { tab.texts(css(".condition > b")) }

test "conditions are added in their own order, satisfy their bylaws, and go with one Undo" {
  set_time_limit(2m)
  tab = open_anchor()
  before = stored(tab)
  expect flagged(tab) == ["H", "P1"]
  list_conditions_in(tab, eel())
  expect tab.texts(css("dialog h2")) == ["The Eel & Lantern"] and tab.count(css(".offer")) == 9
  expect tab.is_disabled("Add")
  add(tab, ["2. Door staff", "1. Proof of age"])
  expect titles(tab) == ["Proof of age.", "Door staff."] and printed(tab, 2) == door_staff
  expect is_sound(tab) and tab.count(css(".offer")) == 0 and tab.value("Title") == "Door staff"

  tab.click("Undo")
  expect titles(tab).is_empty() and flagged(tab) == ["H", "P1"] and stored(tab) == before
  tab.click("Redo")
  expect titles(tab) == ["Proof of age.", "Door staff."] and is_sound(tab)
}

test "a condition goes to the area of the same name, and is checked there" {
  set_time_limit(2m)
  tab = open_sound_anchor()
  borrow_from_eel(tab, ["5. Outdoor curfew", "8. Cellar stairs"])
  for _ in 0..2 {
    open_part(tab, "Conditions")
    expect printed(tab, 3)
      == "Outdoor curfew. The terrace shall be closed to the public from 22:00 to 09:00 every day."
    expect flagged(tab) == ["4"]
      and flags(tab) == ["This limit is more than the area’s own capacity."]
    expect dial(tab)[0] == "00:30 Saturday night"
    expect tab.texts(css(".areas h3")) == ["terrace shut", "Saloon up to 100", "Cellar up to 50"]
    tab.reload()
  }
}

test "a condition whose area is missing is flagged, and does nothing until it's given a place" {
  set_time_limit(2m)
  tab = open_sound_anchor()
  open_part(tab, "Areas")
  tab.type("Name of area A3", "Vault")
  borrow_from_eel(tab, ["8. Cellar stairs", "9. Parapet"])
  if each(false, true) {
    tab.reload()
    open_part(tab, "Conditions")
    tab.click("Go to condition 4")
  }

  expect flagged(tab) == ["3", "4"] and is_stamped(tab) and tab.count(css(".flag button")) == 0
  expect flags(tab) == ["Cellar", "Roof Garden"].map(
    name => "It refers to the area “{name}” of the license that it was borrowed from. Choose a place in this one."
  )
  expect tab.texts(css("[id^=clause-A] > b")) == ["terrace", "Saloon", "Vault"]
  expect dial(tab)[1] == "Early Sunday · Open, up to 180"

  tab.type("Where", "Saloon")
  tab.click("Edit condition 3")
  tab.type("Where", "Saloon")
  expect is_sound(tab) and dial(tab)[1] == "Early Sunday · Open, up to 140"
}

test "hours for occasions are left behind, and the list says so" {
  set_time_limit(2m)
  var source = sample.casefile()
  eve = occasion((31, 12), (31, 12), name: "New Year’s Eve")
  give(edit source.draft, :condition(2), eve, daily(21, 3))
  tab = open_anchor()
  steps.add_occasion(tab, "Regatta", "10 July", "10 July")
  list_conditions_in(tab, json.encode(source))
  expect tab.texts(css(".offer:has(.warning) b")) == ["2. Door staff"]
  expect tab.texts(css(".offer .aside, .offer .warning")) == [
    "New Year’s Eve, 31 December: from 21:00 to 03:00 every day.",
    "Its hours for occasions are left behind.",
  ]

  add(tab, ["1. Proof of age", "2. Door staff"])
  expect is_sound(tab) and printed(tab, 2) == door_staff and tab.count(css(".occasional")) == 0
  open_part(tab, "Occasions")
  expect tab.count(css(".extent")) == 1 and tab.value("Name of occasion O1") == "Regatta"
}

test "a condition that's already there is added again, and is the only change since the issue" {
  set_time_limit(2m)
  tab = steps.open_mended()
  steps.issue(tab)
  issued = Casefile.open(stored(tab))?.last_issue
  borrow_from_eel(tab, ["4. Last entry"])
  expect printed(tab, 10) == printed(tab, 4) and is_sound(tab) and tab.count(css(".dated")) == 0
  expect issued is not none and Casefile.open(stored(tab))?.last_issue == issued

  tab.click("Review and issue")
  expect tab.texts(css("dialog ins")).join(" ") == printed(tab, 10)
  expect tab.count(css("dialog del")) == 0
  for target in ["Close", "Undo"] { tab.click(target) }
  expect tab.count(css(".dated")) == 1
}

test "a wrong file, one with no conditions, or closing the list changes nothing" {
  set_time_limit(2m)
  tab = open_anchor()
  before = stored(tab)
  list_conditions_in(tab, "")
  expect tab.is_visible("That file isn’t a license saved from this page.")
  list_conditions_in(tab, json.encode(Casefile { draft: License {} }))
  expect tab.texts(css("dialog h2, dialog p"))
    == ["Unnamed venue", "That license has no conditions."]
  tab.click("Close")

  list_conditions_in(tab, eel())
  tab.click("Select 4. Last entry")
  if each("button", "key") == "button" { tab.click("Close") } else { tab.press("escape") }
  expect stored(tab) == before and tab.is_disabled("Undo")
  list_conditions_in(tab, eel())
  expect not tab.is_checked("Select 4. Last entry")
}

test "the list is of the draft's conditions, as their own certificate numbers and prints them" {
  set_time_limit(2m)
  var source = sample.casefile()
  source.draft.conditions.delete(2)
  source.draft.conditions.move(5, 0)
  tab = open_anchor()
  list_conditions_in(tab, json.encode(source))
  expect tab.texts(css(".offer b")) == [
    "1. Outdoor curfew", "2. Proof of age", "3. Door register", "4. Last entry", "5. Furniture",
    "6. Outdoor speakers", "7. Cellar stairs", "8. Parapet",
  ]

  texts = tab.texts(css(".offer p"))
  expect texts[2].contains("condition [deleted: Door staff] ")
  expect texts[4].starts_with("When the Terrace closes under condition 1,")
  expect texts[7].ends_with("the [deleted area: Roof Garden].")
}

test "a borrowed reference follows what came with it, or is flagged until it's replaced" {
  set_time_limit(2m)
  tab = open_sound_anchor()
  borrow_from_eel(tab, ["6. Furniture", "5. Outdoor curfew", "3. Door register"])
  expect printed(tab, 5).starts_with("Furniture. When the terrace closes under condition 4,")
  expect printed(tab, 3).contains("condition [missing: Door staff] ") and flagged(tab) == ["3"]
  tab.click("Edit condition 3")
  tab.type("Wording", tab.value("Wording").replace("[missing: Door staff]", "2"))
  expect is_sound(tab) and tab.texts(css(".links")) == ["Linked to: 2. Door staff"]
}

test "ticks are kept from one page of a long list to the next" {
  set_time_limit(2m)
  var draft = License {}
  for id in 1..=30 { draft.conditions.add(Condition { id, title: "T{id}" }) }
  tab = open_anchor()
  list_conditions_in(tab, json.encode(Casefile { draft }))
  for target in ["Next page", "Select 30. T30", "Previous page"] { tab.click(target) }
  add(tab, ["3. T3"])
  expect titles(tab) == ["T3.", "T30."]
}

test "another tab's change while the list is open is kept, and so are the ticks" {
  set_time_limit(2m)
  tab = open_anchor()
  list_conditions_in(tab, eel())
  tab.click("Select 8. Cellar stairs")
  is_heard = each(true, false)
  steps.store(tab, stored(tab).replace("Saloon", "CELLAR"), is_heard: is_heard)
  wait(1s)
  if not is_heard {
    tab.click("Add")
    expect tab.has_text(css("body"), "changed in another tab") and titles(tab).is_empty()
  }

  tab.click("Add")
  expect printed(tab, 1).starts_with("Cellar stairs. The CELLAR shall")
}
