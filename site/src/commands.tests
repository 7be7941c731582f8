import json
import test_tabs { BrowserTab, css, open_tab }
import ./rules/casefile { Casefile }
import ./rules/license { Condition }
import ./rules/sample
import ./rules/schedule { OccasionHours }
import ./steps { choose_file, is_stamped, open_part, open_stored, printed, stored, venue }
import ./rules/fixtures

with test_tabs

test "a license that's saved to a file opens as it was" {
  set_time_limit(2m)
  tab = open_tab("/")
  tab.click("Trim the hours")
  before = tab.texts(css(".certificate"))
  for target in ["File", "Save to a file", "File", "Start a blank license", "Replace"] {
    tab.click(target)
  }

  expect venue(tab) == "" and not is_stamped(tab) and steps.dial(tab)[1] == "Early Sunday · Closed"

  saved = tab.downloads()[0]
  expect saved.name == "The Eel & Lantern.json"
  steps.open_file(tab, saved.body)
  expect tab.texts(css(".certificate")) == before
}

test "a list that was saved half linked is read in full, from the browser or a file" {
  set_time_limit(2m)
  var draft = sample.issued()
  draft.conditions.add(Condition {
    id: 10,
    wording: [:words("See conditions "), :condition(2), :words(" above and 4 above.")],
  })

  is_from_file = each(false, true)
  tab = if is_from_file { open_tab("/") } else { open_stored(Casefile { draft }) }
  if is_from_file { steps.open_file(tab, json.encode(Casefile { draft })) }

  expect printed(tab, 10) == "See conditions 2 above and 4 above." and not is_stamped(tab)
  open_part(tab, "Conditions")
  tab.click("Delete condition 4")
  expect printed(tab, 9) == "See conditions 2 above and [deleted: Last entry] above."
  expect is_stamped(tab)
}

test "a wrong file or a change of mind leaves the license alone" {
  set_time_limit(2m)
  tab = open_tab("/")
  choose_file(tab, :to_open, `{"name":"x"}`)
  expect tab.is_visible("That file isn’t a license saved from this page.")
  for target in ["File", "Start a blank license", "Cancel"] { tab.click(target) }
  expect venue(tab) == "The Eel & Lantern"
}

fn save(tab: BrowserTab) -> Text {
  tab.press("ctrl+s")
  tab.downloads().last()?.text() else panic("a file should have been saved")
}

// Adds a set of opening hours for the first occasion, from 11:00 to 05:00.
fn edited_by_hand(saved: Str) -> Text {
  var file = json.try_decode<Casefile>(saved) else panic("it was just saved")
  file.draft.occasional_opening.push(OccasionHours { occasion: 1, lines: fixtures.daily(11, 5) })
  json.encode(file)
}

test "a file is refused if it has two sets for an occasion, or hours for one that it lacks" {
  set_time_limit(4m)
  tab = steps.open_mended()
  without_occasions = save(tab)
  steps.add_occasion(tab, "Christmas Day", "25 December", "25 December")
  steps.give(tab, "opening hours", "Christmas Day", "11:00-02:00")
  steps.give(tab, "condition 2", "Christmas Day", "21:00-03:00")
  with_christmas = save(tab)
  steps.open_file(tab, with_christmas)
  expect steps.is_sound(tab)

  open_part(tab, "Conditions")
  for saved in [with_christmas, without_occasions] {
    for purpose in steps.Purpose.all {
      choose_file(tab, purpose, edited_by_hand(saved))
      expect tab.is_visible("That file isn’t a license saved from this page.")
      expect tab.count(css("dialog")) == 0 and stored(tab) == with_christmas
      tab.click("Dismiss")
    }
  }

  open_part(tab, "Occasions")
  tab.click("Delete occasion O1")
  steps.open_file(tab, save(tab))
  expect steps.flagged(tab) == ["H", "2"] and tab.is_visible("Restore Christmas Day")
}
