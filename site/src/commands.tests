import json
import test_tabs { css, open_tab }
import ./rules/casefile { Casefile }
import ./rules/license { Condition }
import ./rules/sample
import ./steps { is_stamped, open_part, printed, venue }

with test_tabs

test "a license that's saved to a file opens as it was" {
  set_time_limit(2m)
  tab = open_tab("/")
  tab.click("Trim the hours")
  before = tab.texts(css(".certificate"))
  for target in ["File", "Save to a file", "File", "Start a blank license", "Replace"] {
    tab.click(target)
  }

  expect venue(tab) == "" and not is_stamped(tab) and steps.dial(tab)[1] == "Early Sunday · Closed"

  saved = tab.downloads()[0]
  expect saved.name == "The Eel & Lantern.json"
  tab.add_file(saved.name, "application/json", saved.body)
  tab.type("License file", saved.name)
  tab.click("Replace")
  expect tab.texts(css(".certificate")) == before
}

test "a list that was saved half linked is read in full, from the browser or a file" {
  set_time_limit(2m)
  var draft = sample.issued()
  draft.conditions.add(Condition {
    id: 10,
    wording: [:words("See conditions "), :condition(2), :words(" above and 4 above.")],
  })

  saved = json.encode(Casefile { draft })
  tab = open_tab("/")
  if each("browser", "file") == "browser" {
    tab.store(:unsent, "casefile", saved)
    tab.reload()
  } else {
    tab.add_file("saved.json", "application/json", saved.bytes)
    tab.type("License file", "saved.json")
    tab.click("Replace")
  }

  expect printed(tab, 10) == "See conditions 2 above and 4 above." and not is_stamped(tab)
  open_part(tab, "Conditions")
  tab.click("Delete condition 4")
  expect printed(tab, 9) == "See conditions 2 above and [deleted: Last entry] above."
  expect is_stamped(tab)
}

test "a wrong file or a change of mind leaves the license alone" {
  set_time_limit(2m)
  tab = open_tab("/")
  tab.add_file("other.json", "application/json", `{"name":"x"}`.bytes)
  tab.type("License file", "other.json")
  expect tab.is_visible("That file isn’t a license saved from this page.")
  for target in ["File", "Start a blank license", "Cancel"] { tab.click(target) }
  expect venue(tab) == "The Eel & Lantern"
}
