import test_tabs { css, open_tab }
import ../steps { open_part }

with test_tabs

test "a standard condition is added once, and cites this license's own numbers" {
  set_time_limit(2m)
  tab = open_tab("/")
  open_part(tab, "Conditions")
  tab.click("Add from stock")
  tab.click("Add Refusals book")
  expect tab.is_visible("No. 10") and not tab.is_visible("Add Refusals book")
  tab.click("Done")
  expect tab.value("Wording").starts_with("Each sale refused under condition 1 ")
}

test "an outdoor condition needs an outdoor area" {
  set_time_limit(2m)
  tab = open_tab("/")
  open_part(tab, "Areas")
  tab.click("Area A3 is outdoors")
  open_part(tab, "Conditions")
  tab.click("Add from stock")
  expect tab.is_visible("Outdoors only") and tab.is_visible("Add Cameras")
  expect not tab.is_visible("Add No glass") and tab.count(css("#clause-10")) == 0
}
