import test_tabs { css, open_tab }
import ../steps { add_occasion, open_mended, open_part, set_date }

with test_tabs

test "occasions can be added, changed and deleted, and are saved and undone" {
  set_time_limit(2m)
  tab = open_tab("/")
  add_occasion(tab, "Fair", "31 December", "31 December")
  add_occasion(tab, "Winter", "1 November", "29 February")
  tab.reload()
  open_part(tab, "Occasions")
  extents: List<Text> = [
    "Lasts 1 day.",
    "Lasts 121 days, across the year’s end, counting 29 February.",
  ]
  expect tab.texts(css(".extent")) == extents
  tab.type("First day of O1", "24")
  expect tab.texts(css(".extent"))[0] == "Lasts 8 days."
  tab.click("Delete occasion O1")
  expect tab.value("Name of occasion O1") == "Winter"
  tab.click("Undo")
  expect tab.value("Name of occasion O1") == "Fair" and tab.value("First day of O1") == "24"
  tab.click("Undo")
  expect tab.texts(css(".extent")) == extents and tab.value("First day of O1") == "31"
}

test "an impossible date is refused, until its other half makes it possible" {
  set_time_limit(2m)
  tab = open_tab("/")
  add_occasion(tab, "Spring", "1 March", "31 March")
  tab.type("Last month of O1", "April")
  expect tab.texts(css(".refusal")) == ["There’s no 31 April, so this is still 31 March."]
  expect tab.texts(css(".extent")) == ["Lasts 31 days."]
  tab.type("Last day of O1", "30")
  expect tab.texts(css(".refusal, .extent")) == ["Lasts 61 days."]
}

test "a file with an occasion that ends on 31 April is refused" {
  set_time_limit(2m)
  tab = open_tab("/")
  add_occasion(tab, "Spring", "1 March", "30 April")
  tab.press("ctrl+s")
  day = each(29, 31)
  saved = tab.downloads()[0].text().replace(`"day":30,"month":4`, "\"day\":{day},\"month\":4")
  steps.choose_file(tab, :to_open, saved)
  expect tab.is_visible("That file isn’t a license saved from this page.") == (day == 31)
  expect tab.is_visible("Replace") == (day == 29)
}

test "an occasion is one of the terms, so a change to it takes the date off and is reviewed" {
  set_time_limit(2m)
  tab = open_mended()
  add_occasion(tab, "Fair", "1 May", "1 May")
  steps.issue(tab)
  set_date(tab, "O1", "Last", "2 May")
  expect tab.count(css(".dated")) == 0
  tab.click("Review and issue")
  expect tab.texts(css("dialog ins")).join(" ").contains("2 May")
  tab.click("Close")
  set_date(tab, "O1", "Last", "1 May")
  expect tab.count(css(".dated")) == 1
}
