// Steps and questions that the page tests share.
import json
import test_tabs { BrowserTab, css, open_tab, role }
import ./rules/casefile { Casefile }
import ./rules/fixtures
import ./rules/week { Day }

// Opens the sample and mends its two problems, which leaves the editor on the conditions.
pub fn open_mended() -> BrowserTab {
  tab = open_tab("/")
  for target in ["Trim the hours", "Go to condition 9"] { tab.click(target) }
  tab.type("Where", "Terrace")
  tab
}

// Opens the page in a browser that already holds this license.
pub fn open_stored(saved: Casefile) -> BrowserTab {
  tab = open_tab("/")
  store(tab, json.encode(saved))
  tab.reload()
  tab
}

// Saves a license in the browser, as another tab would. A tab that's asleep doesn't hear of it.
pub fn store(tab: BrowserTab, saved: Str, is_heard: Bool = true) {
  tab.store(:unsent, "casefile", saved, is_heard: is_heard)
}

pub fn stored(tab: BrowserTab) -> Text {
  tab.stored(:unsent, "casefile") else panic("a license should be saved")
}

// A file is chosen either to open or, on the Conditions tab, to borrow from.
pub type Purpose = to_open | to_borrow

pub fn choose_file(tab: BrowserTab, purpose: Purpose, contents: [u8]) {
  field = if purpose == :to_open { "License file" } else { css(".editor input[type=file]") }
  tab.add_file("chosen.json", "application/json", contents)
  tab.type(field, "chosen.json")
}

pub fn open_file(tab: BrowserTab, contents: [u8]) {
  choose_file(tab, :to_open, contents)
  tab.click("Replace")
}

// Moves the needle. Monday is day 0, and an hour past 24 is in that day's night.
pub fn inspect(tab: BrowserTab, day: Int, hour: Int, minute: Int = 0) {
  tab.type("Time of the week", "{day * 96 + (hour - 6) * 4 + minute / 15}")
}

pub fn dial(tab: BrowserTab) -> List<Text> { tab.texts(css(".dial h2, .dial p")) }

pub fn findings(tab: BrowserTab) -> List<Text> { tab.texts(css(".areas h3, .areas p")) }

pub fn lit(tab: BrowserTab) -> List<Text> { tab.texts(css(".entry.lit .label")) }

// The "open" or "conflict" bars in a lane of the strip, as their starts and lengths. The first lane
// is 0.
pub fn bars(tab: BrowserTab, lane: Int, group: Str) -> List<Text> {
  rects = ".lane:nth-child({lane + 2}) .{group} rect"
  List.filled_by(tab.count(css(rects)), i => {
    rect = css("{rects}:nth-child({i + 1})")
    "{tab.attribute(rect, "x") else "?"}+{tab.attribute(rect, "width") else "?"}"
  })
}

pub fn is_stamped(tab: BrowserTab) -> Bool { tab.count(css(".stamp")) > 0 }

pub fn open_part(tab: BrowserTab, part: Str) { tab.click(css("[role=tab] > span", text: part)) }

pub fn flags(tab: BrowserTab) -> List<Text> { tab.texts(css(".flag p")) }

pub fn printed_hours(tab: BrowserTab, clause: Str) -> List<Text> {
  tab.texts(css("#clause-{clause} > div > .line"))
}

pub fn venue(tab: BrowserTab) -> Text { tab.texts(css(".venue")).join("") }

pub fn printed(tab: BrowserTab, number: Int) -> Text {
  tab.texts(css("#clause-{number} .condition"))[0]
}

pub fn handle(number: Int) -> Text { css(".conditions > li:nth-child({number}) > button") }

// Sets the "First" or "Last" date of an occasion to one such as "31 December".
pub fn set_date(tab: BrowserTab, label: Str, end: Str, date: Str) {
  (day, month) = date.cut(' ')
  tab.type("{end} day of {label}", day)
  tab.type("{end} month of {label}", month else "")
}

pub fn add_occasion(tab: BrowserTab, name: Str, first: Str, last: Str) {
  open_part(tab, "Occasions")
  tab.click("Add an occasion")
  label = "O{tab.count(css(".extent"))}"
  tab.type("Name of occasion {label}", name)
  set_date(tab, label, "First", first)
  set_date(tab, label, "Last", last)
}

pub fn issue(tab: BrowserTab) {
  for target in ["Review and issue", "Issue"] { tab.click(target) }
}

pub fn set_line(tab: BrowserTab, line: Str, from: Str, until: Str) {
  tab.type("From, {line}", from)
  tab.type("Until, {line}", until)
}

// Gives a clause one line on all seven days, from hours such as "11:00-03:00", or none from "".
pub fn give(tab: BrowserTab, clause: Str, occasion: Str, hours: Str) {
  tab.click("Go to {clause}")
  tab.click("Add hours for an occasion")
  tab.click(role(:menuitem, occasion))
  (from, some(until)) = hours.cut('-') else return tab.click("Remove line 1 for {occasion}")
  set_line(tab, "line 1 for {occasion}", from, until)
}

pub fn flagged(tab: BrowserTab) -> List<Text> { tab.texts(css(".entry.flagged .label")) }

pub fn is_sound(tab: BrowserTab) -> Bool {
  tab.texts(css(".verdict")) == ["No conflicts"] and not is_stamped(tab)
}

// Moves the needle to a time on a licensing day, such as "2028-12-31".
pub fn inspect_date(tab: BrowserTab, date: Str, hour: Int, minute: Int = 0) {
  tab.type("Date", date)
  tab.press("enter")
  day = fixtures.date(date)
  inspect(tab, day.weekday() - 1, if hour < 6 { hour + 24 } else { hour }, minute: minute)
}

pub fn is_terrace_open(tab: BrowserTab, date: Str, hour: Int) -> Bool {
  inspect_date(tab, date, hour)
  findings(tab)[4] != "Terrace shut"
}

// Expects one problem on each of these clauses and no others, and the stamp if there are any.
pub fn expect_flagged(tab: BrowserTab, labels: [Text]) {
  count = labels.size.with_noun("problem", "problems")
  expect tab.texts(css(".verdict")) == [if labels.is_empty() { "No conflicts" } else { count }]
  expect flagged(tab) == labels
  expect is_stamped(tab) == not labels.is_empty()
}

pub fn toggle_days(tab: BrowserTab, days: [Day], line: Int = 1) {
  for day in days { tab.click("{day.label}, line {line}") }
}

// Writes a condition that closes an area, or the "Whole premises".
pub fn close_daily(tab: BrowserTab, area: Str, from: Str, until: Str) {
  tab.click("Write a condition")
  tab.type("Where", area)
  tab.type("What it does", "Closes a place")
  tab.click("Only at set hours")
  set_line(tab, "line 1", from, until)
}

pub fn close_on_sunday(tab: BrowserTab, area: Str, from: Str, until: Str) {
  close_daily(tab, area, from, until)
  toggle_days(tab, Day.all[..6])
}
