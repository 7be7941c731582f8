// Seasons and special dates, from the editor to the certificate and the strip. The simulated clock
// starts on 1 March 2027.
import test_tabs { BrowserTab, css, open_tab, role }
import ./steps {
  add_occasion, dial, findings, flagged, flags, give, inspect_date, is_sound, is_terrace_open, lit,
  open_mended, open_part, set_date, set_line,
}

with test_tabs

const eve = "New Year’s Eve"

fn grant_new_years_eve(tab: BrowserTab) {
  add_occasion(tab, eve, "31 December", "31 December")
  give(tab, "activity P1", eve, "11:00-02:30")
  give(tab, "opening hours", eve, "11:00-03:00")
}

// What's drawn as open in each of the sample's eight lanes.
fn strip(tab: BrowserTab) -> List<List<Text>> {
  List.filled_by(8, lane => steps.bars(tab, lane, "open"))
}

test "a late New Year's Eve needs door staff when it's a Sunday to Thursday" {
  set_time_limit(3m)
  tab = open_mended()
  grant_new_years_eve(tab)
  expect flagged(tab) == ["H"] and tab.count(css(".conflict rect")) == 0
  expect flags(tab) == [
    "The premises are open without the standard Door staff condition from 01:00 to 03:00 at night when 31 December (New Year’s Eve) is a Sunday to Thursday, against Bylaw 5.",
  ]

  tab.click("Show on the strip")
  expect dial(tab)[..2] == ["01:00 Sunday night", "Sunday 31 December 2028 · New Year’s Eve"]
  expect tab.value("Date") == "2028-12-31" and tab.attribute(css(".conflict rect"), "x") == "652"
  if each("by hand", "by the remedy") == "by hand" {
    give(tab, "condition 2", eve, "21:00-03:00")
  } else {
    tab.click("Add Door staff")
    expect tab.texts(css("#clause-2 .occasional .line"))
      == ["Sun to Thu (after midnight) 01:00–03:00", "Fri and Sat 21:00–03:00"]
  }

  expect is_sound(tab) and tab.count(css("#clause-10")) == 0
  expect steps.printed(tab, 2).ends_with("This applies from 21:00 to 03:00 on Friday and Saturday.")
}

test "the strip reads New Year's Eve by its licensing day" {
  set_time_limit(3m)
  tab = open_mended()
  usual = (tab.texts(css(".inspection")), strip(tab))
  grant_new_years_eve(tab)
  give(tab, "condition 2", eve, "21:00-03:00")
  saved = steps.stored(tab)

  inspect_date(tab, "2028-12-31", 2, minute: 15)
  expect dial(tab)[2] == "Early Monday · Open, up to 200" and lit(tab) == ["H", "P1", "2", "5"]
  expect findings(tab) == [
    "Main Bar up to 120",
    "Sale of alcohol",
    "Cellar up to 80",
    "Sale of alcohol",
    "Terrace shut",
    "Closed to the public",
  ]
  expect tab.attribute(css(".kind-premises .open rect:last-child"), "width") == "64"

  inspect_date(tab, "2027-12-31", 1)
  expect findings(tab)[2] == "Cellar up to 60" and lit(tab).has("8")
  expect tab.texts(css(".days span")).join(", ")
    == "Mon 27 Dec, Tue 28 Dec, Wed 29 Dec, Thu 30 Dec, Fri 31 Dec, Sat 1 Jan, Sun 2 Jan"

  inspect_date(tab, "2029-12-30", 2, minute: 15)
  expect dial(tab) == ["02:15 Sunday night", "Sunday 30 December 2029", "Early Monday · Closed"]
  inspect_date(tab, "2029-12-30", 5, minute: 45)
  tab.click("15 minutes later")
  expect dial(tab)[..2] == ["06:00 Monday morning", "Monday 31 December 2029 · New Year’s Eve"]
  expect tab.texts(css(".today")) == ["Mon 31 Dec"] and tab.value("Date") == "2029-12-31"
  tab.click("15 minutes earlier")
  expect tab.value("Date") == "2029-12-30"

  tab.type("Date", "")
  tab.press("enter")
  steps.inspect(tab, 5, 24, minute: 30)
  expect (tab.texts(css(".inspection")), strip(tab)) == usual
  expect steps.stored(tab) == saved
}

test "closing for Christmas Day flags each activity, and trimming changes only that day" {
  set_time_limit(3m)
  tab = open_mended()
  labels: List<Text> = ["P1", "P2", "P3", "P4"]
  usual = labels.map(it => steps.printed_hours(tab, it))
  add_occasion(tab, "Christmas Day", "25 December", "25 December")
  give(tab, "opening hours", "Christmas Day", "")
  open_part(tab, "Activities")
  expect flagged(tab) == labels
  expect flags(tab) == [
    "Sale of alcohol runs while the premises are closed, from 11:00 to 23:00 when 25 December (Christmas Day) is a Monday to Thursday, and from 11:00 to 01:30 when it’s a Friday or Saturday, and from 12:00 to 00:30 when it’s a Sunday.",
    "Live music runs while the premises are closed, from 19:00 to 00:00 when 25 December (Christmas Day) is a Friday, and from 19:00 to 02:00 when it’s a Saturday.",
    "Recorded music runs while the premises are closed, from 12:00 to 23:00 when 25 December (Christmas Day) is any day of the week.",
    "Dancing runs while the premises are closed, from 21:00 to 01:30 when 25 December (Christmas Day) is a Friday or Saturday.",
  ]

  for label in labels {
    tab.click(css("#edit-{label} button", text: "Trim the hours"))
  }

  expect is_sound(tab) and labels.map(it => steps.printed_hours(tab, it)) == usual
  expect tab.texts(css(".occasional > div")) == List.filled(5, "No hours")
  for (date, hour, is_open) in [
    ("2027-12-24", 1, true), ("2027-12-25", 13, false), ("2027-12-26", 13, true),
  ] {
    inspect_date(tab, date, hour)
    expect dial(tab)[2].contains("Open") == is_open
  }
}

test "the Terrace is shut for the winter, but for a fair that lies within it" {
  set_time_limit(3m)
  tab = open_mended()
  add_occasion(tab, "Winter", "1 October", "31 March")
  give(tab, "condition 5", "Winter", "06:00-06:00")
  expect is_sound(tab)
  for date in ["2027-09-30", "2028-04-01"] { expect is_terrace_open(tab, date, 13) }
  for date in ["2027-10-01", "2028-02-29", "2028-03-31"] {
    expect not is_terrace_open(tab, date, 13)
  }

  add_occasion(tab, "Fair", "31 December", "31 December")
  give(tab, "condition 5", "Fair", "22:00-09:00")
  expect is_sound(tab) and is_terrace_open(tab, "2027-12-31", 13)
  expect dial(tab)[1] == "Friday 31 December 2027 · Winter · Fair"
  expect not is_terrace_open(tab, "2028-01-01", 13)

  open_part(tab, "Occasions")
  set_date(tab, "O2", "First", "31 March")
  set_date(tab, "O2", "Last", "1 April")
  open_part(tab, "Conditions")
  expect flagged(tab) == ["5"] and is_terrace_open(tab, "2028-03-31", 13)
  expect flags(tab) == [
    "“Winter” and “Fair” both give it hours on 31 March. One has to be shorter, and lie wholly within the other.",
  ]
  tab.click("Show on the strip")
  expect tab.value("Date") == "2027-03-31"
}

test "the curfew of the day before still runs on the Regatta's morning" {
  set_time_limit(3m)
  tab = open_mended()
  open_part(tab, "Premises")
  for line in 1..=3 { tab.type("From, line {line}", "08:00") }
  add_occasion(tab, "Regatta", "10 July", "10 July")
  give(tab, "condition 5", "Regatta", "")
  open_part(tab, "Activities")
  tab.click("Permit an activity")
  tab.click(role(:menuitem, "Film screening"))
  tab.type("Areas where it’s permitted", "ter")
  tab.click(role(:option, "Terrace"))
  for area in ["Main Bar", "Cellar"] { tab.click("Remove: {area}") }
  for line in reverse 1..=3 { tab.click("Remove line {line}") }
  give(tab, "activity P5", "Regatta", "08:00-12:00")
  expect flagged(tab) == ["P5"]
  expect flags(tab) == [
    "Film screening has nowhere to take place from 08:00 to 09:00 when 10 July (Regatta) is any day of the week, because of condition 5.",
  ]

  set_line(tab, "line 1 for Regatta", "09:00", "12:00")
  expect is_sound(tab) and tab.texts(css("#clause-P5 > div > i")) == ["No usual hours"]
  expect is_terrace_open(tab, "2027-07-10", 23) and is_terrace_open(tab, "2027-07-11", 8)
  expect not is_terrace_open(tab, "2027-07-10", 8) and not is_terrace_open(tab, "2027-07-12", 8)
}

test "two seasons that miss 29 February leave it without door staff" {
  set_time_limit(3m)
  tab = open_mended()
  add_occasion(tab, "Summer", "1 March", "31 October")
  add_occasion(tab, "Winter", "1 November", "28 February")
  for season in ["Summer", "Winter"] { give(tab, "condition 2", season, "21:00-03:00") }
  tab.click("Remove line 1")
  open_part(tab, "Premises")
  expect flagged(tab) == ["H"]
  expect flags(tab) == [
    "The premises are open without the standard Door staff condition from 01:00 to 02:00 at night when 29 February is a Friday or Saturday, against Bylaw 5.",
  ]

  tab.click("Show on the strip")
  expect dial(tab)[..2] == ["01:00 Friday night", "Friday 29 February 2036"]
  open_part(tab, "Occasions")
  set_date(tab, "O2", "Last", "29 February")
  expect is_sound(tab)
}

test "an occasion is issued, renamed, deleted and restored" {
  set_time_limit(3m)
  tab = open_mended()
  grant_new_years_eve(tab)
  give(tab, "condition 2", eve, "21:00-03:00")
  steps.issue(tab)
  tab.reload()
  expect tab.count(css(".dated")) == 1
  expect tab.texts(css("#clause-H .occasional > *"))
    == ["New Year’s Eve, 31 December. Prevails over the usual hours.", "every day 11:00–03:00"]
  expect tab.texts(css(".running-head b")) == ["TOL/0417", "The Eel & Lantern"]

  open_part(tab, "Occasions")
  tab.type("Name of occasion O1", "Hogmanay")
  expect tab.texts(css(".occasional b")) == List.filled(3, "Hogmanay,")
    and tab.count(css(".dated")) == 0
  tab.click("Review and issue")
  expect tab.texts(css("dialog ins")).count(it => it.contains("Hogmanay")) == 4
  tab.click("Close")

  tab.click("Delete occasion O1")
  expect flagged(tab) == ["H", "P1", "2"] and steps.is_stamped(tab)
  inspect_date(tab, "2028-12-31", 2, minute: 15)
  expect dial(tab)[1..] == ["Sunday 31 December 2028", "Early Monday · Closed"]
  open_part(tab, "Premises")
  expect flags(tab) == ["It has hours for the occasion “Hogmanay”, which has been deleted."]
  tab.click("Leave out the hours for Hogmanay")
  expect flagged(tab) == ["P1", "2"] and tab.count(css("#clause-H .occasional")) == 0
  tab.click("Undo")
  tab.click("Restore Hogmanay")
  expect is_sound(tab) and dial(tab)[2] == "Early Monday · Open, up to 200"
}

// The page saved this before it had occasions.
const issued_earlier: [u8] = embed "issued_earlier.json"

test "a file from before there were occasions keeps its date, and is the same on any date" {
  set_time_limit(3m)
  tab = open_tab("/")
  steps.open_file(tab, issued_earlier)
  expect is_sound(tab) and tab.texts(css(".dated")) == ["Jan 8, 2027"]
  usual = (findings(tab), lit(tab), strip(tab))
  for saturday in ["2027-12-25", "2033-12-31", "2048-02-29"] {
    inspect_date(tab, saturday, 0, minute: 30)
    expect (findings(tab), lit(tab), strip(tab)) == usual
  }
}

test "a summer's conflict is marked on just its own dates, and not in the usual week" {
  set_time_limit(3m)
  tab = open_mended()
  add_occasion(tab, "Summer", "1 June", "31 August")
  give(tab, "activity P3", "Summer", "12:00-00:00")
  steps.expect_flagged(tab, ["P3"])
  expect flags(tab) == [
    "Recorded music runs while the premises are closed, from 23:30 to 00:00 on Monday to Thursday, from 1 June to 31 August (Summer).",
  ]

  expect tab.count(css(".conflict rect")) == 0
  for (monday, marks) in [("2027-05-31", 3), ("2027-06-07", 4), ("2027-08-30", 2)] {
    inspect_date(tab, monday, 12)
    expect tab.count(css(".conflict rect")) == marks
  }
}
