import json
import random
import test_tabs { BrowserTab, css, open_tab, wait }
import ../rules/casefile { Casefile, Issue }
import ../rules/fixtures { bar, daily, impose, permit, tavern, terrace }
import ../rules/license { Area, Condition, License }
import ../rules/sample
import ../steps { add_occasion, give, handle, open_mended, open_part, printed, store, stored }

with test_tabs

// It's sound as long as the music ends by 01:00.
fn with_music_until(hour: Int) -> License {
  var draft = License { ..tavern(), particulars: sample.issued().particulars }
  permit(edit draft, :live_music, [bar], daily(19, hour))
  impose(edit draft, :shut, area: terrace, hours: daily(22, 9))
  draft.conditions.add(Condition { id: 2, wording: [:words("See condition "), :condition(1)] })
  draft
}

// It was last issued with music until 02:00, as if by a version of the page that allowed that.
fn casefile_with_music_until(hour: Int) -> Casefile {
  last_issue = Issue { license: with_music_until(2), date: fixtures.date("2026-06-01") }
  Casefile { draft: with_music_until(hour), last_issue }
}

fn saved_with_music_until(hour: Int) -> Text { json.encode(casefile_with_music_until(hour)) }

fn open_sound() -> BrowserTab { steps.open_stored(casefile_with_music_until(1)) }

// Checks all that shows the verdict against the license in storage, and returns whether it's
// stamped.
fn check_stamp(tab: BrowserTab) -> ignorable Bool {
  saved = json.try_decode<Casefile>(stored(tab))
  license = saved?.draft else panic("a license should be saved")
  found = problems.find(license)
  is_draft = not found.is_empty()
  for sheet in 1..=2 {
    expect tab.texts(css(".leaf:nth-child({sheet}) .stamp b")).join("")
      == if is_draft { "Draft" } else { "" }
  }

  expect not is_draft or tab.count(css(".dated")) == 0
  verdict = if is_draft { found.size.with_noun("problem", "problems") } else { "No conflicts" }
  expect tab.texts(css(".verdict")) == [verdict]
  expect Set.of(tab.texts(css(".entry.flagged .label")))
    == Set.of(found.map(it => names.label(license, it.clause)))
  is_draft
}

// Where an event has a Bool, true makes a fault and false mends it.
type Event =
  | set_hours(Bool)
  | reword(Bool)
  | open_file(Bool)
  | save_elsewhere(Bool)
  | delete_terrace
  | delete_condition
  | move
  | remedy
  | undo
  | redo
  | issue
  | start_blank
  | reload

fn click_if_offered(tab: BrowserTab, target: Str) -> ignorable Bool {
  is_offered = tab.count(target) == 1 and not tab.is_disabled(target)
  if is_offered { tab.click(target) }
  is_offered
}

fn play(tab: BrowserTab, event: Event) {
  match event {
    :set_hours(is_late) => if click_if_offered(tab, "Go to activity P1") {
      tab.type("Until, line 1", if is_late { "01:15" } else { "01:00" })
    }
    :reword(is_wrong) => if click_if_offered(tab, "Go to condition 1") {
      tab.type(css("#wording"), if is_wrong { "[x]" } else { "x" })
    }
    :open_file(is_late) => steps.open_file(tab, saved_with_music_until(if is_late { 2 } else { 0 }))
    :save_elsewhere(is_late) => store(tab, saved_with_music_until(if is_late { 2 } else { 0 }))
    :delete_terrace => {
      open_part(tab, "Areas")
      click_if_offered(tab, "Delete area A2")
    }
    :delete_condition => {
      open_part(tab, "Conditions")
      click_if_offered(tab, "Delete condition 1")
    }
    :move => if click_if_offered(tab, "Go to condition 2") {
      tab.focus(handle(1))
      for key in ["space", "down", "space"] { tab.press(key) }
    }
    :remedy => if tab.texts(css(".entry.flagged .label")).first() is some(label) {
      tab.click(css("#clause-{label} .label"))
      click_if_offered(tab, css("#edit-{label} .remedies button:not(.ghost)"))
    }
    :undo => _ = click_if_offered(tab, "Undo")
    :redo => _ = click_if_offered(tab, "Redo")
    :issue => {
      tab.click("Review and issue")
      if not click_if_offered(tab, "Issue") { tab.click("Close") }
    }
    :start_blank => for target in ["File", "Start a blank license", "Replace"] { tab.click(target) }
    :reload => tab.reload()
  }
}

test "each kind of event brings the stamp or takes it away" {
  set_time_limit(3m)
  story: List<(Event, Bool)> = [
    (:issue, false), (:set_hours(true), true), (:issue, true), (:undo, false), (:redo, true),
    (:reload, true), (:delete_terrace, true), (:remedy, true), (:remedy, false),
    (:delete_condition, true), (:remedy, false), (:move, false), (:reword(true), true),
    (:reword(false), false), (:open_file(true), true), (:set_hours(false), false),
    (:save_elsewhere(true), true), (:open_file(false), false), (:undo, true),
    (:save_elsewhere(false), false), (:delete_terrace, true), (:start_blank, false),
  ]

  tab = open_sound()
  for (event, is_stamped) in story {
    play(tab, event)
    expect (event, check_stamp(tab)) == (event, is_stamped)
  }
}

// These are shuffled and not generated, since opening the page for each of 200 lists takes minutes.
test "the stamp is right after every event, in shuffled orders" {
  set_time_limit(6m)
  var rng = random.new(each(1, 2, 3))
  var events: List<Event> = [
    :delete_terrace, :delete_condition, :move, :remedy, :undo, :redo, :issue, :start_blank, :reload,
  ]

  for it in [true, false] {
    events.extend([:set_hours(it), :reword(it), :open_file(it), :save_elsewhere(it)])
  }

  tab = open_sound()
  for _ in 0..2 {
    rng.shuffle(edit events)
    for event in events {
      play(tab, event)
      check_stamp(tab)
    }
  }
}

test "two tabs that change the license at once both stamp what was saved" {
  set_time_limit(3m)
  first = open_sound()
  second = open_tab("/")
  is_late = each(true, false)
  play(first, :set_hours(is_late))
  play(second, :reword(not is_late))
  wait(1s)
  expect check_stamp(first) and check_stamp(second)
  play(second, :set_hours(false))
  play(first, :reword(false))
  wait(1s)
  expect not check_stamp(first) and not check_stamp(second)
  expect first.texts(css(".certificate")) == second.texts(css(".certificate"))
}

test "no event saves over a license that the tab hasn't shown" {
  set_time_limit(6m)
  events: List<Event> = [
    :set_hours(true), :reword(false), :open_file(true), :delete_terrace, :delete_condition, :move,
    :remedy, :undo, :redo, :issue, :start_blank,
  ]

  tab = open_sound()
  for event in events {
    play(tab, :save_elsewhere(event == :remedy))
    if event is :undo | :redo { play(tab, :reword(false)) }
    if event == :redo { play(tab, :undo) }

    newer = saved_with_music_until(23)
    store(tab, newer, is_heard: false)
    play(tab, event)
    expect stored(tab) == newer
    expect steps.printed_hours(tab, "P1") == ["every day 19:00–23:00"]
    expect tab.is_disabled("Undo") and tab.is_disabled("Redo")
    tab.reload()
  }
}

// It's sound, and has a little of everything that's saved. Each of its occasions is printed.
fn with_everything() -> License {
  var draft = with_music_until(23)
  draft.opening = fixtures.weekly([:friday, :saturday], 12, 1) + fixtures.weekly([], 9, 10)
  draft.set_hours(:permission(1), fixtures.weekly([:friday], 19, 23))
  draft.conditions.add(Condition { id: 3, title: "Queue", effect: :limit(20), stock_code: "X1" })
  fixtures.give(edit draft, :condition(1), fixtures.occasion((1, 5), (7, 5), name: "Fair"), [])
  draft.areas.add(Area { id: 3, name: "Yard" })
  draft.areas.delete(3)
  _ = draft.conditions.reserve()
  draft
}

// Changes each number, text and switch of a saved license in turn, whatever it stands for.
fn with_one_change(saved: Str) -> List<Text> {
  var found = List<Text>()
  for at in 0..saved.size - 1 {
    if saved[at] >= 128 { continue }
    (before, rest) = (saved[..at], saved[at..])
    is_last = saved[at + 1] is ',' | '}' | ']'
    if saved[at].to_digit(10) is some(digit) and is_last {
      found.push("{before}{(digit + 1) % 10}{rest[1..]}")
    }

    if saved[at] == '"' and is_last { found.extend(["{before} {rest}", "{before}s{rest}"]) }
    if rest.strip_prefix("false") is some(after) { found.push("{before}true{after}") }
  }

  found
}

test "whatever is changed, an unstamped certificate is dated just if it reads as it was issued" {
  set_time_limit(6m)
  last_issue = Issue { license: with_everything(), date: fixtures.date("2026-06-01") }
  tab = open_tab("/")
  store(tab, json.encode(Casefile { draft: last_issue.license, last_issue }))
  wording = css(".leaf > :not(footer)")
  issued = tab.texts(wording)
  var outcomes = Set<Bool>()
  for changed in with_one_change(json.encode(last_issue.license)) {
    draft = json.try_decode<License>(changed) else continue
    if not problems.find(draft).is_empty() { continue }
    store(tab, json.encode(Casefile { draft, last_issue }))
    reads_as_issued = tab.texts(wording) == issued
    expect (changed, tab.count(css(".dated")) == 1) == (changed, reads_as_issued)
    outcomes.add(reads_as_issued)
  }

  expect outcomes.size == 2
}

test "a duty gets a full stop before its place, and the field keeps what was typed" {
  set_time_limit(2m)
  tab = open_mended()
  tab.click("Write a condition")
  tab.type("Where", "Terrace")
  for typed in ["No glass shall be taken outside", "No glass shall be taken outside."] {
    tab.type("Wording", typed)
    expect printed(tab, 10) == "No glass shall be taken outside. This applies to the Terrace."
    expect tab.value("Wording") == typed
  }
}

test "a title or a name that has ended its sentence gets no second stop" {
  set_time_limit(2m)
  tab = open_mended()
  tab.type("Title", "Glasses, bottles etc.")
  open_part(tab, "Areas")
  tab.type("Name of area A3", "Terrace on Quay St.")
  expect printed(tab, 9)
    == "Glasses, bottles etc. No drinks shall be left on the parapet. This applies to the Terrace on Quay St."
  tab.click("Go to condition 9")
  tab.type("Title", "Glasses?")
  expect printed(tab, 9).starts_with("Glasses? No drinks") and tab.value("Title") == "Glasses?"
}

test "a duty that ends in a percent sign or a quotation gets a stop, unless it has one inside" {
  set_time_limit(2m)
  tab = open_mended()
  for (typed, stopped) in [
    ("No beer shall be above 6%", "No beer shall be above 6%."),
    ("A sign shall read “Quiet please”", "A sign shall read “Quiet please”."),
    ("A sign shall read “Quiet please!”", "A sign shall read “Quiet please!”"),
    (`A sign shall read "No glass."`, `A sign shall read "No glass."`),
  ] {
    tab.type("Wording", typed)
    expect printed(tab, 9) == "Parapet. {stopped} This applies to the Terrace."
    expect tab.value("Wording") == typed
  }
}

test "a duty's (a) and (b) each start a line, on the screen and in print" {
  set_time_limit(3m)
  tab = open_mended()
  tab.click("Write a condition")
  typed = "A log shall record:\n(a) each refusal under condition 1;\n(b) each ejection."
  tab.type("Wording", typed)
  expect tab.value("Wording") == typed and not steps.is_stamped(tab)
  for is_printing in [false, true] {
    tab.set_printing(is_printing)

    // The reference is on the middle line, so the words on each side of it take up two.
    [before, reference, after] = tab.bounding_boxes(css("#clause-10 .condition span"))
      else panic("the wording has three pieces")
    expect [before, after].map(it => (it.height / reference.height).round()) == [2.0, 2.0]
    expect before.y < reference.y and after.x == before.x
  }
}

test "the second sheet is headed with the license number and the venue, in print too" {
  set_time_limit(2m)
  tab = open_tab("/")
  open_part(tab, "Premises")
  tab.type("Venue", "The Ship")
  tab.set_printing(each(false, true))
  expect tab.texts(css(".leaf:nth-child(2) > :first-child b")) == ["TOL/0417", "The Ship"]
}

test "each occasion's hours are printed under their clause, with which prevail, and are reviewed" {
  set_time_limit(3m)
  tab = open_mended()
  add_occasion(tab, "Fair", "31 December", "31 December")
  add_occasion(tab, "Winter", "1 October", "31 March")
  add_occasion(tab, "Regatta", "10 July", "11 July")
  give(tab, "condition 5", "Winter", "06:00-06:00")
  give(tab, "condition 5", "Regatta", "")
  give(tab, "condition 5", "Fair", "22:00-09:00")
  expect tab.texts(css("#clause-5 .occasional > *")) == [
    "Fair, 31 December. Prevails over the usual hours, and those for Winter.",
    "every day 22:00–09:00",
    "Winter, 1 October to 31 March. Prevails over the usual hours.",
    "every day 06:00–06:00",
    "Regatta, 10 July to 11 July. Prevails over the usual hours.",
    "No hours: it doesn’t apply",
  ]

  tab.click("Remove line 1")
  expect printed(tab, 5)
    == "Outdoor curfew. The Terrace shall be closed to the public only on the occasions that follow."
  tab.click("Undo")
  steps.issue(tab)
  tab.type("From, line 1 for Fair", "21:15")
  expect tab.count(css(".dated")) == 0
  tab.click("Review and issue")
  expect tab.texts(css("dialog ins")).join(" ").contains("21")
  expect tab.has_text(css("dialog"), "Regatta, 10 July to 11 July: at no time.")
}
