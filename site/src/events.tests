// A small license, and each kind of event that can change it, for the tests of the stamp and of two
// tabs.
import json
import test_tabs { BrowserTab, css }
import ./rules/casefile { Casefile, Issue }
import ./rules/fixtures { bar, daily, impose, permit, tavern, terrace }
import ./rules/license { Condition, License }
import ./rules/names
import ./rules/problems
import ./rules/sample
import ./steps { handle, open_part, store, stored }

// It's sound as long as the music ends by 01:00.
pub fn with_music_until(hour: Int) -> License {
  var draft = License { ..tavern(), particulars: sample.issued().particulars }
  permit(edit draft, :live_music, [bar], daily(19, hour))
  impose(edit draft, :shut, area: terrace, hours: daily(22, 9))
  draft.conditions.add(Condition { id: 2, wording: [:words("See condition "), :condition(1)] })
  draft
}

// It was last issued with music until 02:00, as if by a version of the page that allowed that.
fn casefile_with_music_until(hour: Int) -> Casefile {
  last_issue = Issue { license: with_music_until(2), date: fixtures.date("2026-06-01") }
  Casefile { draft: with_music_until(hour), last_issue }
}

pub fn saved_with_music_until(hour: Int) -> Text { json.encode(casefile_with_music_until(hour)) }

pub fn open_sound() -> BrowserTab { steps.open_stored(casefile_with_music_until(1)) }

// Checks all that shows the verdict against the license in storage, and returns whether it's
// stamped.
pub fn check_stamp(tab: BrowserTab) -> ignorable Bool {
  saved = json.try_decode<Casefile>(stored(tab))
  license = saved?.draft else panic("a license should be saved")
  found = problems.find(license)
  is_draft = not found.is_empty()
  for sheet in 1..=2 {
    expect tab.texts(css(".leaf:nth-child({sheet}) .stamp b")).join("")
      == if is_draft { "Draft" } else { "" }
  }

  expect not is_draft or tab.count(css(".dated")) == 0
  verdict = if is_draft { found.size.with_noun("problem", "problems") } else { "No conflicts" }
  expect tab.texts(css(".verdict")) == [verdict]
  expect Set.of(tab.texts(css(".entry.flagged .label")))
    == Set.of(found.map(it => names.label(license, it.clause)))
  is_draft
}

// Where an event has a Bool, true makes a fault and false mends it.
pub type Event =
  | set_hours(Bool)
  | reword(Bool)
  | open_file(Bool)
  | save_elsewhere(Bool)
  | delete_terrace
  | delete_condition
  | move
  | remedy
  | undo
  | redo
  | issue
  | start_blank
  | reload

fn click_if_offered(tab: BrowserTab, target: Str) -> ignorable Bool {
  is_offered = tab.count(target) == 1 and not tab.is_disabled(target)
  if is_offered { tab.click(target) }
  is_offered
}

pub fn play(tab: BrowserTab, event: Event) {
  match event {
    :set_hours(is_late) => if click_if_offered(tab, "Go to activity P1") {
      tab.type("Until, line 1", if is_late { "01:15" } else { "01:00" })
    }
    :reword(is_wrong) => if click_if_offered(tab, "Go to condition 1") {
      tab.type(css("#wording"), if is_wrong { "[x]" } else { "x" })
    }
    :open_file(is_late) => steps.open_file(tab, saved_with_music_until(if is_late { 2 } else { 0 }))
    :save_elsewhere(is_late) => store(tab, saved_with_music_until(if is_late { 2 } else { 0 }))
    :delete_terrace => {
      open_part(tab, "Areas")
      click_if_offered(tab, "Delete area A2")
    }
    :delete_condition => {
      open_part(tab, "Conditions")
      click_if_offered(tab, "Delete condition 1")
    }
    :move => if click_if_offered(tab, "Go to condition 2") {
      tab.focus(handle(1))
      for key in ["space", "down", "space"] { tab.press(key) }
    }
    :remedy => if tab.texts(css(".entry.flagged .label")).first() is some(label) {
      tab.click(css("#clause-{label} .label"))
      click_if_offered(tab, css("#edit-{label} .remedies button:not(.ghost)"))
    }
    :undo => _ = click_if_offered(tab, "Undo")
    :redo => _ = click_if_offered(tab, "Redo")
    :issue => {
      tab.click("Review and issue")
      if not click_if_offered(tab, "Issue") { tab.click("Close") }
    }
    :start_blank => for target in ["File", "Start a blank license", "Replace"] { tab.click(target) }
    :reload => tab.reload()
  }
}
