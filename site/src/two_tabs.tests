// Two tabs share the one license that the browser holds.
import test_tabs { css, open_tab, wait }
import ./events { Event, check_stamp, open_sound, play, saved_with_music_until }
import ./steps { open_part, store, stored, venue }

with test_tabs

test "Undo can't erase what another tab has done" {
  set_time_limit(2m)
  (first, second) = (open_tab("/"), open_tab("/"))
  first.click("Trim the hours")
  wait(1s)
  open_part(second, "Premises")
  second.type("Venue", "The Ship")
  wait(1s)
  expect venue(first) == "The Ship" and first.is_disabled("Undo")
  expect first.count(css(".flag")) == 0
}

test "a tab that slept through another's change doesn't save over it" {
  set_time_limit(2m)
  tab = open_tab("/")
  tab.click("Trim the hours")
  newer = stored(tab).replace("The Eel & Lantern", "The Ship")
  store(tab, newer, is_heard: false)
  tab.type("Until, line 2", "01:00")
  expect venue(tab) == "The Ship" and tab.has_text(css("body"), "changed in another tab")

  // Now that it has caught up, the same change is taken.
  tab.type("Until, line 2", "01:00")
  tab.reload()
  expect venue(tab) == "The Ship" and steps.printed_hours(tab, "P2")[1] == "Sat 19:00–01:00"
}

test "two tabs that change the license at once both stamp what was saved" {
  set_time_limit(3m)
  first = open_sound()
  second = open_tab("/")
  is_late = each(true, false)
  play(first, :set_hours(is_late))
  play(second, :reword(not is_late))
  wait(1s)
  expect check_stamp(first) and check_stamp(second)
  play(second, :set_hours(false))
  play(first, :reword(false))
  wait(1s)
  expect not check_stamp(first) and not check_stamp(second)
  expect first.texts(css(".certificate")) == second.texts(css(".certificate"))
}

test "no event saves over a license that the tab hasn't shown" {
  set_time_limit(6m)
  events: List<Event> = [
    :set_hours(true), :reword(false), :open_file(true), :delete_terrace, :delete_condition, :move,
    :remedy, :undo, :redo, :issue, :start_blank,
  ]

  tab = open_sound()
  for event in events {
    play(tab, :save_elsewhere(event == :remedy))
    if event is :undo | :redo { play(tab, :reword(false)) }
    if event == :redo { play(tab, :undo) }

    newer = saved_with_music_until(23)
    store(tab, newer, is_heard: false)
    play(tab, event)
    expect stored(tab) == newer
    expect steps.printed_hours(tab, "P1") == ["every day 19:00–23:00"]
    expect tab.is_disabled("Undo") and tab.is_disabled("Redo")
    tab.reload()
  }
}
