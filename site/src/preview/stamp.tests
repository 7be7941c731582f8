// The stamp is on the certificate just while the saved license has a problem.
import random
import test_tabs
import ../events { Event, check_stamp, open_sound, play }

with test_tabs

test "each kind of event brings the stamp or takes it away" {
  set_time_limit(3m)
  story: List<(Event, Bool)> = [
    (:issue, false), (:set_hours(true), true), (:issue, true), (:undo, false), (:redo, true),
    (:reload, true), (:delete_terrace, true), (:remedy, true), (:remedy, false),
    (:delete_condition, true), (:remedy, false), (:move, false), (:reword(true), true),
    (:reword(false), false), (:open_file(true), true), (:set_hours(false), false),
    (:save_elsewhere(true), true), (:open_file(false), false), (:undo, true),
    (:save_elsewhere(false), false), (:delete_terrace, true), (:start_blank, false),
  ]

  tab = open_sound()
  for (event, is_stamped) in story {
    play(tab, event)
    expect (event, check_stamp(tab)) == (event, is_stamped)
  }
}

// These are shuffled and not generated, since opening the page for each of 200 lists takes minutes.
test "the stamp is right after every event, in shuffled orders" {
  set_time_limit(6m)
  var rng = random.new(each(1, 2, 3))
  var events: List<Event> = [
    :delete_terrace, :delete_condition, :move, :remedy, :undo, :redo, :issue, :start_blank, :reload,
  ]

  for it in [true, false] {
    events.extend([:set_hours(it), :reword(it), :open_file(it), :save_elsewhere(it)])
  }

  tab = open_sound()
  for _ in 0..2 {
    rng.shuffle(edit events)
    for event in events {
      play(tab, event)
      check_stamp(tab)
    }
  }
}
