import test_tabs { BrowserTab, css, open_tab }
import ../steps { flags, handle, is_stamped, open_mended, open_part, printed }

with test_tabs

// Mends the sample, and types the wording into a new condition 10.
fn draft(wording: Str) -> BrowserTab {
  tab = open_mended()
  tab.click("Write a condition")
  tab.type("Wording", wording)
  tab
}

// Conditions 2, 3 and 4 become 4, 2 and 3.
fn move_door_staff(tab: BrowserTab) {
  tab.focus(handle(2))
  for key in ["space", "down", "down", "space"] { tab.press(key) }
}

test "a list with remarks follows a move" {
  set_time_limit(2m)
  tab = draft("Subject to conditions 2 (Door staff) and 4 (Last entry).")
  expect not is_stamped(tab)
  move_door_staff(tab)
  expect printed(tab, 10) == "Subject to conditions 4 (Door staff) and 3 (Last entry)."
  expect not is_stamped(tab)
}

test "a list with remarks is flagged while one of its conditions is deleted" {
  set_time_limit(2m)
  tab = draft("Subject to conditions 2 (Door staff) and 4 (Last entry).")
  tab.click("Delete condition 4")
  expect tab.texts(css("#edit-9 .flag p"))
    == ["It refers to the condition “Last entry”, which has been deleted."]
  expect is_stamped(tab)
  tab.click("Restore Last entry")
  expect printed(tab, 9) == "Subject to conditions 2 (Door staff) and 10 (Last entry)."
  expect not is_stamped(tab)
}

test "a list with above, and/or and condition number follows a move" {
  set_time_limit(2m)
  tab = draft("See conditions 2 above and/or 4 above, and condition number 3.")
  move_door_staff(tab)
  expect printed(tab, 10) == "See conditions 4 above and/or 3 above, and condition number 2."
  expect not is_stamped(tab)
}

test "a number that isn't linked is flagged until condition is put before it" {
  set_time_limit(2m)
  tab = draft("Condition 2 and 3 apply.")
  expect tab.texts(css("#edit-10 .flag p")) == [
    "The number “3” follows a reference, but isn’t linked. Put “condition” before it, or spell the number out.",
  ]
  expect is_stamped(tab)
  tab.type("Wording", "Condition 2 and condition 3 apply.")
  expect flags(tab).is_empty() and not is_stamped(tab)
  move_door_staff(tab)
  expect printed(tab, 10) == "Condition 4 and condition 2 apply."
}

test "a count after a reference is flagged until it's spelled out" {
  set_time_limit(2m)
  tab = draft("Under condition 2, 3 staff shall patrol.")
  expect flags(tab).size == 1 and tab.texts(css("#clause-10 .broken")) == ["3"]
  tab.type("Wording", "Under condition 2, three staff shall patrol.")
  expect flags(tab).is_empty() and not is_stamped(tab)
}

test "a time, and a number elsewhere in the sentence, are left alone" {
  set_time_limit(2m)
  tab = draft("Under condition 2, 23:00 is the last patrol, and notes are kept for 3 days.")
  expect flags(tab).is_empty()
  move_door_staff(tab)
  expect printed(tab, 10)
    == "Under condition 4, 23:00 is the last patrol, and notes are kept for 3 days."
}

test "a range is flagged after any reference" {
  set_time_limit(2m)
  tab = draft("")
  for typed in ["See conditions 1 and 2 to 4.", "See condition 2 to 4.", "See conditions 2—4."] {
    tab.type("Wording", typed)
    expect flags(tab)
      == ["A range of conditions can’t follow a reordering. List each of them instead."]
    expect is_stamped(tab) and printed(tab, 10) == typed
  }
}

test "a condition that's picked in the middle of a sentence is linked" {
  set_time_limit(2m)
  tab = draft("Condition 2 above and  apply.")
  for _ in 0.." apply.".size { tab.press("left") }
  tab.paste("Wording", "@curf")
  tab.press("enter")
  expect printed(tab, 10) == "Condition 2 above and condition 5 apply."
  expect tab.texts(css(".links")) == ["Linked to: 2. Door staff; 5. Outdoor curfew"]
}

test "an edit keeps two deleted conditions with one title apart" {
  set_time_limit(2m)
  tab = draft("See conditions 4 and 8")
  tab.click("Edit condition 8")
  tab.type("Title", "Last entry")
  for target in ["Delete condition 8", "Delete condition 4", "Edit condition 8"] {
    tab.click(target)
  }

  tab.paste("Wording", ".")
  expect printed(tab, 8) == "See conditions [deleted: Last entry] and [deleted: Last entry]."
  tab.click(css("#edit-8 .flag:last-child button"))
  expect printed(tab, 8) == "See conditions [deleted: Last entry] and 9."
  expect printed(tab, 9).contains("The Cellar shall hold")
}

test "an edit doesn't link a number that matched nothing, though a link now shows that number" {
  set_time_limit(2m)
  tab = draft("See conditions 4 and 11")
  for target in [
    "Write a condition", "Delete condition 4", "Restore Last entry", "Edit condition 9",
  ] {
    tab.click(target)
  }

  tab.paste("Wording", ".")
  expect printed(tab, 9) == "See conditions 11 and 11."
  expect tab.texts(css(".links")) == ["Linked to: 11. Last entry"] and is_stamped(tab)

  // Only the caret says that it's the link that is deleted here, and not the other 11.
  for _ in 0.."11.".size { tab.press("left") }
  for _ in 0.."11 and ".size { tab.press("shift+left") }
  tab.press("backspace")
  expect printed(tab, 9) == "See conditions 11."
  expect tab.texts(css("#clause-9 .broken")) == ["11"] and is_stamped(tab)
}

test "an edit doesn't unlink a restored condition that has no word condition before it" {
  set_time_limit(2m)
  tab = draft("")
  tab.click("Delete condition 4")
  tab.paste("Wording", "See clause [deleted: Last entry]")
  tab.click("Restore Last entry")
  tab.paste("Wording", ".")
  tab.click("Delete condition 3")
  expect printed(tab, 8) == "See clause 9."
}

test "a picked condition is linked, though its number matched nothing earlier in the wording" {
  set_time_limit(2m)
  tab = draft("Not condition 11, but ")
  tab.click("Write a condition")
  tab.paste("Title", "Kegs")
  tab.click("Edit condition 10")
  tab.paste("Wording", "@kegs")
  tab.press("enter")
  expect printed(tab, 10) == "Not condition 11, but condition 11"
  expect tab.texts(css(".links")) == ["Linked to: 11. Kegs"] and is_stamped(tab)
}

test "a move leaves 3am and 4 days a week as they were typed" {
  set_time_limit(2m)
  tab = draft("Lock up by the time in condition 2 or 3am. Keep it in good condition 4 days a week.")
  move_door_staff(tab)
  expect printed(tab, 10)
    == "Lock up by the time in condition 4 or 3am. Keep it in good condition 4 days a week."
  expect not is_stamped(tab)
}

test "conditions nos. 2 and 4, and condition no 3, follow a move" {
  set_time_limit(2m)
  tab = draft("See conditions nos. 2 and 4, but not condition no 3.")
  move_door_staff(tab)
  expect printed(tab, 10) == "See conditions nos. 4 and 3, but not condition no 2."
  expect not is_stamped(tab)
}

test "a digit that matched nothing is linked once it's typed over with itself" {
  set_time_limit(2m)
  tab = open_tab("/")
  open_part(tab, "Conditions")
  for target in ["Delete condition 9", "Edit condition 3"] { tab.click(target) }
  tab.type("Wording", "condition 9")
  for target in ["Write a condition", "Edit condition 3"] { tab.click(target) }
  tab.paste("Wording", ".")
  for key in ["left", "shift+left", "9"] { tab.press(key) }
  expect tab.value("Wording") == "condition 9." and flags(tab).is_empty()
}

test "a picked area is the one that's linked, though another is spelled the same" {
  set_time_limit(2m)
  tab = open_tab("/")
  open_part(tab, "Areas")
  for i, name in ["Bar (A2)", "Bar", "Bar"] { tab.type("Name of area A{i + 1}", name) }
  tab.click("Go to condition 1")
  tab.type("Wording", "In @A2")
  for key in ["down", "enter"] { tab.press(key) }
  open_part(tab, "Areas")
  tab.type("Name of area A2", "Snug")
  expect printed(tab, 1) == "Proof of age. In Snug"
}
