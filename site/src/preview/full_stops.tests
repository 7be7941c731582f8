// A full stop is printed where a sentence would run on, and is never doubled.
import json
import test_tabs { css, open_tab }
import ../rules/casefile { Casefile, Issue }
import ../rules/fixtures { bar, daily, occasion }
import ../rules/license { Area, Condition, Effect, License, Particulars }
import ../steps { open_mended, open_part, printed }

with test_tabs

test "a duty gets a full stop before its place, and the field keeps what was typed" {
  set_time_limit(2m)
  tab = open_mended()
  tab.click("Write a condition")
  tab.type("Where", "Terrace")
  for typed in ["No glass shall be taken outside", "No glass shall be taken outside."] {
    tab.type("Wording", typed)
    expect printed(tab, 10) == "No glass shall be taken outside. This applies to the Terrace."
    expect tab.value("Wording") == typed
  }
}

test "a title or a name that has ended its sentence gets no second stop" {
  set_time_limit(2m)
  tab = open_mended()
  tab.type("Title", "Glasses, bottles etc.")
  open_part(tab, "Areas")
  tab.type("Name of area A3", "Terrace on Quay St.")
  expect printed(tab, 9)
    == "Glasses, bottles etc. No drinks shall be left on the parapet. This applies to the Terrace on Quay St."
  tab.click("Go to condition 9")
  tab.type("Title", "Glasses?")
  expect printed(tab, 9).starts_with("Glasses? No drinks") and tab.value("Title") == "Glasses?"
}

test "a duty that ends in a percent sign or a quotation gets a stop, unless it has one inside" {
  set_time_limit(2m)
  tab = open_mended()
  for (typed, stopped) in [
    ("No beer shall be above 6%", "No beer shall be above 6%."),
    ("A sign shall read “Quiet please”", "A sign shall read “Quiet please”."),
    ("A sign shall read “Quiet please!”", "A sign shall read “Quiet please!”"),
    (`A sign shall read "No glass."`, `A sign shall read "No glass."`),
  ] {
    tab.type("Wording", typed)
    expect printed(tab, 9) == "Parapet. {stopped} This applies to the Terrace."
    expect tab.value("Wording") == typed
  }
}

// Every title, name, particular and duty ends the same way, and is printed wherever one can be.
fn all_ending_in(ending: Str) -> License {
  var license = fixtures.tavern()
  license.particulars = Particulars {
    venue: ending,
    address: ending,
    holder: ending,
    supervisor: ending,
    number: ending,
  }

  license.areas.update(Area { id: bar, name: ending })
  fixtures.permit(edit license, :films, [bar], daily(19, 22))
  fixtures.give(edit license, :opening, occasion((1, 6), (31, 8), name: "A {ending}"), daily(11, 1))
  fixtures.give(
    edit license,
    :opening,
    occasion((1, 7), (1, 7), name: ending, id: 2),
    daily(12, 21),
  )
  for effect in [Effect.duty, :limit(5)] {
    id = license.conditions.next_id
    license.conditions.add(Condition {
      id,
      title: ending,
      effect,
      area: bar,
      wording: [:words(ending)],
    })
  }

  license
}

test "nowhere on the page does a stop follow text that has ended its own sentence" {
  set_time_limit(4m)
  tab = open_tab("/")
  open_part(tab, "Conditions")
  for ending in ["zz.", "zz?", "zz! ", "“zz.”", `"zz?"`, "“‘zz!’”", "'zz.'", "zz"] {
    last_issue = Issue { license: License {}, date: fixtures.date("2026-06-01") }
    steps.store(tab, json.encode(Casefile { draft: all_ending_in(ending), last_issue }))
    tab.click("Review and issue")
    stops = [".certificate", ".editor", "dialog"].map(part => {
      tab.texts(css("{part}"))[0].replace(" .", ".").split_text("{ending.trim()}.").list().size - 1
    })

    expect (ending, stops) == (ending, if ending == "zz" { [5, 2, 9] } else { [0, 0, 0] })
    tab.click("Close")
  }
}
