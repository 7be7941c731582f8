import ./fixtures { bar, daily, give, occasion, permit, tavern, terrace }
import ./license { Area, Condition }
import ./occasions { Occasion }

fn worded(title: Str, wording: Str) -> License {
  var license = tavern()
  license.conditions.add(Condition { id: 1, title, wording: [:words(wording)] })
  license
}

test "spaces and stops that don't show are no change, but a line break or a bracket is" {
  issued = worded("Log (a)", "Keep a log:\n(a) daily.")
  for (title, wording, is_same) in [
    (" Log  (a). ", "Keep a log:\n(a) daily.", true),
    ("Log (a)", " Keep  a\tlog: \n (a) daily. \n", true),
    ("Log (a)", "Keep a log: (a) daily.", false),
    ("Log (a)", "Keep a log:\n\n(a) daily.", false),
    ("Log (a)", "\nKeep a log:\n(a) daily.", false),
    ("Log (a)", "Keep a log:\n(a) daily", false),
    ("Log [a]", "Keep a log:\n(a) daily.", false),
    ("", "Log (a). Keep a log:\n(a) daily.", false),
  ] {
    expect (title, wording, are_same(issued, worded(title, wording))) == (title, wording, is_same)
  }
}

test "an area, an activity and an occasion may each be deleted and written again" {
  var issued = tavern()
  permit(edit issued, :films, [bar, terrace], daily(19, 22))
  give(edit issued, :permission(1), occasion((1, 5), (1, 5), name: "Fair"), [])
  issued.occasions.add(occasion((1, 6), (1, 6), name: "Spare", id: 2))

  var draft = copy issued
  draft.areas.delete(terrace)
  draft.areas.add(Area { ..issued.areas.items[1], id: 3 })
  draft.permissions.delete(1)
  permit(edit draft, :films, [bar, 3], daily(19, 22))
  draft.occasions.delete(1)
  give(edit draft, :permission(2), Occasion { ..issued.occasions.items[0], id: 3 }, [])
  expect are_same(issued, draft)

  // An occasion is a term, even if no clause has hours for it.
  draft.occasions.update(
    each(occasion((1, 6), (2, 6), name: "Spare", id: 2), occasion((1, 6), (1, 6), id: 2))
  )
  expect not are_same(issued, draft)
}
