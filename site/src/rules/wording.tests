import ./fixtures { bar, tavern, terrace }
import ./license { Area, Condition }

fn with_conditions() -> License {
  var license = tavern()
  for title in ["Doors", "Glass", "Noise"] {
    license.conditions.add(Condition { id: license.conditions.next_id, title })
  }

  license
}

// Returns the text as it reads once the first condition has been moved to the end.
fn reordered(text: Str) -> Text {
  var license = with_conditions()
  pieces = parse(license, text)
  license.conditions.move(1, 2)
  write(license, pieces)
}

test "typed numbers follow their conditions, and other numbers stay as they are" {
  expect reordered("Condition 1: see (condition 3).") == "Condition 3: see (condition 2)."
  expect reordered("conditions 1, 2 and 3") == "conditions 3, 1 and 2"
  expect reordered("Condition No. 1 and 2.") == "Condition No. 3 and 1."
  expect reordered("condition 1 or 2") == "condition 3 or 1"
  expect reordered("condition 1 and 2 supervisors") == "condition 3 and 2 supervisors"
  expect reordered("under conditions 1 and 2, 3 staff") == "under conditions 3 and 1, 3 staff"
  expect reordered("in good condition 1:30, precondition 1, 1 door")
    == "in good condition 1:30, precondition 1, 1 door"
}

test "a range, or a reference to nothing, is kept apart from plain words" {
  license = with_conditions()
  expect parse(license, "conditions 1 to 3")
    == [:words("conditions "), :condition(1), :range(" to 3")]
  expect parse(license, "condition 9[Roof]")
    == [:words("condition "), :unmatched("9"), :unmatched("[Roof]")]
}

test "a reference to a deleted condition survives an edit, and so do those after it" {
  var license = with_conditions()
  pieces = parse(license, "conditions 1 and 3")
  license.conditions.delete(1)
  expect write(license, pieces) == "conditions [deleted: Doors] and 2"
  expect parse(license, "{write(license, pieces)}.", previous: pieces) == pieces + [:words(".")]
}

test "a number that matched nothing isn't captured by a later condition" {
  var license = with_conditions()
  pieces = parse(license, "condition 4")
  license.conditions.add(Condition { id: 4 })
  expect parse(license, "See condition 4", previous: pieces).has(:unmatched("4"))
}

test "areas are found whatever they're called" (first: Text, second: Text, is_same: Bool) {
  var license = tavern()
  license.areas.update(Area { id: bar, name: first })
  license.areas.update(Area { id: terrace, name: if is_same { first } else { second } })
  pieces: List<Piece> = [:area(terrace), :words(" and "), :area(bar)]
  expect parse(license, write(license, pieces)) == pieces
}

const scraps = [
  "condition ", "conditions ", "1", "3", "0", " and ", ",", " to ", "[", "]", "Bar", "é", ":",
]

test "reading never changes what was typed" (picks: List<u8>, other: Text) {
  license = with_conditions()
  text = picks.map(pick => "{scraps[pick % scraps.size]}").join("") + other
  expect write(license, parse(license, text)) == text
}
