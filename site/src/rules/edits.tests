import ./fixtures { tavern }
import ./license { Area, Condition }

// Conditions 3 and 4 are deleted and have one title, and so are areas 3 and 4.
fn with_look_alikes() -> License {
  var license = tavern()
  for id in 1..=4 { license.conditions.add(Condition { id, title: "Café" }) }
  for id in 3..=4 {
    license.areas.add(Area { id })
    license.areas.delete(id)
    license.conditions.delete(id)
  }

  license
}

const references: List<Piece> = [
  :condition(1), :condition(2), :unmatched("2"), :condition(3), :condition(4), :area(1),
  :unmatched("[Bar]"), :area(3), :area(4),
]

data Sentence { reference: u8, is_bare: Bool }
type Sentences = List<Sentence> where it.size <= 5

fn Sentence.target(self) -> Piece { references[@reference % references.size] }

fn worded(sentences: [Sentence]) -> List<Piece> {
  var pieces = List<Piece>()
  for it in sentences {
    pieces.extend([
      :words(if it.is_bare { "See " } else { "See condition " }),
      it.target(),
      :words(". "),
    ])
  }

  pieces
}

fn targets(pieces: [Piece]) -> List<Piece> { pieces.filter(it => it is not :words(_)) }

test "replacing some sentences leaves every reference in the others as it was" (
  ahead: Sentences,
  replaced: Sentences,
  behind: Sentences,
  is_deletion: Bool,
) {
  license = with_look_alikes()
  added = if is_deletion { "" } else { "See condition 1. " }
  start = wording.write(license, worded(ahead)) + added
  typed = start + wording.write(license, worded(behind))
  edited = apply(license, worded(ahead + replaced + behind), typed, start.size)

  new: List<Piece> = if is_deletion { [] } else { [:condition(1)] }
  expect targets(edited) == ahead.map(it => it.target()) + new + behind.map(it => it.target())
}

test "the caret says which of two look-alikes was deleted" {
  license = with_look_alikes()
  both: List<Piece> = [:words("conditions "), :condition(2), :words(" and "), :unmatched("2")]
  expect targets(apply(license, both, "conditions 2", 11)) == [:unmatched("2")]
  expect targets(apply(license, both, "conditions 2", 12)) == [:condition(2)]
}

// Returns the references in "condition 1" once it's been changed to this.
fn retyped(typed: Str) -> List<Piece> {
  targets(apply(with_look_alikes(), [:words("condition "), :condition(1)], typed, typed.size))
}

test "a reference is read again if its number or the words that cite it are changed" {
  expect retyped("condition 2") == [:condition(2)]
  expect retyped("condition 12") == [:unmatched("12")]
  expect retyped("condition 1:30").is_empty()
  expect retyped("door 1").is_empty()
  expect retyped("condition 2, 1") == [:condition(2), :unlinked("1")]
  expect retyped("condition 2 to 1") == [:condition(2), :range(" to 1")]
}

test "pasting over a whole wording keeps the targets that their spelling tells apart" {
  license = with_look_alikes()
  previous: List<Piece> = [:words("conditions "), :condition(3), :words(" and "), :unmatched("2")]
  typed = "See conditions [deleted: Café] and 2."
  expect targets(apply(license, previous, typed, typed.size)) == targets(previous)
}

test "a picked reference has the target that was picked, and the others keep theirs" (
  ahead: Sentences,
  behind: Sentences,
) {
  // Areas 1 and 2 are both spelled "[Bar (A2)]".
  var license = with_look_alikes()
  license.areas.update(Area { id: 1, name: "Bar (A2)" })
  license.areas.update(Area { id: 2, name: "Bar" })
  license.areas.add(Area { id: 5, name: "Bar" })

  previous = worded(ahead) + [:words("@. ")] + worded(behind)
  (before, after) = wording.write(license, previous).cut('@')
  for target in [Piece.condition(1), :condition(2), :area(1), :area(2)] {
    start = wording.with_reference(license, before, target, after else "")
    expect targets(apply(license, previous, start + (after else ""), start.size, picked: [target]))
      == ahead.map(it => it.target()) + [target] + behind.map(it => it.target())
  }
}

test "a reference that's typed over with itself finds a target if it had none" (
  ahead: Sentences,
  chosen: Sentence,
  behind: Sentences,
) {
  license = with_look_alikes()
  start = worded(ahead) + [:words("See condition "), chosen.target()]
  previous = start + [:words(". ")] + worded(behind)
  (text, caret) = (wording.write(license, previous), wording.write(license, start).size)
  found: Piece = match chosen.target() {
    :unmatched("2") => :condition(2)
    :unmatched(_) => :area(1)
    else => chosen.target()
  }

  expect targets(enter(license, previous, text, caret))
    == ahead.map(it => it.target()) + [found] + behind.map(it => it.target())
}
