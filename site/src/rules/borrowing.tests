import json
import random
import ./casefile { Casefile }
import ./edits
import ./fixtures { daily, give, impose, occasion, tavern }
import ./license { Area }
import ./problems
import ./prose
import ./sample
import ./stock
import ./wording

const door_staff = 2
const door_register = 3
const curfew = 5
const furniture = 6
const cellar_stairs = 8
const parapet = 9

fn borrowed(take license: License, source: License, ticked: [Id]) -> License {
  var changed = license
  borrow(edit changed, source, ticked)
  changed
}

fn last_text(license: License) -> Text {
  prose.text(license, license.conditions.items.last() else panic("one was borrowed"))
}

fn faults_of_last(license: License) -> List<problems.Fault> {
  last = license.conditions.items.last() else panic("one was borrowed")
  problems.find(license).filter(it => it.clause == :condition(last.id)).map(it => it.fault)
}

fn with_areas(area_names: [Text]) -> License {
  var license = License {}
  for name in area_names { license.areas.add(Area { id: license.areas.next_id, name }) }
  license
}

test "a reference follows a condition that's borrowed with it, wherever that stood" {
  var source = sample.patched()
  source.conditions.move(curfew, 8)
  license = borrowed(tavern(), source, [curfew, furniture])
  expect license.conditions.items.map(it => prose.text(license, it)) == [
    "When the Terrace closes under condition 2, its tables shall be stacked and chained.",
    "The Terrace shall be closed to the public from 22:00 to 09:00 every day.",
  ]
  expect problems.find(license).is_empty()
}

test "one to a condition that stays behind isn't given to its twin, or to a later condition" {
  var license = borrowed(sample.issued(), sample.issued(), [door_register])
  expect last_text(license).contains("by condition [missing: Door staff] shall")
  borrow(edit license, sample.issued(), [door_staff])
  stock.adopt(edit license, "D4")
  expect prose.text(license, license.conditions.items[9]).contains("[missing: Door staff]")
  expect problems.find(license).size == 1
}

test "an area goes to the first of its name, whatever its capitals and outer spaces" {
  var source = with_areas(["Bar", "CAFÉ "])
  impose(edit source, :shut, area: 2, hours: daily(22, 9))
  var license = with_areas(["café", "Cafe", "Ca fé", "\u{a0}café", "CAFÉ "])
  license.areas.delete(1)
  expect borrowed(license, source, [1]).conditions.items[0].area == 4
}

test "an area that was deleted on either side is missing" {
  var license = with_areas(["Roof Garden", "Cellar"])
  license.areas.delete(2)
  expect last_text(borrowed(license, sample.patched(), [parapet]))
    .ends_with("to the [missing area: Roof Garden].")
  expect last_text(borrowed(license, sample.patched(), [cellar_stairs]))
    .starts_with("The [missing area: Cellar] shall")
}

test "a missing area is flagged once, and keeps its own name through a second borrowing" {
  var source = with_areas(["Snug", "Snug"])
  source.conditions.add(Condition { id: 1, area: 2, wording: [:words("Sweep the "), :area(2)] })
  once = borrowed(tavern(), source, [1])
  twice = borrowed(with_areas(["Snug"]), once, [1])
  for license in [once, twice] {
    expect last_text(license)
      == "Sweep the [missing area: Snug]. This applies to the [missing area: Snug]."
    expect faults_of_last(license).size == 1
  }
}

test "a condition that had hours only for an occasion covers no time" {
  var source = tavern()
  impose(edit source, :duty, hours: [])
  give(edit source, :condition(1), occasion((1, 5), (1, 5)), daily(12, 13))
  expect faults_of_last(borrowed(tavern(), source, [1])) == [:no_time]
}

test "what was flagged there stays flagged, though its number or name exists here" {
  var source = License {}
  typed =
    each("See condition 4.", "See [Cellar].", "See condition 1, 3 staff.", "Conditions 1 to 3.")
  source.conditions.add(Condition { id: 1 })
  source.conditions.update(Condition { id: 1, wording: wording.parse(source, typed) })
  saved = json.encode(Casefile { draft: borrowed(sample.issued(), source, [1]) })
  license = (Casefile.open(saved) else panic("it was just saved")).draft
  expect last_text(license) == typed.replace(" 1", " 10")
  expect faults_of_last(license) == faults_of_last(source) and faults_of_last(source).size == 1
}

test "a missing reference outlasts an edit beside it, and can be typed over" {
  license = borrowed(sample.issued(), sample.issued(), [door_register])
  pieces = license.conditions.items[9].wording
  text = wording.write(license, pieces)
  expect edits.enter(license, pieces, "Note. {text}", 6)[1] == pieces[1]
  expect edits.enter(license, pieces, text.replace("[missing: Door staff]", "2"), 39)[1]
    == :condition(door_staff)
}

// Its conditions cite each other and its areas, and some of each are then deleted or moved.
fn tangled(edit rng: random.Rng, venue: Str) -> License {
  spellings = ["Bar", " bar", "Yard", "YARD ", "Snug", ""]
  var license = with_areas(List.filled_by(3, _ => "{spellings[rng.below(6)]}"))
  for id in 1..=5 {
    license.conditions.add(Condition {
      id,
      title: "{venue} {id}",
      area: if rng.below(3) == 0 { none } else { 1 + rng.below(3) },
      wording: [
        :words("See conditions "), :condition(1 + rng.below(5)), :words(" and "),
        :condition(1 + rng.below(5)), :words(" for the "), :area(1 + rng.below(3)),
      ],
    })
  }

  license.areas.delete(rng.below(6))
  license.conditions.delete(rng.below(8))
  license.conditions.move(1 + rng.below(5), rng.below(5))
  license
}

// What a reference should be printed as, going by the ticket's words and the margin's numbers.
fn model(own: License, source: License, chosen: [Condition], piece: Piece) -> Text {
  match piece {
    :condition(id) => {
      place = chosen.find_where(it => it.id == id) else return "[missing: Theirs {id}]"
      "{own.conditions.items.size + place + 1}"
    }
    :area(id) => {
      for theirs in source.areas.items + source.areas.deleted {
        if theirs.id != id { continue }
        name = theirs.name.trim()
        for mine in own.areas.items {
          if source.areas.has(id) and mine.name.trim().lower_ascii() == name.lower_ascii() {
            return names.area(own, mine.id)
          }
        }

        return "[missing area: {if name.is_empty() { "Unnamed area" } else { name }}]"
      }

      panic("every area is there or deleted")
    }
    else => prose.print(source, piece)
  }
}

test "borrowed references print as a model says, the rest as before, and all outlast saving" (
  seed: u32,
  is_ticked: [Bool; 5],
) {
  var rng = random.new(seed)
  var own = tangled(edit rng, "Mine")
  borrow(edit own, tangled(edit rng, "Earlier"), [1, 2])
  source = tangled(edit rng, "Theirs")
  ticked = [5, 4, 3, 2, 1].filter(id => is_ticked[id - 1])
  chosen = source.conditions.items.filter(it => is_ticked[it.id - 1])
  license = borrowed(own, source, ticked)

  expected = own.conditions.items.map(
    it => (it.title, it.mentions().map(piece => prose.print(own, piece)))
  ) + chosen.map(it => (it.title, it.mentions().map(piece => model(own, source, chosen, piece))))
  expect license.conditions.items.map(
    it => (it.title, it.mentions().map(piece => prose.print(license, piece)))
  ) == expected
  expect Casefile.open(json.encode(Casefile { draft: license }))?.draft == license
}
