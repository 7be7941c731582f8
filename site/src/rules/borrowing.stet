// Copies conditions from another venue's license. An id means nothing outside its own license, so
// each reference is given a new target, or else is left broken under its old target's name.
import unicode
import ./license { Condition, LeftBehind, License, Piece }
import ./names
import ./roll { Id }

pub fn borrow(edit license: License, source: License, ticked: [Id]) {
  chosen = source.conditions.items.filter(it => ticked.has(it.id))
  mentions = chosen.flat_map(it => it.mentions())
  areas = carry_areas(edit license, source, mentions)
  conditions = carry_conditions(edit license, source, mentions, chosen)
  for original in chosen {
    license.conditions.add(Condition {
      ..original,
      id: license.conditions.next_id,
      area: original.area.map(id => areas[id]),
      occasional: [],
      wording: original.wording.map(piece => match piece {
        :area(id) => Piece.area(areas[id])
        :condition(id) => Piece.condition(conditions[id])
        else => piece
      }),
    })
  }
}

// Returns the id that each area that's mentioned has in this license.
fn carry_areas(edit license: License, source: License, mentions: [Piece]) -> Map<Id, Id> {
  var carried = Map<Id, Id>()
  for piece in mentions {
    :area(id) = piece else continue
    if carried.has(id) { continue }
    if namesake(license, source, id) is some(own) {
      carried[id] = own
    } else {
      unused = license.areas.reserve()
      name = names.unlabeled_area(source, id)
      license.left_behind.push(LeftBehind { reference: :area(unused), name })
      carried[id] = unused
    }
  }

  carried
}

fn namesake(license: License, source: License, id: Id) -> Id? {
  name = unicode.name_key((try source.areas.get(id)).name)
  license.areas.items.first_where(it => unicode.name_key(it.name) == name)?.id
}

// Returns the id that each condition that's mentioned will have, if the chosen are added next.
fn carry_conditions(
  edit license: License,
  source: License,
  mentions: [Piece],
  chosen: [Condition],
) -> Map<Id, Id> {
  var carried = Map<Id, Id>()
  for piece in mentions {
    :condition(id) = piece else continue
    if carried.has(id) or chosen.any(it => it.id == id) { continue }
    unused = license.conditions.reserve()
    name = names.title(source, :condition(id))
    license.left_behind.push(LeftBehind { reference: :condition(unused), name })
    carried[id] = unused
  }

  for index, it in chosen { carried[it.id] = license.conditions.next_id + index }
  carried
}
