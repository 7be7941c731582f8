// Copies conditions from another venue's license. An id means nothing outside its own license, so
// each reference is given a new target, or else is left broken under its old target's name.
import unicode
import ./license { Area, Condition, LeftBehind, License, Piece }
import ./names
import ./roll { Id, Identified, Roll }

pub fn borrow(edit license: License, source: License, ticked: [Id]) {
  spec own = old license
  spec originals = source.conditions.items.filter(it => ticked.has(it.id))
  spec size = own.conditions.items.size

  // Nothing that was there is changed, and no area or occasion is added.
  claim license == License {
    ..own,
    areas: license.areas,
    conditions: license.conditions,
    left_behind: license.left_behind,
  }

  claim license.areas.items == own.areas.items and license.areas.deleted == own.areas.deleted
  claim license.conditions.deleted == own.conditions.deleted
  claim license.conditions.items.size == size + originals.size
  claim license.conditions.items[..size] == own.conditions.items
  claim own.left_behind.size <= license.left_behind.size
    and license.left_behind[..own.left_behind.size] == own.left_behind

  // The ticked conditions follow, in their own order.
  claim every index, was in originals {
    now = license.conditions.items[size + index]
    has_same_terms(was, now)
      and (if was.area is some(theirs) {
        now.area is some(ours) and is_area_for(license.areas, source, theirs, ours)
      } else {
        now.area is none
      })
  }

  claim every index, was in originals {
    now = license.conditions.items[size + index]
    now.wording.size == was.wording.size and every at, piece in was.wording {
      match piece {
        :area(theirs) =>
          now.wording[at] is :area(ours) and is_area_for(license.areas, source, theirs, ours)
        :condition(theirs) =>
          now.wording[at] is :condition(ours) and is_condition_for(license, originals, theirs, ours)
        else => now.wording[at] == piece
      }
    }
  }

  // Another venue's wording never comes to cite a condition that was here already.
  claim every added in license.conditions.items[size..] {
    every mine in own.conditions.items + own.conditions.deleted {
      not added.wording.has(:condition(mine.id))
    }
  }

  chosen = source.conditions.items.filter(it => ticked.has(it.id))
  mentions = chosen.flat_map(it => it.mentions())
  areas = carry_areas(edit license, source, mentions)
  conditions = carry_conditions(edit license, source, mentions, chosen)
  spec before = license.conditions
  for done, original in chosen {
    invariant license.conditions.next_id == before.next_id + done
    invariant license.conditions.items.size == size + done
    invariant every index in 0..done {
      now = license.conditions.items[size + index]
      now.id == before.next_id + index and is_copy(chosen[index], now, areas, conditions)
    }

    license.conditions.add(copy_of(original, license.conditions.next_id, areas, conditions))
  }

  prove every theirs, ours in conditions { is_condition_for(license, originals, theirs, ours) }
}

fn copy_of(original: Condition, id: Id, areas: Map<Id, Id>, conditions: Map<Id, Id>) -> Condition {
  claim result.id == id and is_copy(original, result, areas, conditions)

  Condition {
    ..original,
    id,
    area: original.area.map(it => areas[it]),
    occasional: [],
    wording: original.wording.map(piece => match piece {
      :area(it) => Piece.area(areas[it])
      :condition(it) => Piece.condition(conditions[it])
      else => piece
    }),
  }
}

spec fn is_copy(
  was: Condition,
  now: Condition,
  areas: Map<Id, Id>,
  conditions: Map<Id, Id>,
) -> Bool {
  has_same_terms(was, now)
    and (if was.area is some(id) {
      areas.has(id) and now.area == areas[id]
    } else {
      now.area is none
    })
    and now.wording.size == was.wording.size
    and every at, piece in was.wording {
      match piece {
        :area(id) => areas.has(id) and now.wording[at] == :area(areas[id])
        :condition(id) => conditions.has(id) and now.wording[at] == :condition(conditions[id])
        else => now.wording[at] == piece
      }
    }
}

spec fn has_same_terms(was: Condition, now: Condition) -> Bool {
  now.title == was.title
    and now.effect == was.effect
    and now.hours == was.hours
    and now.stock_code == was.stock_code
    and now.occasional.is_empty()
}

// `ours` is the first area that has the name of `theirs`, or no area at all if there's none.
spec fn is_area_for(own: Roll<Area>, source: License, theirs: Id, ours: Id) -> Bool {
  opaque
  areas = own.items
  if areas.any(it => has_name_of(it, source, theirs)) {
    any place, area in areas {
      area.id == ours
        and has_name_of(area, source, theirs)
        and every earlier in 0..place { not has_name_of(areas[earlier], source, theirs) }
    }
  } else {
    is_vacant(own, ours)
  }
}

spec fn has_name_of(area: Area, source: License, theirs: Id) -> Bool {
  any it in source.areas.items {
    it.id == theirs and unicode.name_key(it.name) == unicode.name_key(area.name)
  }
}

// `ours` is the copy of `theirs`, or no condition at all if that wasn't borrowed.
spec fn is_condition_for(license: License, originals: [Condition], theirs: Id, ours: Id) -> Bool {
  opaque

  require originals.size <= license.conditions.items.size

  first = license.conditions.items.size - originals.size
  if originals.any(it => it.id == theirs) {
    any index, it in originals {
      it.id == theirs and license.conditions.items[first + index].id == ours
    }
  } else {
    is_vacant(license.conditions, ours)
  }
}

// No member has this id, and none that's restored or added later will.
spec fn is_vacant<T: Identified + Copy + Equal + Owned>(roll: Roll<T>, id: Id) -> Bool {
  id < roll.next_id
    and (every it in roll.items { it.id() != id })
    and every it in roll.deleted { it.id() != id }
}

// Returns the id that each area that's mentioned has in this license.
fn carry_areas(edit license: License, source: License, mentions: [Piece]) -> Map<Id, Id> {
  claim every theirs, ours in result { is_area_for(license.areas, source, theirs, ours) }

  var carried = Map<Id, Id>()
  for piece in mentions {
    :area(id) = piece else continue
    if carried.has(id) { continue }
    if namesake(license, source, id) is some(own) {
      carried[id] = own
    } else {
      unused = license.areas.reserve()
      name = names.unlabeled_area(source, id)
      license.left_behind.push(LeftBehind { reference: :area(unused), name })
      carried[id] = unused
    }
  }

  carried
}

fn namesake(license: License, source: License, id: Id) -> Id? {
  claim (result is none) == not license.areas.items.any(it => has_name_of(it, source, id))
  claim if result is some(ours) { is_area_for(license.areas, source, id, ours) }

  name = unicode.name_key((try source.areas.get(id)).name)
  license.areas.items.first_where(it => unicode.name_key(it.name) == name)?.id
}

// Returns the id that each condition that's mentioned will have, if the chosen are added next.
fn carry_conditions(
  edit license: License,
  source: License,
  mentions: [Piece],
  chosen: [Condition],
) -> Map<Id, Id> {
  claim every theirs, ours in result {
    if chosen.any(it => it.id == theirs) {
      any index, it in chosen {
        it.id == theirs and ours == license.conditions.next_id + index
      }
    } else {
      old license.conditions.next_id <= ours < license.conditions.next_id
    }
  }

  var carried = Map<Id, Id>()
  for piece in mentions {
    :condition(id) = piece else continue
    if carried.has(id) or chosen.any(it => it.id == id) { continue }
    unused = license.conditions.reserve()
    name = names.title(source, :condition(id))
    license.left_behind.push(LeftBehind { reference: :condition(unused), name })
    carried[id] = unused
  }

  for index, it in chosen { carried[it.id] = license.conditions.next_id + index }
  carried
}
