// A numbered list whose members keep their identity when it's reordered. Anything that refers to a
// member holds its id, and the number is only worked out when it's shown.
import json { Json }

pub type Id = Int

pub trait Identified { id(self) -> Id uses nothing }

// Deleted members are kept, so that a broken reference can say what it was about and be restored.
pub type Roll<T: Identified + Copy + Equal + Owned> {
  pub readonly items: List<T> = [],
  pub readonly deleted: List<T> = [],
  pub readonly next_id: Id = 1,
}
  // No two members share an id.
  // allow(slow-guard): A license has tens of clauses, and is only read from the officer's own files.
  claim every later in 0..@items.size {
    every earlier in 0..later { @items[earlier].id() != @items[later].id() }
  }
  // Nor does a deleted one share its id, so restoring it brings back what was referred to.
  // allow(slow-guard): As above.
  claim every later in 0..@deleted.size {
    every earlier in 0..later { @deleted[earlier].id() != @deleted[later].id() }
  }
  // allow(slow-guard): As above.
  claim every gone in @deleted {
    every item in @items { item.id() != gone.id() }
  }
  // A new member never gets a used id, so it can't inherit the references to a deleted one.
  claim every item in @items { item.id() < @next_id }
  claim every item in @deleted { item.id() < @next_id }

pub Roll<T: Json> is Json

pub fn Roll.new<T: Identified + Copy + Equal + Owned>() -> Roll<T> { Roll {} }

pub fn Roll.has(self, id: Id) -> Bool { @items.any(item => item.id() == id) }

pub fn Roll.get(self, id: Id) -> read T? { @items.first_where(item => item.id() == id) }

pub fn Roll.get_deleted(self, id: Id) -> read T? { @deleted.first_where(item => item.id() == id) }

// Members are numbered from 1.
pub fn Roll.number(self, id: Id) -> Int? {
  claim (result is none) == not @has(id)
  claim if result is some(number) { 1 <= number <= @items.size and @items[number - 1].id() == id }

  (try @items.find_where(item => item.id() == id)) + 1
}

pub fn Roll.add(edit self, take item: T) {
  require item.id() == @next_id
  claim @items == old @items + [item] and @deleted == old @deleted

  @items.push(item)
  @next_id += 1
}

// Uses up an id, so that no member will ever have it.
pub fn Roll.reserve(edit self) -> Id {
  claim result == old @next_id and @next_id == result + 1
  claim identical(@items, old @items) and identical(@deleted, old @deleted)

  @next_id += 1
  @next_id - 1
}

// Replaces the member that has this one's id, if it's still there.
pub fn Roll.update(edit self, take item: T) {
  claim @items.size == old @items.size and @deleted == old @deleted and @next_id == old @next_id
  claim every index, was in old @items {
    @items[index] == if was.id() == item.id() { item } else { was }
  }

  place = @items.find_where(other => other.id() == item.id()) else return
  @items[place] = item
}

// Revises every member, and the deleted ones too, since they can be restored. Each has to keep its
// id.
pub fn Roll.revised(self, revise: fn(T) -> T) -> Roll<T> {
  var roll = copy self
  for item in @items { roll.update(revise(item)) }
  for item in @deleted { roll.update_deleted(revise(item)) }
  roll
}

fn Roll.update_deleted(edit self, take item: T) {
  place = @deleted.find_where(other => other.id() == item.id()) else return
  @deleted[place] = item
}

pub fn Roll.delete(edit self, id: Id) {
  claim not @has(id) and @next_id == old @next_id
  claim every item in old @items { item.id() != id or @deleted.has(item) }
  claim @items == (old @items).filter(item => item.id() != id)
  claim every item in old @deleted { @deleted.has(item) }

  place = @items.find_where(item => item.id() == id) else return
  @deleted.push(@items.remove(place))
}

// Puts a deleted member back, at the end.
pub fn Roll.restore(edit self, id: Id) {
  claim if not (old self).has(id) and (old self).get_deleted(id) is some(item) {
    @items == old @items + [item]
  } else {
    identical(self, old self)
  }

  place = @deleted.find_where(item => item.id() == id) else return
  if not @has(id) { @items.push(@deleted.remove(place)) }
}

// Moves a member so that `place` others come before it, or to the end if there aren't that many.
pub fn Roll.move(edit self, id: Id, place: Size) {
  claim is_permutation(@items, old @items)
  claim if (old self).has(id) { @items[min(place, @items.size - 1)].id() == id }
  claim @items.filter(item => item.id() != id) == (old @items).filter(item => item.id() != id)
  claim @deleted == old @deleted

  from = @items.find_where(item => item.id() == id) else return
  moved = @items.remove(from)
  prove @items == (old @items).filter(item => item.id() != id)
  prove @items == @items.filter(item => item.id() != id)
  @items.insert(min(place, @items.size), moved)
}

// However a roll is reordered, the number that a reference shows leads to the same member as
// before.
pub proof fn references_follow_their_targets<T: Identified + Copy + Equal + Owned>(
  before: Roll<T>,
  after: Roll<T>,
  id: Id,
) {
  require is_permutation(after.items, before.items)
  claim (after.number(id) is none) == (before.number(id) is none)
  claim if before.number(id) is some(was) and after.number(id) is some(now) {
    after.items[now - 1] == before.items[was - 1]
  }
}
