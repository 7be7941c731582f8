import ./license { Area }

type Few = Int where 0 <= it <= 5
type Step = add | rename(Few, Text) | delete(Few) | restore(Few) | move(Few, Few)

test "a roll agrees with a plain list" (steps: List<Step>) {
  var roll = Roll<Area>(), order = List<Id>(), names = Map<Id, Text>()
  for step in steps {
    match step {
      :add => {
        expect not names.has(roll.next_id)
        order.push(roll.next_id)
        names[roll.next_id] = ""
        roll.add(Area { id: roll.next_id })
      }
      :rename(id, name) => {
        roll.update(Area { id, name })
        if order.has(id) { names[id] = name }
      }
      :delete(id) => {
        roll.delete(id)
        order.retain(other => other != id)
      }
      :restore(id) => {
        roll.restore(id)
        if names.has(id) and not order.has(id) { order.push(id) }
      }
      :move(id, place) => {
        roll.move(id, place)
        if order.has(id) {
          order.retain(other => other != id)
          order.insert(min(place, order.size), id)
        }
      }
    }

    expect roll.items == order.map(id => Area { id, name: names.get(id) else "missing" })
    for id in 0..=5 {
      expect roll.number(id) == order.find(id).map(place => place + 1)
    }
  }
}

test "a saved roll whose ids clash isn't read" {
  expect json.try_decode<Roll<Area>>(`{"items":[{"id":1},{"id":2}],"next_id":3}`) is not none
  expect json.try_decode<Roll<Area>>(`{"items":[{"id":1},{"id":1}],"next_id":3}`) is none
  expect json.try_decode<Roll<Area>>(`{"items":[{"id":1},{"id":2}],"next_id":2}`) is none
}

test "nor is one in which a deleted member has another's id" {
  saved = `{"items":[{"id":1}],"deleted":[{"id":2},{"id":#}],"next_id":4}`
  id = each(1, 2, 3)
  expect (json.try_decode<Roll<Area>>(saved.replace("#", "{id}")) is none) == (id < 3)
}
