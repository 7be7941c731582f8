import ./fixtures { tavern, terrace }
import ./license { Area }
import ./problems
import ./prose

fn printed(license: License) -> List<Text> {
  license.conditions.items.map(it => prose.text(license, it))
}

test "a standard condition brings the one that it cites, just once" {
  var license = tavern()
  for code in ["D2", "D2"] { adopt(edit license, code) }
  expect license.conditions.items.map(it => it.title)
    == ["Door staff", "Door register", "Door register"]
  expect printed(license)[2].starts_with("The supervisors required by condition 1 shall")
}

test "each kind of condition is printed with its place and hours" {
  var license = tavern()
  for code in ["N1", "N2", "S1", "S2", "N4"] { adopt(edit license, code) }
  expect printed(license) == [
    "The Terrace shall be closed to the public from 22:00 to 09:00 every day.",
    "The Terrace shall not be used for recorded music from 20:00 to 09:00 every day.",
    "The premises shall hold no more than 60 people from 00:00 to 03:00 on Friday and Saturday nights.",
    "Drinks shall be served in shatterproof cups. This applies to the Terrace.",
    "No bottles shall be emptied into outside bins. This applies from 23:00 to 07:00 every day.",
  ]

  license.areas.update(Area { id: terrace, name: "The Yard" })
  expect printed(license)[0].starts_with("The Yard shall")
}

test "the whole stock can be adopted without a conflict" {
  var license = tavern()
  for standard in all { adopt(edit license, standard.code) }
  expect license.conditions.items.map(it => it.title) == all.map(it => it.title)
  expect problems.find(license).is_empty()
}

test "an outdoor condition can be added once for each outdoor area" {
  var license = tavern()
  license.areas.add(Area { id: 3, name: "Yard", is_outdoors: true })
  while suits(license, "N1") { adopt(edit license, "N1") }
  expect license.conditions.items.map(it => it.area else 0) == [terrace, 3]
}
