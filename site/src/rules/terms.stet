// A license's terms are what its certificate says, and its occasions. How they came to be written,
// with which ids, spare lines, spaces or deleted clauses, is no part of them.
import ./license { Clause, Condition, License, Particulars }
import ./names
import ./phrases
import ./prose

pub fn are_same(one: License, other: License) -> Bool {
  particulars(one) == particulars(other)
    and occasions(one) == occasions(other)
    and entries(one) == entries(other)
}

fn particulars(license: License) -> Particulars {
  given = license.particulars
  Particulars {
    ..given,
    venue: as_shown(given.venue),
    address: as_shown(given.address),
    holder: as_shown(given.holder),
    supervisor: as_shown(given.supervisor),
    number: as_shown(given.number),
  }
}

fn occasions(license: License) -> List<(Text, Text)> {
  license.occasions.items.map(it => (as_shown(it.name), phrases.dates(it.first, it.last))).sorted()
}

// The parts of each ruled row.
fn entries(license: License) -> List<List<Text>> {
  opening = entry(license, :opening, [prose.usually(license.opening_schedule())])
  areas = license.areas.items.map(it => {
    entry(license, :area(it.id), [names.area(license, it.id), "{it.is_outdoors}", "{it.capacity}"])
  })

  permissions = license.permissions.items.map(it => {
    places = it.areas.map(id => prose.print(license, :area(id))).join(", ")
    entry(license, :permission(it.id), [
      "{it.activity.label}",
      places,
      prose.usually(it.schedule()),
    ])
  })

  conditions = license.conditions.items.map(it => {
    wording = prose.pieces(license, it).map(piece => prose.print(license, piece)).join("")
    entry(license, :condition(it.id), [prose.heading(it) else "", wording])
  })

  [opening] + areas + permissions + conditions
}

fn entry(license: License, clause: Clause, parts: List<Text>) -> List<Text> {
  precedences = license.occasions_of(clause).map(it => prose.precedence(license, clause, it))
  ([names.label(license, clause), prose.on_occasions(license, clause)] + parts + precedences).map(
    it => as_shown(it)
  )
}

// The certificate keeps line breaks, but shows a run of spaces as one, and none at a line's ends.
fn as_shown(text: Str) -> Text {
  text.trim_end().lines().map(line => line.words().list().join(" ")).join("\n")
}
