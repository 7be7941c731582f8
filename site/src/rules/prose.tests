import ./fixtures { daily, impose, tavern, terrace }
import ./license { Area }

// What a wording is built from, and whether one that ends with it needs a full stop.
table Part     | typed: Str        | printed: Str      | needs_stop: Bool {
  word         | "No glass"        | "No glass"        | true
  accented     | "the café"        | "the café"        | true
  combining    | "the cafe\u{301}" | "the cafe\u{301}" | true
  digit        | "under 25"        | "under 25"        | true
  round        | "(a)"             | "(a)"             | true
  square       | "[sic]"           | "[sic]"           | true
  curly        | "\{b}"            | "\{b}"            | true
  condition    | "see condition 1" | "see condition 1" | true
  area         | "[Terrace]"       | "Terrace"         | true
  stopped_area | "[Quay St.]"      | "Quay St."        | false
  stopped      | "outside."        | "outside."        | false
  exclaimed    | "never!"          | "never!"          | false
  listing      | "these:"          | "these:"          | false
  quoted       | "“Quiet.”"        | "“Quiet.”"        | false
  percent      | "50%"             | "50%"             | true
  symbol       | "A+"              | "A+"              | false
  asked        | `"Why?"`          | `"Why?"`          | false
  nested       | "“Say ‘No!’”"     | "“Say ‘No!’”"     | false
  quoted_area  | "“[Quay St.]”"    | "“Quay St.”"      | false
  double       | "“Quiet”"         | "“Quiet”"         | true
  single       | "‘Quiet’"         | "‘Quiet’"         | true
  straight     | `"Quiet"`         | `"Quiet"`         | true
  apostrophe   | "the Joneses'"    | "the Joneses'"    | true
}

table Gap | typed: Str {
  nothing | ""
  space   | " "
  line    | "\n"
  mixed   | "\u{a0}\n\t\u{200b} "
}

test "a duty is printed as it was typed, with a full stop just where a sentence would run on" (
  parts: List<(Part, Gap)>,
  has_area: Bool,
  has_hours: Bool,
) {
  var license = tavern()
  license.areas.add(Area { id: 3, name: "Quay St." })
  impose(edit license, :duty)
  duty = Condition {
    id: 2,
    area: if has_area { terrace } else { none },
    hours: if has_hours { daily(22, 23) } else { none },
    wording: wording.parse(license, parts.map(((part, gap)) => part.typed + gap.typed).join("")),
  }

  reach = (if has_area { " to the Terrace" } else { "" })
    + (if has_hours { " from 22:00 to 23:00 every day" } else { "" })
  var expected = ""
  for i, (part, gap) in parts {
    would_run_on = i == parts.size - 1 and part.needs_stop and not reach.is_empty()
    expected.add("{part.printed}{if would_run_on { "." } else { "" }}{gap.typed}")
  }

  if not reach.is_empty() { expected.add(" This applies{reach}.") }
  expect pieces(license, duty).map(piece => print(license, piece)).join("") == expected
}
