import ./fixtures { bar, tavern, terrace }
import ./license { Area, Condition }
import ./problems
import ./prose

fn with_conditions() -> License {
  var license = tavern()
  for title in ["Doors", "Glass", "Noise"] {
    license.conditions.add(Condition { id: license.conditions.next_id, title })
  }

  license
}

// Returns the text as it reads once the first condition has been moved to the end.
fn reordered(text: Str) -> Text {
  var license = with_conditions()
  pieces = parse(license, text)
  license.conditions.move(1, 2)
  write(license, pieces)
}

test "typed numbers follow their conditions, and other numbers stay as they are" {
  expect reordered("Condition 1: see (condition 3).") == "Condition 3: see (condition 2)."
  expect reordered("conditions 1, 2 and 3") == "conditions 3, 1 and 2"
  expect reordered("Condition No. 1 and 2.") == "Condition No. 3 and 1."
  expect reordered("condition 1 or 2") == "condition 3 or 1"
  expect reordered("condition 1 and 2 supervisors") == "condition 3 and 2 supervisors"
  expect reordered("under conditions 1 and 2, 3 staff") == "under conditions 3 and 1, 3 staff"
  expect reordered("in good condition 1:30, precondition 1, 1 door")
    == "in good condition 1:30, precondition 1, 1 door"
}

test "a range, or a reference to nothing, is kept apart from plain words" {
  license = with_conditions()
  expect parse(license, "conditions 1 to 3")
    == [:words("conditions "), :condition(1), :range(" to 3")]
  expect parse(license, "condition 9[Roof]")
    == [:words("condition "), :unmatched("9"), :unmatched("[Roof]")]
}

// Returns the text with each link in ‹›, and each broken reference in «».
fn marked(license: License, pieces: [Piece]) -> Text {
  pieces
    .map(piece => match piece {
      :words(text) => text
      _ if problems.is_broken(license, piece) => "«{spell(license, piece)}»"
      else => "‹{spell(license, piece)}›"
    })
    .join("")
}

fn reading(text: Str) -> Text { marked(with_conditions(), parse(with_conditions(), text)) }

test "a number that may carry on a list is flagged, and so is the rest of that list" {
  expect reading("condition 1 and 2 supervisors") == "condition ‹1› and «2» supervisors"
  expect reading("conditions 1 and 2, 3 staff") == "conditions ‹1› and ‹2›, «3» staff"
  expect reading("condition 1, 2 or 3.") == "condition ‹1›, «2» or «3»."
  expect reading("conditions 1/2") == "conditions ‹1›/«2»"
  expect reading("condition no. 1 and no. 2.") == "condition no. ‹1› and no. «2»."
  expect reading("condition 1 and/or 2 above apply") == "condition ‹1› and/or «2» above apply"
  expect reading("condition 1 and/or 2 above.") == "condition ‹1› and/or ‹2› above."
}

test "a list goes on after a range, and after a remark with a list of its own" {
  expect reading("conditions 1 to 2 and 3") == "conditions ‹1›« to 2» and ‹3›"
  expect reading("conditions 1 (not condition 2, 3), 2")
    == "conditions ‹1› (not condition ‹2›, «3»), ‹2›"
}

test "numbers outside a list stay plain" {
  expect reading("condition (3) and 2, condition below 2")
    == "condition (3) and 2, condition below 2"
  expect reading("condition 1 to 2:30, 3 staff") == "condition ‹1› to 2:30, 3 staff"
  expect reading("(condition 1), 2 staff") == "(condition ‹1›), 2 staff"
  expect reading("condition 1, order 2 to 3") == "condition ‹1›, order 2 to 3"
  expect reading("limited, by condition 1, to 2") == "limited, by condition ‹1›, to 2"
  expect reading("conditions 1 (never closed and 2") == "conditions ‹1› (never closed and 2"
}

test "an area starts no list or range" {
  expect reading("In the [Bar], 2 staff") == "In the ‹[Bar]›, 2 staff"
  expect reading("Limit the [Bar] to 2") == "Limit the ‹[Bar]› to 2"
  expect reading("Apply condition 1 to [Bar]") == "Apply condition ‹1› to ‹[Bar]›"
  expect reading("Apply condition 1 to [Bar] or 2 doors")
    == "Apply condition ‹1› to ‹[Bar]› or 2 doors"
  expect reading("conditions 1, [Bar] and 2") == "conditions ‹1›, ‹[Bar]› and ‹2›"
  expect reading("conditions 1 to [Bar] and 2") == "conditions ‹1› to ‹[Bar]› and ‹2›"
}

test "a deleted condition has its number's place in a list, whatever its title" {
  var license = with_conditions()
  license.conditions.update(Condition { id: 3, title: "c) Noise" })
  license.conditions.delete(3)
  gone = spell(license, :condition(3))
  pieces = parse(
    license,
    "conditions 1 (see condition {gone}) and 2; condition 1 to {gone}; condition {gone}, 2",
  )
  license.conditions.restore(3)
  expect marked(license, pieces)
    == "conditions ‹1› (see condition ‹3›) and ‹2›; condition ‹1›« to {gone}»; condition ‹3›, «2»"
}

test "a reference to a deleted condition survives an edit, and so do those after it" {
  var license = with_conditions()
  pieces = parse(license, "conditions 1 and 3")
  license.conditions.delete(1)
  expect write(license, pieces) == "conditions [deleted: Doors] and 2"
  expect parse(license, "{write(license, pieces)}.", previous: pieces) == pieces + [:words(".")]
}

test "a number that matched nothing isn't captured by a later condition" {
  var license = with_conditions()
  pieces = parse(license, "condition 4")
  license.conditions.add(Condition { id: 4 })
  expect parse(license, "See condition 4", previous: pieces).has(:unmatched("4"))
}

test "areas are found whatever they're called" (first: Text, second: Text, is_same: Bool) {
  var license = tavern()
  license.areas.update(Area { id: bar, name: first })
  license.areas.update(Area { id: terrace, name: if is_same { first } else { second } })
  pieces: List<Piece> = [:area(terrace), :words(" and "), :area(bar)]
  expect parse(license, write(license, pieces)) == pieces
}

const scraps = [
  "condition ", "conditions ", "1", "3", "0", " and ", ",", " to ", "[", "]", "Bar", "é", ":",
  "(", ")", " above", "/", "—", "\u{a0}",
]

test "reading never changes what was typed" (picks: List<u8>, other: Text) {
  license = with_conditions()
  text = picks.map(pick => "{scraps[pick % scraps.size]}").join("") + other
  expect write(license, parse(license, text)) == text
}

// The lists below are built from these parts, so that the tests know what each number was meant as.
const singular_openings = ["condition ", "Condition no. ", "under Condition Number "]
const plural_openings = ["Conditions ", "(see conditions "]
const last_links = [" and ", " or ", " & ", " and/or ", ", and ", ", or ", ", AND/OR\n"]
const other_links = [", ", "/", " / ", " ", ", , ", " and no. ", " or number ", ",\u{a0}"]
const range_links = [" to ", " Through ", "-", " – ", "—", " -- ", "\u{2011}", "\u{2212}"]
const endings = ["", ".", " apply for 3 days.", ", 1:30 being the last.", ". 2 staff shall patrol."]

// A "#" is a reference of the remark's own, to the first condition.
const asides = [
  "", " above", " Below", " (Doors)", "(a)", " above (Noise)", " (2 doors, 3 to 1)",
  " (but (in part) see condition #) below", " (in the [Bar])",
]

data Mention { link: u8, condition: u8, aside: u8 }

fn Mention.number(self) -> Int { Int(@condition) % 3 + 1 }

fn one_of(options: [Str], pick: u8) -> Text { options[pick % options.size] }

// Returns the piece that the byte at this position of the text became part of.
fn piece_at(license: License, pieces: [Piece], position: Int) -> Piece {
  var end = 0
  for piece in pieces {
    end += spell(license, piece).size
    if position < end { return piece }
  }

  panic("this position is past the end of the text")
}

test "every number in a list is linked to its condition, or flagged" (
  first: Mention,
  others: List<Mention>,
  ending: u8,
) {
  var text = "", written = List<(Int, Int, Bool)>()
  for i, mention in [first] + others {
    link = if i == 0 {
      one_of(singular_openings[..] + plural_openings, mention.link)
    } else {
      one_of(last_links[..] + other_links + range_links, mention.link)
    }

    text.add(link)
    written.push((text.size, mention.number(), range_links.has(link)))
    text.add("{mention.number()}{one_of(asides, mention.aside).replace("#", "1")}")
  }

  text.add(one_of(endings, ending))
  license = with_conditions()
  pieces = parse(license, text)
  expect write(license, pieces) == text
  for (position, number, ends_range) in written {
    piece = piece_at(license, pieces, position)
    expect piece == :condition(number) or problems.is_broken(license, piece)
    expect (piece is :range(_)) == ends_range
  }
}

test "all of an ordinary list follows a move, and no other number does" (
  first: Mention,
  others: List<Mention>,
  ending: u8,
) {
  var before = "", after = ""
  for i, mention in [first] + others {
    var link = ", "
    if i == others.size { link = one_of(last_links, mention.link) }
    if i == 0 { link = one_of(plural_openings, mention.link) }
    if others.is_empty() { link = one_of(singular_openings, mention.link) }

    aside = one_of(asides, mention.aside)
    before.add("{link}{mention.number()}{aside.replace("#", "1")}")
    after.add("{link}{[3, 1, 2][mention.number() - 1]}{aside.replace("#", "3")}")
  }

  license = with_conditions()
  text = before + one_of(endings, ending)
  expect reordered(text) == after + one_of(endings, ending)
  expect not parse(license, text).any(piece => problems.is_broken(license, piece))
}

test "a picked condition is linked, whatever is around it" (first: Mention, link: u8, ending: u8) {
  license = with_conditions()
  opening = one_of(singular_openings[..] + plural_openings, first.link)
  joint = one_of(asides, first.aside) + one_of(last_links[..] + other_links + range_links, link)
  after = one_of(endings, ending)
  start = with_reference(license, "{opening}{first.number()}{joint}", :condition(2), after)
  expect piece_at(license, parse(license, start + after), start.size - 1) == :condition(2)
}

test "rereading finds whichever references were saved as words" (
  picks: List<u8>,
  missed: List<Bool>,
) {
  license = with_conditions()
  pieces = parse(license, picks.map(pick => one_of(scraps, pick)).join(""))
  var saved = List<Piece>()
  for i, piece in pieces {
    if piece is not :words(_) and missed.get(i) == false {
      saved.push(piece)
    } else if saved.last() is some(:words(before)) {
      saved[saved.size - 1] = :words(before + spell(license, piece))
    } else {
      saved.push(:words(spell(license, piece)))
    }
  }

  expect reread(license, saved) == pieces
}

test "rereading keeps the text, and every saved reference that isn't a time" (saved: List<Piece>) {
  license = with_conditions()
  completed = reread(license, saved)
  expect write(license, completed) == write(license, saved)
  kept = with_positions(license, completed)
  text = write(license, saved).lower_ascii()
  expect with_positions(license, saved)
    .all(it => it.2 is :words(_) or kept.has(it) or is_time(text[..it.1], text[it.1..]))
}

// Each of these makes a time of the number before it.
const times = [
  ":20", ".00", ".15", ".30", ".45", "am", "PM", " am", "\u{a0}pm", " a.m.", " P.M.", ".10pm",
  " o'clock", " o’clock", " hours a day", " hours per day", " days a week", " nights per week",
  " days a year",
]

test "a time is never a reference, wherever it comes in a list" (
  first: Mention,
  second: Mention?,
  hour: u8,
  time: u8,
  ending: u8,
) {
  var lead = one_of(singular_openings[..] + plural_openings, first.link)
  if second is some(it) {
    link = one_of(last_links[..] + other_links + range_links, it.link)
    lead.add("{it.number()}{one_of(asides, it.aside).replace("#", "1")}{link}")
  }

  license = with_conditions()
  twelves: List<Text> = if second is none { [] } else { ["12 noon", "12 midnight"] }
  for said in twelves + ["{hour % 4 + 1}{one_of(times, time)}"] {
    rest = said + one_of(endings, ending)
    expect reading(lead + rest) == reading(lead) + rest
  }

  // A saved wording may have a link or a flag on it.
  for saved in [Piece.condition(2), :unmatched("2"), :unlinked("2"), :range(" to 2")] {
    pieces: List<Piece> = [:words(lead), saved, :words(one_of(times, time))]
    expect piece_at(license, reread(license, pieces), lead.size) is :words(_)
  }
}

test "words that only begin like a time leave a reference linked" {
  rest =
    each(" amends it", ". Amps", ".2", ".150", " hours a steward", " days", " midnight is last")
  expect reading("condition 2{rest}") == "condition ‹2›{rest}"
}

test "a link stays one, whatever number a move gives it" {
  var license = tavern()
  for id in 1..=12 { license.conditions.add(Condition { id }) }
  pieces: List<Piece> = [:words("By condition "), :condition(each(1..=12)), :words(" noon is last")]
  expect parse(license, write(license, pieces)) == pieces and reread(license, pieces) == pieces
}

const nouns = ["condition", "Conditions", "condition(s)"]
const signs = ["no.", "No", "nos.", "Nos", "number", "numbers", "numbered", "#"]
const gaps = [" ", "  ", "\u{a0}", "\n"]

test "a list is read however its opening is put together" (noun: u8, gap: u8, link: u8) {
  for sign in signs {
    lead = "{one_of(nouns, noun)}{one_of(gaps, gap)}{sign}"
    is_plural = not lead.starts_with("condition{one_of(gaps, gap)}") or sign.has('s')
    joint = one_of(last_links, link)
    expect reading("{lead}1") == "{lead}‹1›"
    expect reading("{lead} 1, 2") == "{lead} ‹1›, {if is_plural { "‹2›" } else { "«2»" }}"
    expect reading("{lead} 1{joint}{sign} 2") == "{lead} ‹1›{joint}{sign} «2»"
    expect reading("door {sign} 1, pre{lead} 2") == "door {sign} 1, pre{lead} 2"
  }
}

test "wherever a condition cites another, a move changes the number or it's flagged" (
  cited: Mention,
  ending: u8,
  is_in_title: Bool,
) {
  var license = with_conditions()
  lead = one_of(singular_openings[..] + plural_openings, cited.link)
  typed = "{lead}{cited.number()}{one_of(endings, ending)}"
  (title, text) = if is_in_title { (typed, "") } else { ("Door 2", typed) }
  license.conditions.add(Condition { id: 4, title, wording: parse(license, text) })
  license.conditions.move(1, 2)

  printed = names.title(license, :condition(4)) + prose.text(license, license.conditions.items[3])
  has_followed = printed.contains("{lead}{[3, 1, 2][cited.number() - 1]}")
  expect problems.find(license).any(it => it.clause == :condition(4)) == not has_followed
}
