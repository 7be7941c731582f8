// A condition's wording, as the officer types it. "condition 3" and "[Terrace]" are read as
// references, and are written out again with whatever number or name their target has by then.
import ./license { License, Piece }
import ./names

const digits = ascii_set("0123456789")
const bracket_ends = ascii_set("[]")

pub fn write(license: License, pieces: [Piece]) -> Text {
  pieces.map(piece => spell(license, piece)).join("")
}

pub fn spell(license: License, piece: Piece) -> Text {
  match piece {
    :words(text) | :unmatched(text) | :range(text) => text
    :area(id) if license.areas.has(id) => bracketed(names.area(license, id))
    :area(id) => bracketed("deleted area: {names.area(license, id)}")
    :condition(id) if license.conditions.has(id) => names.label(license, :condition(id))
    :condition(id) => bracketed("deleted: {names.title(license, :condition(id))}")
  }
}

fn bracketed(name: Str) -> Text { "[{name}]" }

// `previous` is the wording before this edit. Its references are tried first, so that an edit to
// one part of the text never points another part somewhere new.
pub fn parse(license: License, text: Str, previous: [Piece] = []) -> List<Piece> {
  targets = previous.filter(piece => piece is not :words(_)) + all_targets(license)
  var pieces = List<Piece>(), citing = Citing.nothing, done = 0
  for (start, end) in candidates(text) {
    (lead, token) = (text[done..start], text[start..end])
    if citing == :several and is_range_word(lead) {
      pieces.push(:range(text[done..end]))
    } else {
      citing = citing_after(lead, citing, ends_phrase(text.bytes[end..]))
      if citing == :nothing and not token.starts_with("[") { continue }
      if not lead.is_empty() { pieces.push(:words(lead)) }
      pieces.push(targets.first_where(it => spell(license, it) == token) else :unmatched(token))
    }

    done = end
  }

  if done < text.size { pieces.push(:words(text[done..])) }
  pieces
}

// Adds a reference to the end of some text, with the word "condition" if a number needs that.
pub fn with_reference(license: License, text: Str, target: Piece) -> Text {
  bare = "{text}{spell(license, target)}"
  if target is not :condition(_) or parse(license, bare).last() == target { return bare }
  "{text}condition {spell(license, target)}"
}

// The latest deletion comes first, in case an earlier one had the same name.
fn all_targets(license: License) -> List<Piece> {
  conditions = license.conditions.items + license.conditions.deleted.reversed()
  areas = license.areas.items + license.areas.deleted.reversed()
  conditions.map(it => Piece.condition(it.id)) + areas.map(it => Piece.area(it.id))
}

// Returns where each whole number, and each phrase in square brackets, starts and ends.
fn candidates(text: Str) -> List<(Int, Int)> {
  var found = List<(Int, Int)>(), start = 0
  while start < text.size {
    var end = start + 1
    if text[start].is_digit() {
      end = text.bytes.skip(start, digits)
      if not continues_as_time(text.bytes[end..]) { found.push((start, end)) }
    } else if text[start] == '[' and bracket_length(text.bytes[end..]) is some(length) {
      end += length
      found.push((start, end))
    }

    start = end
  }

  found
}

fn continues_as_time(rest: [u8]) -> Bool { rest is [':', '0'..='9', ..] }

fn bracket_length(rest: [u8]) -> Int? {
  last = try rest.find_in(bracket_ends)
  if rest[last] == ']' { last + 1 } else { none }
}

// Whether a number would be a condition's, as after "condition" or in "conditions 2, 3 and 5".
type Citing = nothing | one | several

fn citing_after(lead: Str, before: Citing, is_last_word: Bool) -> Citing {
  words = lead.trim().lower_ascii()
  if ends_with_word(words, "conditions") { return :several }
  if ends_with_word(words, "condition") or ends_with_word(words, "condition no.") { return :one }

  // A list ends after its "and". After one condition, "and 2" may begin "and 2 door supervisors".
  match (before, words[..]) {
    (:several, ",") => :several
    (:several, "and" | "or" | "&" | ", and" | ", or") | (:one, "or") => :one
    (:one, "and" | "&") if is_last_word => :one
    else => :nothing
  }
}

fn ends_phrase(rest: [u8]) -> Bool { rest is [] | ['.' | ',' | ';' | ')', ..] }

fn ends_with_word(text: Str, word: Str) -> Bool {
  text.strip_suffix(word) is some(rest) and rest.bytes.last() is not some('a'..='z')
}

fn is_range_word(lead: Str) -> Bool { lead.trim() is "to" | "through" | "-" | "–" }
