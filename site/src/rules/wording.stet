// A condition's wording, as the officer types it. "condition 3" and "[Terrace]" are read as
// references, and are written out again with whatever number or name their target has by then.
import unicode
import ./license { License, Piece }
import ./names

const digits = ascii_set("0123456789")
const bracket_ends = ascii_set("[]")

// The first that fits is taken, so each comes before those that it begins with.
const number_signs: List<Text> = ["nos.", "nos", "no.", "no", "numbers", "numbered", "number", "#"]
const list_words: List<Text> = number_signs + [",", "and", "or", "&", "/"]
const range_words: List<Text> = ["to", "through"] + dashes.char_list().map(dash => "{dash}")
const joiners = list_words + range_words

// Pasted text may have any of Unicode's hyphens and dashes, or its minus sign.
const dashes = "-\u{2010}\u{2011}\u{2012}–—\u{2015}\u{2212}"

// These make a time of the number before them. Other words, as in "the condition 2 hours", may not.
const time_words = [
  "am", "pm", "a.m", "p.m", "o'clock", "o’clock", "hours a day", "hours per day", "days a week",
  "days per week", "nights a week", "nights per week", "days a year", "days per year",
]

pub fn write(license: License, pieces: [Piece]) -> Text {
  claim result == written(license, pieces)

  pieces.map(piece => spell(license, piece)).join("")
}

pub spec fn written(license: License, pieces: [Piece]) -> [u8] {
  pieces.flat_map(piece => spell(license, piece).bytes)
}

pub spec fn start_of(license: License, pieces: [Piece], index: Int) -> Int {
  require 0 <= index <= pieces.size

  written(license, pieces[..index]).size
}

pub fn spell(license: License, piece: Piece) -> Text {
  match piece {
    :words(text) | :unmatched(text) | :range(text) | :unlinked(text) => text
    :area(id) if license.areas.has(id) => bracketed(names.area(license, id))
    :area(id) => bracketed("{absence(license, piece)} area: {names.area(license, id)}")
    :condition(id) if license.conditions.has(id) => names.label(license, :condition(id))
    :condition(id) => bracketed("{absence(license, piece)}: {names.title(license, :condition(id))}")
  }
}

fn absence(license: License, reference: Piece) -> Str {
  if license.is_left_behind(reference) { "missing" } else { "deleted" }
}

fn bracketed(name: Str) -> Text { "[{name}]" }

// A reference that an edit didn't touch. It's bare if the words before it wouldn't make it one, as
// when "clause [deleted: Doors]" has been restored to "clause 3".
pub data Kept { piece: Piece, is_bare: Bool }

// A spelling may fit several targets. Then the one that's `kept` where it starts comes first, and
// next those in `previous`.
pub fn parse(
  license: License,
  text: Str,
  previous: [Piece] = [],
  kept: Map<Int, Kept> = Map(),
) -> List<Piece> {
  claim write(license, result) == text
  claim written(license, result) == text.bytes
  claim every i, piece in result {
    agrees(license, piece, kept.get(start_of(license, result, i)))
  }

  targets = previous.filter(piece => piece is not :words(_) | :unlinked(_)) + all_targets(license)
  lowered = text.lower_ascii()

  // Each joint is kept under the position where it ends, since a remark may have lists of its own.
  var pieces = List<Piece>(), joints = Map<Int, Joint>(), done = 0
  for (start, end) in candidates(lowered) {
    invariant 0 <= done <= text.size and written(license, pieces) == text.bytes[..done]
    invariant every i, piece in pieces {
      agrees(license, piece, kept.get(start_of(license, pieces, i)))
    }

    (lead, token, rest) = (text[done..start], text[start..end], lowered[end..])
    joint = joints.swap_remove(start) else Joint {}
    is_number = not token.starts_with("[")
    known = if kept.get(start) is some(it) and spell(license, it.piece) == token {
      some(it)
    } else {
      none
    }

    needs_citing = is_number and known?.is_bare != true
    is_condition = is_number or look_up(license, known, targets, token) is :condition(_)
    var citing = joint.follows
    if is_condition and joint.is_range() {
      pieces.push(:range(text[done..end]))
    } else {
      citing = citing_between(lowered[..start], joint, rest)
      if citing == :nothing and needs_citing { continue }
      if not lead.is_empty() { pieces.push(:words(lead)) }
      is_unlinked = citing == :unclear and needs_citing
      pieces.push(
        if is_unlinked { :unlinked(token) } else { look_up(license, known, targets, token) }
      )
    }

    if citing != :nothing {
      (words, remainder) = joining_words(rest)
      joints[text.size - remainder.size] = Joint { follows: citing, words }
    }

    done = end
  }

  if done < text.size { pieces.push(:words(text[done..])) }
  pieces
}

spec fn agrees(license: License, piece: Piece, kept: Kept?) -> Bool {
  if kept is some(it)
      and piece.is_looked_up()
      and spell(license, it.piece) == spell(license, piece) {
    piece == it.piece
  }
}

fn look_up(license: License, known: Kept?, targets: [Piece], token: Str) -> Piece {
  proved require if known is some(it) { spell(license, it.piece) == token }
  claim spell(license, result) == token

  if known is some(it) { return it.piece }
  targets.first_where(it => spell(license, it) == token) else :unmatched(token)
}

// Finds any references that a saved wording holds as plain words. Those that it already has are
// kept as they are, since their spelling may not say which target was meant, unless one is a time.
pub fn reread(license: License, pieces: [Piece]) -> List<Piece> {
  text = write(license, pieces)
  lowered = text.lower_ascii()
  fresh = with_positions(license, parse(license, text))
  var completed = List<Piece>()
  for (start, end, piece) in with_positions(license, pieces) {
    is_plain = piece is :words(_) or is_time(lowered[..end], lowered[end..])
    if not is_plain or start == end {
      completed.push(piece)
      continue
    }

    for (from, to, found) in fresh[fresh.partition_point(it => it.1 <= start)..] {
      if from >= end { break }
      is_within = start <= from and to <= end
      completed.push(if is_within { found } else { :words(text[max(start, from)..min(end, to)]) })
    }
  }

  completed
}

// Gives each piece with where it starts and ends in the written text.
pub fn with_positions(license: License, pieces: [Piece]) -> List<(Int, Int, Piece)> {
  claim result.size == pieces.size
  claim every i, it in result {
    it.0 == start_of(license, pieces, i)
      and it.1 == it.0 + spell(license, it.2).size
      and it.2 == pieces[i]
  }

  claim every later in 0..result.size {
    every earlier in 0..later { result[earlier].1 <= result[later].0 }
  }

  var placed = List<(Int, Int, Piece)>(), start = 0
  for piece in pieces {
    end = start + spell(license, piece).size
    placed.push((start, end, piece))
    start = end
  }

  placed
}

// Adds a reference to the end of some text, with the word "condition" if a number needs that.
// Whether it does can depend on what will come `after` it.
pub fn with_reference(license: License, text: Str, target: Piece, after: Str) -> Text {
  bare = "{text}{spell(license, target)}"
  placed = with_positions(license, parse(license, bare + after))
  if target is not :condition(_) or placed.has((text.size, bare.size, target)) { return bare }
  "{text}condition {spell(license, target)}"
}

// Whether some text, such as a title, cites a condition by its number.
pub fn cites_by_number(text: Str) -> Bool {
  lowered = text.lower_ascii()
  candidates(lowered)
    .any(((start, _)) => lowered[start].is_digit() and opening(lowered[..start]) != :nothing)
}

// The latest deletion comes first, in case an earlier one had the same name.
fn all_targets(license: License) -> List<Piece> {
  conditions = license.conditions.items + license.conditions.deleted.reversed()
  areas = license.areas.items + license.areas.deleted.reversed()
  conditions.map(it => Piece.condition(it.id)) + areas.map(it => Piece.area(it.id))
}

// Returns where each whole number, and each phrase in square brackets, starts and ends.
fn candidates(text: Str) -> List<(Int, Int)> {
  var found = List<(Int, Int)>(), start = 0
  while start < text.size {
    var end = start + 1
    if text[start].is_digit() {
      end = text.bytes.skip(start, digits)
      if not is_time(text[..end], text[end..]) { found.push((start, end)) }
    } else if text[start] == '[' and bracket_length(text.bytes[end..]) is some(length) {
      end += length
      found.push((start, end))
    }

    start = end
  }

  found
}

// Whether `before` ends with a number that `rest` makes a time of. Both are in lower case.
fn is_time(before: Str, rest: Str) -> Bool {
  if before.bytes.last() is not some('0'..='9') { return false }
  if rest.bytes is [':', '0'..='9', ..] { return true }

  // The town's times are in quarter hours, so 2.30 is one, and 2.1 is a paragraph of condition 2.
  minutes = if rest.bytes is ['.', '0'..='9', ..] { rest[..rest.bytes.skip(1, digits)] } else { "" }
  if minutes is ".00" | ".15" | ".30" | ".45" { return true }

  next = after_spaces(rest[minutes.size..])
  if time_words.any(word => starts_with_word(next, word)) { return true }

  // A move can make a 12 of the link in "under condition 2 midnight is the last entry".
  ["noon", "midnight"].any(word => starts_with_word(next, word))
    and before.strip_suffix("12") is some(lead)
    and opening(lead) == :nothing
}

fn bracket_length(rest: [u8]) -> Int? {
  last = try rest.find_in(bracket_ends)
  if rest[last] == ']' { last + 1 } else { none }
}

// Whether a number would be a condition's, as after "condition" or in "conditions 2, 3 and 5".
// It's unclear where it could as well be a count, as in "condition 2, 3 staff".
type Citing = nothing | unclear | one | several

// What comes after a reference and could join it to the next in a list, leaving out any asides.
type Joint { follows: Citing = :nothing, words: List<Text> = [] }

fn Joint.is_range(self) -> Bool {
  not @words.is_empty() and @words.all(it => range_words.has(it))
}

// The kind of list that's opened by the words at the end of some text.
fn opening(before: Str) -> Citing {
  phrase = unicode.trim(before)
  sign = number_signs.first_where(it => phrase.ends_with(it)) else ""
  lead = unicode.trim(phrase[..phrase.size - sign.size])
  if ends_with_word(lead, "conditions") or ends_with_word(lead, "condition(s)") { return :several }
  if not ends_with_word(lead, "condition") { return :nothing }
  if sign is "nos." | "nos" | "numbers" { :several } else { :one }
}

fn citing_between(before: Str, joint: Joint, rest: Str) -> Citing {
  opened = opening(before)
  if opened != :nothing { return opened }

  // An area ends no range, so the list in "conditions 2 to [Terrace]" is still open.
  if joint.follows == :several and joint.is_range() { return :several }
  if joint.follows == :nothing or not joint.words.all(it => list_words.has(it)) { return :nothing }

  // A list ends after its "and". After one condition, "and 2" may begin "and 2 door supervisors".
  words = joint.words.join(" ").replace("and / or", "and")
  match (joint.follows, words[..]) {
    (:several, ",") => :several
    (:several, "and" | "or" | "&" | ", and" | ", or") | (:one, "or") => :one
    (:one, "and" | "&") if ends_phrase(after_asides(rest)) => :one
    else => :unclear
  }
}

// Returns the joining words that some text starts with, and what comes after them.
fn joining_words(text: Str) -> (List<Text>, Str) {
  var words = List<Text>(), rest = text
  loop {
    rest = after_spaces(after_asides(rest))
    word = joiners.first_where(it => rest.starts_with(it)) else return (words, rest)
    words.push(word)
    rest = rest[word.size..]
  }
}

// An aside is "above", "below" or a remark in round brackets.
fn after_asides(text: Str) -> Str {
  var rest = text
  loop {
    next = after_spaces(rest)
    after_word = next.strip_prefix("above") else next.strip_prefix("below")
    rest = after_word else (after_remark(next) else return rest)
  }
}

// Remarks may be nested. A round bracket inside square ones is only part of a name.
fn after_remark(text: Str) -> Str? {
  if not text.starts_with("(") { return none }
  var depth = 1, end = 1
  while depth > 0 {
    match try text.get(end) {
      '(' => depth += 1
      ')' => depth -= 1
      '[' if bracket_length(text.bytes[end + 1..]) is some(length) => end += length
      else => {}
    }

    end += 1
  }

  text[end..]
}

fn after_spaces(text: Str) -> Str { unicode.split_prefix_where(text, it => it.is_space()).1 }

fn ends_phrase(rest: [u8]) -> Bool { rest is [] | ['.' | ',' | ';' | ')', ..] }

fn starts_with_word(text: Str, word: Str) -> Bool {
  text.strip_prefix(word) is some(rest) and rest.bytes.first() is not some('a'..='z')
}

fn ends_with_word(text: Str, word: Str) -> Bool {
  text.strip_suffix(word) is some(rest) and rest.bytes.last() is not some('a'..='z')
}
