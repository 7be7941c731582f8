// The clauses in words. The sentence that gives a condition's place and hours is built
// from the same fields that the reading uses, so the two can't drift apart.
import unicode
import ./hours { Period }
import ./license { Area, Clause, Condition, License, Permission, Piece }
import ./names
import ./occasions { Occasion }
import ./phrases
import ./roll { Id }
import ./schedule { Schedule }
import ./wording

pub fn pieces(license: License, condition: Condition) -> List<Piece> {
  // The wording is printed whole, either before or after the sentence that's built here.
  spec size = condition.wording.size
  claim size <= result.size
    and (result[..size] == condition.wording
      or result[result.size - size..] == condition.wording
      or (size < result.size
        and any at in 0..size { gains_a_stop(condition.wording, at, result[..size + 1]) }))

  when = if condition.schedule() is some(schedule) { " {usually(schedule)}" } else { "" }
  rule = match condition.effect {
    :duty => {
      reach = reach_of_duty(license, condition, when)
      if reach.is_empty() { return condition.wording }
      return with_full_stop(license, condition.wording) + reach
    }
    :shut => "be closed to the public"
    :ban(activity) => "not be used for {activity.noun}"
    :limit(people) => "hold no more than {people.with_noun("person", "people")}"
  }

  place(license, condition, "The") + [Piece.words(" shall {rule}{when}. ")] + condition.wording
}

// Ends a wording's last sentence if it needs that, ahead of any white space. A reference goes by
// how it's printed, so "[Quay St.]" doesn't get a second full stop.
fn with_full_stop(license: License, typed: [Piece]) -> List<Piece> {
  claim result == typed or any at in 0..typed.size { gains_a_stop(typed, at, result) }

  last = typed.find_last_where(piece => not print(license, piece).is_blank()) else return typed
  printed = print(license, typed[last])
  end = unicode.split_suffix_where(printed, it => "{it}".is_blank()).0.size
  earlier = typed[..last].map(piece => print(license, piece)).join("")
  if not needs_full_stop("{earlier}{printed[..end]}") { return typed }

  ending = if typed[last] is :words(_) {
    [Piece.words(printed[..end]), Piece.words(".{printed[end..]}")]
  } else {
    [typed[last], Piece.words(".")]
  }

  typed[..last] + ending + typed[last + 1..]
}

// All that's changed is that the piece at `at` has a full stop in it or after it.
spec fn gains_a_stop(typed: [Piece], at: Int, stopped: [Piece]) -> Bool {
  require 0 <= at < typed.size

  if stopped.size != typed.size + 1 { return false }
  is_stopped = if typed[at] is :words(whole) {
    stopped[at] is :words(before)
      and stopped[at + 1] is :words(after)
      and after.starts_with(".")
      and before.bytes + after.bytes[1..] == whole.bytes
  } else {
    stopped[at] == typed[at] and stopped[at + 1] == :words(".")
  }

  is_stopped and stopped[..at] == typed[..at] and stopped[at + 2..] == typed[at + 1..]
}

fn needs_full_stop(sentence: Str) -> Bool {
  // An accent may be a character of its own, after its letter.
  var bare = unicode.split_suffix_where(sentence, it => unicode.mark_category(it) is not none).0
  last = bare.next_back() else return false
  if phrases.is_closing_quote(last) { return not phrases.stop_after(sentence).is_empty() }
  last == '%'
    or unicode.is_letter(last)
    or unicode.is_digit(last)
    or unicode.category(last) == :close_punctuation
}

fn reach_of_duty(license: License, condition: Condition, when: Str) -> List<Piece> {
  id = condition.area
    else return if when.is_empty() { [] } else { [:words(" This applies{when}.")] }
  stop = phrases.stop_after("{print(license, :area(id))}{when}")
  [Piece.words(" This applies to ")]
    + place(license, condition, "the")
    + [Piece.words("{when}{stop}")]
}

fn place(license: License, condition: Condition, article: Str) -> List<Piece> {
  id = condition.area else return [:words("{article} premises")]
  has_article = names.area(license, id).lower_ascii().starts_with("the ")
  if has_article { [:area(id)] } else { [:words("{article} "), :area(id)] }
}

pub fn print(license: License, piece: Piece) -> Text {
  claim every index, it in license.conditions.items {
    if piece == :condition(it.id) { result == "{index + 1}" }
  }

  // A reference to a condition that isn't there is never a number, which another might have.
  claim if piece is :condition(id) and not license.conditions.has(id) {
    result.starts_with(if license.is_left_behind(piece) { "[missing: " } else { "[deleted: " })
  }

  if piece is :area(id) and license.areas.has(id) { return names.area(license, id) }
  wording.spell(license, piece)
}

// What's printed in bold before a condition, if it has a title.
pub fn heading(condition: Condition) -> Text? {
  if condition.title.is_blank() { none } else { phrases.stopped(condition.title.trim()) }
}

pub fn text(license: License, condition: Condition) -> Text {
  pieces(license, condition).map(piece => print(license, piece)).join("").trim()
}

// A clause in sentences, for the review and for its folded card. The certificate lays the same
// terms out as a form, in rows.stet.
pub fn summary(license: License, clause: Clause) -> Text {
  usual = match clause {
    :opening => "Open {usually(license.opening_schedule())}."
    :area(id) => describe_area(license.areas.get(id) else return "")
    :permission(id) => describe_permission(license, license.permissions.get(id) else return "")
    :condition(id) => text(license, license.conditions.get(id) else return "")
  }

  usual + on_occasions(license, clause)
}

fn describe_area(area: Area) -> Text {
  "{if area.is_outdoors { "Outdoors" } else { "Indoors" }}, for {area.capacity}."
}

fn describe_permission(license: License, permission: Permission) -> Text {
  places = phrases.listed(permission.areas.map(id => print(license, :area(id))))
  "{if places.is_empty() { "In no area" } else { places }}, {usually(permission.schedule())}."
}

// A clause's usual hours, to go in a sentence.
fn usually(schedule: Schedule) -> Text {
  has_days = schedule.usual.any(it => not it.days.is_empty())
  if has_days or schedule.occasional.is_empty() {
    phrases.when(schedule.usual)
  } else {
    "only on the occasions that follow"
  }
}

// Says which of a clause's other hours give way to an occasion's.
pub fn precedence(license: License, clause: Clause, occasion: Occasion) -> Text {
  beaten =
    license.occasions_of(clause).filter(it => occasion.meets(it) and occasion.rank() < it.rank())
  others = phrases.listed(beaten.map(it => names.occasion(license, it.id)))
  phrases.stopped(
    "Prevails over the usual hours{if beaten.is_empty() { "" } else { ", and those for {others}" }}"
  )
}

// A sentence for each occasion that gives a clause hours, to follow those about the usual ones.
pub fn on_occasions(license: License, clause: Clause) -> Text {
  sentences = license.schedule_of(clause).occasional.map(given => {
    dates = license.occasions.get(given.occasion).map(it => phrases.dates(it.first, it.last))
    on_occasion(names.occasion(license, given.occasion), dates, given.lines)
  })

  sentences.join("")
}

// An occasion that has been deleted has no dates.
pub fn on_occasion(name: Str, dates: Text?, lines: [Period]) -> Text {
  whose = if dates is some(known) { "{name}, {known}" } else { "[deleted: {name}]" }
  " {whose}: {phrases.when(lines)}."
}

// A reader who looks down the margin for a printed number finds the condition that was meant, and
// no other.
pub proof fn a_printed_number_leads_to_its_target(license: License, target: Id, other: Id) {
  require license.conditions.has(target) and license.conditions.has(other)
  claim (print(license, :condition(target)) == names.label(license, :condition(other)))
    == (other == target)
}

// The number that's printed after a reordering leads to the same condition as the one before it
// did.
pub proof fn printed_numbers_follow_a_reordering(before: License, after: License, target: Id) {
  require is_permutation(after.conditions.items, before.conditions.items)
  require before.conditions.has(target)
  claim print(before, :condition(target)).to_int() is some(was)
    and print(after, :condition(target)).to_int() is some(now)
    and after.conditions.items[now - 1] == before.conditions.items[was - 1]
}
