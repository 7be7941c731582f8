// All that's kept about one venue, in the browser or in a file.
import json { Json }
import time
import ./license { Condition, License }
import ./problems
import ./soundness
import ./terms
import ./wording

pub data Issue { license: License, date: time.Date }

pub data Casefile { draft: License, last_issue: Issue? = none }
pub Casefile is Json

// Opens a file, unless it has hours that the page could never have written.
pub fn Casefile.open(text: Str) -> Casefile? {
  opened = try decode(text)
  if without_stray_hours(opened) == opened { opened } else { none }
}

// Opens what the browser holds. An earlier version may have saved stray hours there, from a file
// that it should have refused, and the rest of that work mustn't be lost.
pub fn Casefile.resume(text: Str) -> Casefile? { without_stray_hours(try decode(text)) }

// An issue that had any is left out, since no certificate could read as it did.
fn without_stray_hours(saved: Casefile) -> Casefile {
  is_issue_stray = saved.last_issue is some(it) and it.license.without_stray_hours() != it.license
  Casefile {
    draft: saved.draft.without_stray_hours(),
    last_issue: if is_issue_stray { none } else { saved.last_issue },
  }
}

// Reads what was saved, perhaps by a version of the page that found fewer references. The last
// issue is reread too, so that a draft which hasn't changed still equals it.
fn decode(text: Str) -> Casefile? {
  var opened = try json.try_decode<Casefile>(text)
  reread(edit opened.draft)
  if edit opened.last_issue is some(issue) { reread(edit issue.license) }
  opened
}

fn reread(edit license: License) {
  license.conditions = license.conditions.revised(it => Condition {
    ..it,
    wording: wording.reread(license, it.wording),
  })
}

// Names what a license still needs before it can be issued. None of it is a conflict.
pub fn missing(license: License) -> List<Text> {
  claim result.is_empty() == soundness.is_complete(license)

  given = license.particulars
  var found = List<Text>()
  if given.venue.is_blank() { found.push("a venue") }
  if given.address.is_blank() { found.push("an address") }
  if given.holder.is_blank() { found.push("a license holder") }
  if given.number.is_blank() { found.push("a license number") }
  if license.permissions.items.is_empty() { found.push("a permitted activity") }
  found
}

// Records the draft as the license in force, unless it has a problem or something is missing.
pub fn Casefile.issue(edit self, date: time.Date) -> Bool {
  claim result == (soundness.is_sound(old @draft) and soundness.is_complete(old @draft))
  claim if not result { identical(self, old self) }
  claim if result {
    identical(self, Casefile { draft: old @draft, last_issue: Issue { license: old @draft, date } })
  }

  if not problems.find(@draft).is_empty() or not missing(@draft).is_empty() { return false }
  @last_issue = Issue { license: @draft, date }
  true
}

// The date on which the draft was issued. It's none while the draft's terms differ from the
// issue's, or it has a problem, as it may if an earlier version of the page issued it.
pub fn Casefile.issue_date(self) -> time.Date? {
  // No certificate has both a date and the stamp.
  claim result is none or not problems.assess(@draft).is_draft
  claim if @is_as_issued() and soundness.is_sound(@draft) { result == @last_issue?.date }

  if @is_as_issued() and problems.find(@draft).is_empty() { @last_issue?.date } else { none }
}

pub fn Casefile.is_as_issued(self) -> Bool {
  @last_issue is some(issue) and terms.are_same(issue.license, @draft)
}
