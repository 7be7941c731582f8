// All that's kept about one venue, in the browser or in a file.
import json { Json }
import time
import ./license { Condition, License }
import ./problems
import ./soundness
import ./wording

pub data Issue { license: License, date: time.Date }

pub data Casefile { draft: License, last_issue: Issue? = none }
pub Casefile is Json

// Opens what was saved, perhaps by a version of the page that found fewer references. The last
// issue is reread too, so that a draft which hasn't changed still equals it.
pub fn Casefile.open(text: Str) -> Casefile? {
  var opened = try json.try_decode<Casefile>(text)
  reread(edit opened.draft)
  if edit opened.last_issue is some(issue) { reread(edit issue.license) }
  opened
}

fn reread(edit license: License) {
  for it in copy license.conditions.items {
    license.conditions.update(Condition { ..it, wording: wording.reread(license, it.wording) })
  }

  for it in copy license.conditions.deleted {
    license.conditions.update_deleted(Condition {
      ..it,
      wording: wording.reread(license, it.wording),
    })
  }
}

// Records the draft as the license in force, unless it has a problem.
pub fn Casefile.issue(edit self, date: time.Date) -> Bool {
  claim result == soundness.is_sound(old @draft)
  claim if not result { identical(self, old self) }
  claim if result {
    identical(self, Casefile { draft: old @draft, last_issue: Issue { license: old @draft, date } })
  }

  if not problems.find(@draft).is_empty() { return false }
  @last_issue = Issue { license: @draft, date }
  true
}

// The date on which the draft was issued. It's none once the draft has been changed.
pub fn Casefile.issue_date(self) -> time.Date? {
  if @last_issue is some(issue) and issue.license == @draft { issue.date } else { none }
}
