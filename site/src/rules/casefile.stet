// All that's kept about one venue, in the browser or in a file.
import json { Json }
import time
import ./license { License }
import ./problems
import ./soundness

pub data Issue { license: License, date: time.Date }

pub data Casefile { draft: License, last_issue: Issue? = none }
pub Casefile is Json

// Records the draft as the license in force, unless it has a problem.
pub fn Casefile.issue(edit self, date: time.Date) -> Bool {
  claim result == soundness.is_sound(old @draft)
  claim if not result { identical(self, old self) }

  if not problems.find(@draft).is_empty() { return false }
  @last_issue = Issue { license: @draft, date }
  true
}

// The date on which the draft was issued. It's none once the draft has been changed.
pub fn Casefile.issue_date(self) -> time.Date? {
  if @last_issue is some(issue) and issue.license == @draft { issue.date } else { none }
}
