// The license that's being drafted.
import ./rules/license { License }
import ./rules/problems { find }
import ./rules/sample

pub var license = sample.patched()

pub live problems = find(@license)
pub live is_draft = not @problems.is_empty()

pub fn change(make_change: fn(edit License)) { make_change(edit @license) }
