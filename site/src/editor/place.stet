// Where the officer is in the editor.
import ../desk
import ../rules/license { Clause }
import ../rules/names

pub table Section | label: Str {
  premises        | "Premises"
  areas           | "Areas"
  activities      | "Activities"
  conditions      | "Conditions"
  occasions       | "Occasions"
}

pub fn section_of(clause: Clause) -> Section {
  match clause {
    :opening => :premises
    :area(_) => :areas
    :permission(_) => :activities
    :condition(_) => :conditions
  }
}

// The card that's unfolded. The editor starts at the first problem, if there is one.
pub var open: Clause? = desk.problems.first()?.clause
pub var section = section_of(@open else :opening)

pub fn show(chosen: Section) { @section = chosen }

pub fn toggle(clause: Clause) {
  @open = if @open == clause { none } else { clause }
}

pub fn go_to(clause: Clause) {
  @section = section_of(clause)
  @open = clause

  label = names.label(desk.license, clause)
  Window.focus("edit-{label}")
  Window.scroll_into_view("edit-{label}")
}
