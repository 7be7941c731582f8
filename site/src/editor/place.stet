// Where the officer is in the editor.
import ../rules/license { Clause }

pub table Section | label: Str {
  premises        | "Premises"
  areas           | "Areas"
  activities      | "Activities"
  conditions      | "Conditions"
}

pub fn section_of(clause: Clause) -> Section {
  match clause {
    :opening => :premises
    :area(_) => :areas
    :permission(_) => :activities
    :condition(_) => :conditions
  }
}

pub var section = Section.premises

pub fn show(chosen: Section) { @section = chosen }
