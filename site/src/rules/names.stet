// What the clauses are called. Every label is worked out from the present order.
import ./license { Area, Clause, Condition, License, Piece }
import ./occasions { Occasion }
import ./roll { Id }

// Gives "H" for the opening hours, "A2" for an area, "P1" for a permission or "7" for a condition.
pub fn label(license: License, clause: Clause) -> Text {
  (prefix, number) = match clause {
    :opening => return "H"
    :area(id) => ("A", license.areas.number(id))
    :permission(id) => ("P", license.permissions.number(id))
    :condition(id) => ("", license.conditions.number(id))
  }

  if number is some(found) { "{prefix}{found}" } else { "–" }
}

// Gives a name that's unique in the license, such as "condition 7".
pub fn full(license: License, clause: Clause) -> Text {
  match clause {
    :opening => "opening hours"
    :area(_) => "area {label(license, clause)}"
    :permission(_) => "activity {label(license, clause)}"
    :condition(_) => "condition {label(license, clause)}"
  }
}

// A deleted area or condition keeps its title.
pub fn title(license: License, clause: Clause) -> Text {
  match clause {
    :opening => "Opening hours"
    :area(id) => area(license, id)
    :permission(id) => if license.permissions.get(id) is some(it) { it.activity.label } else { "" }
    :condition(id) => condition(license, id)
  }
}

// Areas that share a name are told apart by their labels.
pub fn area(license: License, id: Id) -> Text {
  name = unlabeled_area(license, id)
  is_shared = license.areas.has(id) and license.areas.items.count(it => given_name(it) == name) > 1
  if is_shared { "{name} ({label(license, :area(id))})" } else { name }
}

pub fn unlabeled_area(license: License, id: Id) -> Text {
  found = license.areas.get(id) else license.areas.get_deleted(id)
  if found is some(it) {
    given_name(it)
  } else {
    left_behind(license, :area(id)) else "Unknown area"
  }
}

fn given_name(found: Area) -> Text { tidy(found.name, "Unnamed area") }

// Gives "O2" for the second occasion that was added.
pub fn occasion_label(license: License, id: Id) -> Text {
  "O{license.occasions.items.count(it => it.id <= id)}"
}

// A deleted occasion keeps its name. Those that share one are told apart by their labels.
pub fn occasion(license: License, id: Id) -> Text {
  all = license.occasions
  name = occasion_name(all.get(id) else (all.get_deleted(id) else return "Unknown occasion"))
  is_shared = all.has(id) and all.items.count(it => occasion_name(it) == name) > 1
  if is_shared { "{name} ({occasion_label(license, id)})" } else { name }
}

fn occasion_name(found: Occasion) -> Text { tidy(found.name, "Unnamed occasion") }

fn condition(license: License, id: Id) -> Text {
  found = license.conditions.get(id) else license.conditions.get_deleted(id)
  if found is some(it) { return tidy(it.title, "Untitled") }
  left_behind(license, :condition(id)) else "Unknown"
}

fn left_behind(license: License, reference: Piece) -> Text? {
  license.left_behind
    .first_where(it => it.reference == reference)
    .map(it => tidy(it.name, "Unknown"))
}

// Square brackets mark a reference, so a name can't have any of its own.
fn tidy(name: Str, if_blank: Str) -> Text {
  if name.is_blank() { if_blank } else { name.trim().replace("[", "(").replace("]", ")") }
}
