// What the certificate says in its ruled rows. It's drawn from these, and terms.stet compares them
// with the last issue's to decide whether it has a date.
import ./hours { Period }
import ./license { Clause, Headcount, License, Piece }
import ./names
import ./phrases
import ./problems
import ./prose
import ./roll { Id }
import ./schedule { OccasionHours }

pub data Row {
  key clause: Clause,
  label: Text,
  heading: Text,               // It's empty for a condition with no title.
  room: Room? = none,          // Only an area has one.
  pieces: List<Printed> = [],  // An activity's areas, or a condition's wording.
  usual: List<Period> = [],    // A condition's usual hours are in its wording.
  occasional: List<OccasionRow>,
}

pub data Room { is_outdoors: Bool, capacity: Headcount }

pub data Printed { text: Text, is_broken: Bool }

// An occasion that has been deleted has no dates, and prevails over nothing.
pub data OccasionRow {
  occasion: Id,
  name: Text,
  dates: Text? = none,
  precedence: Text? = none,
  lines: List<Period>,
}

pub fn of(license: License) -> List<Row> { license.clauses().map(it => row_of(license, it)) }

fn row_of(license: License, clause: Clause) -> Row {
  label = names.label(license, clause)
  schedule = license.schedule_of(clause)
  occasional = schedule.occasional.map(it => occasion_row(license, clause, it))
  match clause {
    :opening => Row {
      clause,
      label,
      heading: "Open to the public",
      usual: schedule.usual,
      occasional,
    }
    :area(id) => {
      area = license.areas.get(id) else panic("it's one of the license's clauses")
      room = Room { is_outdoors: area.is_outdoors, capacity: area.capacity }
      Row { clause, label, heading: names.area(license, id), room, occasional }
    }
    :permission(id) => {
      permission = license.permissions.get(id) else panic("it's one of the license's clauses")
      pieces = permission.areas.map(area => printed(license, :area(area)))
      Row {
        clause,
        label,
        heading: permission.activity.label,
        pieces,
        usual: schedule.usual,
        occasional,
      }
    }
    :condition(id) => {
      condition = license.conditions.get(id) else panic("it's one of the license's clauses")
      pieces = prose.pieces(license, condition).map(piece => printed(license, piece))
      Row { clause, label, heading: prose.heading(condition) else "", pieces, occasional }
    }
  }
}

fn printed(license: License, piece: Piece) -> Printed {
  Printed { text: prose.print(license, piece), is_broken: problems.is_broken(license, piece) }
}

fn occasion_row(license: License, clause: Clause, given: OccasionHours) -> OccasionRow {
  id = given.occasion
  row = OccasionRow { occasion: id, name: names.occasion(license, id), lines: given.lines }
  occasion = license.occasions.get(id) else return row
  OccasionRow {
    ..row,
    dates: phrases.dates(occasion.first, occasion.last),
    precedence: prose.precedence(license, clause, occasion),
  }
}
