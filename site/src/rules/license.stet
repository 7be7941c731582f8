// What a license is made of. It's plain data that may contradict itself, since the officer has to
// be able to write a mistake before she's told of it.
import json { Json }
import time
import ./calendar { Instant }
import ./hours { Period }
import ./meaning
import ./occasions { Occasion }
import ./roll { Id, Identified, Roll }
import ./schedule { OccasionHours, Schedule }

pub table Activity | label: Str        | noun: Str             | is_music: Bool {
  alcohol          | "Sale of alcohol" | "the sale of alcohol" | false
  live_music       | "Live music"      | "live music"          | true
  recorded_music   | "Recorded music"  | "recorded music"      | true
  dancing          | "Dancing"         | "dancing"             | false
  films            | "Film screening"  | "film screening"      | false
  late_food        | "Late hot food"   | "late hot food"       | false
}

// The form has five boxes for a number of people.
pub type Headcount = Int where 0 <= it <= 99_999, "Enter a number of people, up to 99,999."

pub data Particulars {
  venue: Text = "",
  address: Text = "",
  holder: Text = "",
  supervisor: Text = "",
  number: Text = "",
  hearing: time.Date? = none,
}

pub data Area { key id: Id, name: Text = "", is_outdoors: Bool = false, capacity: Headcount = 50 }

// Leave to carry on one activity in some areas.
pub data Permission {
  key id: Id,
  activity: Activity,
  areas: List<Id>,
  hours: List<Period>,
  occasional: List<OccasionHours> = [],
}

// What a condition does while it's in force. A duty is only what its wording says.
pub type Effect = duty | shut | ban(Activity) | limit(Headcount)

// A piece of a condition's wording.
pub type Piece =
  | words(Text)
  | area(Id)
  | condition(Id)
  | unmatched(Text)  // It was written as a reference, but named nothing.
  | range(Text)      // The end of "conditions 2 to 5", whose meaning a reordering would change.
  | unlinked(Text)   // The 3 of "condition 2, 3", which may or may not be a condition's number.

// Whether it was looked up when it was typed, so that an edit has to keep what was found. The other
// pieces are known by their text alone, even those that are flagged as broken references.
pub fn Piece.is_looked_up(self) -> Bool { self is :area(_) | :condition(_) | :unmatched(_) }

pub data Condition {
  key id: Id,
  title: Text = "",
  effect: Effect = :duty,
  area: Id? = none,                      // None is the whole premises.
  hours: List<Period>? = none,           // None is at all times.
  occasional: List<OccasionHours> = [],  // These only count beside set hours.
  wording: List<Piece> = [],
  stock_code: Text? = none,  // The standard condition that it began as.
}

// An area or a condition of another license, which a borrowed condition refers to. Only its name is
// kept, under an id that no clause of this license will ever have.
pub data LeftBehind { reference: Piece, name: Text }

pub data License {
  particulars: Particulars = Particulars {},
  opening: List<Period> = [],
  occasional_opening: List<OccasionHours> = [],
  areas: Roll<Area> = Roll(),
  permissions: Roll<Permission> = Roll(),
  conditions: Roll<Condition> = Roll(),
  occasions: Roll<Occasion> = Roll(),
  left_behind: List<LeftBehind> = [],
}

pub License is Json

pub Area is Identified {
  fn id(self) -> Id { @id }
}

pub Permission is Identified {
  fn id(self) -> Id { @id }
}

pub Condition is Identified {
  fn id(self) -> Id { @id }
}

// A part of the license that can be cited, lit up or flagged.
pub type Clause = opening | area(Id) | permission(Id) | condition(Id)

pub fn Condition.is_in_force(self, now: Instant) -> Bool {
  claim result == meaning.is_in_force(self, now)

  if @schedule() is some(schedule) { schedule.covers(now) } else { true }
}

pub fn Condition.reaches(self, area: Id) -> Bool { @area is none or @area == area }

pub fn Condition.governs(self, area: Id, now: Instant) -> Bool {
  claim result == meaning.governs(self, area, now)

  @reaches(area) and @is_in_force(now)
}

// A standard condition may be reworded to suit a venue, but doesn't count once it has been emptied.
pub fn Condition.is_standard(self, code: Str) -> Bool {
  claim result == meaning.is_standard(self, code)

  @stock_code == code and @wording.any(piece => piece is :words(text) and not text.is_blank())
}

// Its wording, along with the area that it's about.
pub fn Condition.mentions(self) -> List<Piece> {
  if @area is some(id) { @wording + [Piece.area(id)] } else { @wording }
}

pub fn Permission.grants(self, activity: Activity, area: Id, now: Instant) -> Bool {
  claim result == meaning.grants(self, activity, area, now)

  @activity == activity and @areas.has(area) and @schedule().covers(now)
}

// They're in the order that the certificate has them.
pub fn License.clauses(self) -> List<Clause> {
  [Clause.opening]
    + @areas.items.map(it => Clause.area(it.id))
    + @permissions.items.map(it => Clause.permission(it.id))
    + @conditions.items.map(it => Clause.condition(it.id))
}

pub fn License.total_capacity(self) -> Int { @areas.items.sum(area => area.capacity) }

pub fn License.is_left_behind(self, reference: Piece) -> Bool {
  @left_behind.any(it => it.reference == reference)
}

// They're in the order that they were added, which deleting and restoring one doesn't change.
pub fn License.occasions_in_order(self) -> List<Occasion> {
  @occasions.items.sorted_by(it => it.id)
}

pub fn License.opening_schedule(self) -> Schedule {
  Schedule { usual: @opening, occasional: @occasional_opening }
}

pub fn Permission.schedule(self) -> Schedule { Schedule { usual: @hours, occasional: @occasional } }

// It's none for a condition that holds at all times.
pub fn Condition.schedule(self) -> Schedule? {
  if @hours is some(usual) { Schedule { usual, occasional: @occasional } } else { none }
}

pub fn License.schedule_of(self, clause: Clause) -> Schedule {
  empty = Schedule { usual: [], occasional: [] }
  match clause {
    :opening => @opening_schedule()
    :area(_) => empty
    :permission(id) => if @permissions.get(id) is some(it) { it.schedule() } else { empty }
    :condition(id) => if @conditions.get(id) is some(it) { it.schedule() else empty } else { empty }
  }
}

// The occasions that give a clause hours, apart from any that are deleted.
pub fn License.occasions_of(self, clause: Clause) -> List<Occasion> {
  schedule = @schedule_of(clause)
  @occasions_in_order().filter(it => schedule.has(it.id))
}

pub fn License.hours_of(self, clause: Clause, occasion: Id? = none) -> List<Period> {
  @schedule_of(clause).lines_of(occasion)
}

// Sets a clause's usual hours, or its hours for an occasion. A condition has set hours from then
// on.
pub fn License.set_hours(
  edit self,
  clause: Clause,
  take lines: List<Period>,
  occasion: Id? = none,
) {
  was = @schedule_of(clause)
  id = occasion else return @set_schedule(clause, lines, was.occasional)
  @set_schedule(clause, was.usual, was.sets_with(id, lines))
}

// The clause goes back to its usual hours on that occasion.
pub fn License.remove_hours(edit self, clause: Clause, occasion: Id) {
  was = @schedule_of(clause)
  if was.has(occasion) { @set_schedule(clause, was.usual, was.sets_without(occasion)) }
}

fn License.set_schedule(
  edit self,
  clause: Clause,
  take hours: List<Period>,
  take occasional: List<OccasionHours>,
) {
  match clause {
    :opening => (@opening, @occasional_opening) = (hours, occasional)
    :area(_) => {}
    :permission(id) =>
      @permissions.update(Permission { ..(@permissions.get(id) else return), hours, occasional })
    :condition(id) =>
      @conditions.update(Condition { ..(@conditions.get(id) else return), hours, occasional })
  }
}

// Hours are stray if their occasion isn't even among the deleted ones, or their clause has an
// earlier set for it. They're never in force.
pub fn License.without_stray_hours(self) -> License {
  License {
    ..self,
    occasional_opening: @proper_sets(@occasional_opening),
    permissions: @permissions.revised(it => Permission {
      ..it,
      occasional: @proper_sets(it.occasional),
    }),
    conditions: @conditions.revised(it => Condition {
      ..it,
      occasional: @proper_sets(it.occasional),
    }),
  }
}

fn License.proper_sets(self, sets: [OccasionHours]) -> List<OccasionHours> {
  var kept = List<OccasionHours>()
  for given in sets {
    id = given.occasion
    is_known = @occasions.has(id) or @occasions.get_deleted(id) is not none
    if is_known and not kept.any(it => it.occasion == id) { kept.push(given) }
  }

  kept
}

pub fn License.delete(edit self, clause: Clause) {
  match clause {
    :opening => {}  // Every license has them.
    :area(id) => @areas.delete(id)
    :permission(id) => @permissions.delete(id)
    :condition(id) => @conditions.delete(id)
  }
}
