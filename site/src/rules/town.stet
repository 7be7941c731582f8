// The Borough of Tollmouth and its bylaws, all of which are invented.
import ./hours { nightly }

pub const name = "Borough of Tollmouth"

pub table Bylaw | number: Int | title: Str         | text: Str {
  dead_hours    | 1           | "Dead hours"       | "No opening hours shall fall between 03:00 and 06:00."
  drinking_up   | 2           | "Drinking-up time" | "The sale of alcohol shall end at least 30 minutes before the premises close."
  outdoor_music | 3           | "Quiet streets"    | "There shall be no music outdoors between 22:00 and 09:00."
  proof_of_age  | 4           | "Proof of age"     | "A license to sell alcohol shall carry the standard Proof of age condition, wherever and whenever it is sold."
  door_staff    | 5           | "Late doors"       | "Premises open after 01:00 shall carry the standard Door staff condition, for the whole premises, until they close."
}

// The codes of the standard conditions that the bylaws ask for.
pub const proof_of_age_code = "C1"
pub const door_staff_code = "D1"

pub const dead_hours = nightly(3, 6)
pub const quiet_hours = nightly(22, 9)
pub const door_staff_hours = nightly(1, 6)
