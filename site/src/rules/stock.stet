// The town's standard conditions.
import ./hours { Period, nightly }
import ./license { Condition, Effect, License, Piece }
import ./roll { Id }
import ./town
import ./week { clock }

pub data Standard {
  key code: Text,
  topic: Text,
  title: Text,
  wording: Text = "",  // A "#" stands for the number of the condition that it cites.
  cites: Text? = none,
  effect: Effect = :duty,
  hours: List<Period>? = none,
  is_for_outdoors: Bool = false,
}

fn weekends(from: Int, until: Int) -> Period {
  Period { days: [:friday, :saturday], from: clock(from), until: clock(until) }
}

pub const all: List<Standard> = [
  Standard {
    code: town.proof_of_age_code,
    topic: "Children",
    title: "Proof of age",
    wording: "Anyone who appears to be under 25 shall show photographic proof of age before being served alcohol.",
  },
  Standard {
    code: "C2",
    topic: "Children",
    title: "Refusals book",
    wording: "Each sale refused under condition # shall be entered in a book kept behind the bar.",
    cites: town.proof_of_age_code,
  },
  Standard {
    code: "C3",
    topic: "Children",
    title: "Adults only",
    wording: "Nobody under 18 shall remain on the premises.",
    hours: [nightly(21, 6)],
  },
  Standard {
    code: town.door_staff_code,
    topic: "Disorder",
    title: "Door staff",
    wording: "Two registered door supervisors shall be on duty while the premises are open.",
    hours: [weekends(21, 3)],
  },
  Standard {
    code: "D2",
    topic: "Disorder",
    title: "Door register",
    wording: "The supervisors required by condition # shall sign a register at the start of each shift.",
    cites: town.door_staff_code,
  },
  Standard {
    code: "D3",
    topic: "Disorder",
    title: "Last entry",
    wording: "No customer shall be admitted or readmitted.",
    hours: [weekends(1, 3)],
  },
  Standard {
    code: "D4",
    topic: "Disorder",
    title: "Cameras",
    wording: "Cameras shall cover each entrance, and their recordings shall be kept for 31 days.",
  },
  Standard {
    code: "N1",
    topic: "Nuisance",
    title: "Outdoor curfew",
    effect: :shut,
    hours: [nightly(22, 9)],
    is_for_outdoors: true,
  },
  Standard {
    code: "N2",
    topic: "Nuisance",
    title: "Outdoor speakers",
    effect: :ban(:recorded_music),
    hours: [nightly(20, 9)],
    is_for_outdoors: true,
  },
  Standard {
    code: "N3",
    topic: "Nuisance",
    title: "Windows closed",
    wording: "Windows and outer doors shall be kept closed, except to let people in and out.",
    hours: [nightly(22, 3)],
  },
  Standard {
    code: "N4",
    topic: "Nuisance",
    title: "Bottles",
    wording: "No bottles shall be emptied into outside bins.",
    hours: [nightly(23, 7)],
  },
  Standard {
    code: "N5",
    topic: "Nuisance",
    title: "Noise limiter",
    wording: "Amplified sound shall pass through a limiter set and sealed by the Borough.",
  },
  Standard {
    code: "S1",
    topic: "Safety",
    title: "Late capacity",
    effect: :limit(60),
    hours: [weekends(0, 3)],
  },
  Standard {
    code: "S2",
    topic: "Safety",
    title: "No glass",
    wording: "Drinks shall be served in shatterproof cups.",
    is_for_outdoors: true,
  },
  Standard {
    code: "S3",
    topic: "Safety",
    title: "Quayside lifebuoy",
    wording: "A lifebuoy and throwing line shall be kept at the door nearest the water.",
  },
]

pub fn get(code: Str) -> Standard {
  all.first_where(standard => standard.code == code)
    else panic("no standard condition has this code")
}

pub fn find_in(license: License, code: Str) -> Id? {
  license.conditions.items.first_where(condition => condition.stock_code == code)?.id
}

// Adds a standard condition, after the one that it cites if the license doesn't have that yet. One
// that's meant for outdoors is given the first outdoor area that lacks it.
pub fn adopt(edit license: License, code: Str) -> ignorable Id {
  standard = get(code)
  var wording: List<Piece> = [:words(standard.wording)]
  if standard.cites is some(cited) {
    target = find_in(license, cited) else adopt(edit license, cited)
    (before, after) = standard.wording.cut('#')
    wording = [:words(before), :condition(target), :words(after else "")]
  }

  id = license.conditions.next_id
  license.conditions.add(Condition {
    id,
    title: standard.title,
    effect: standard.effect,
    area: if standard.is_for_outdoors { outdoors_without(license, code) } else { none },
    hours: standard.hours,
    wording,
    stock_code: code,
  })

  id
}

// Whether the license has a use for one more of this condition.
pub fn suits(license: License, code: Str) -> Bool {
  if get(code).is_for_outdoors { return outdoors_without(license, code) is not none }
  find_in(license, code) is none
}

fn outdoors_without(license: License, code: Str) -> Id? {
  adopted = license.conditions.items.filter(condition => condition.stock_code == code)
  license.areas.items.first_where(
    area => area.is_outdoors and not adopted.any(it => it.area == area.id)
  )?.id
}
