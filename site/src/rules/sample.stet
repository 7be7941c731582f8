// The sample venue, before and after its latest hearing.
import time
import ./casefile { Casefile, Issue }
import ./hours { Period }
import ./license { Activity, Area, Condition, License, Particulars, Permission }
import ./roll { Id }
import ./stock
import ./week { Day, Time, clock }

const main_bar = 1
const cellar = 2
const terrace = 3
const roof_garden = 4

const midweek: List<Day> = [:monday, :tuesday, :wednesday, :thursday]
const weekend: List<Day> = [:friday, :saturday]

pub fn casefile() -> Casefile {
  date = time.Date.parse("2025-03-14") else panic("this is a date")
  Casefile { draft: patched(), last_issue: Issue { license: issued(), date } }
}

// The license as it was last issued.
pub fn issued() -> License {
  var license = License {
    particulars: Particulars {
      venue: "The Eel & Lantern",
      address: "14 Chandlers’ Quay, Tollmouth",
      holder: "Okafor & Daughters Ltd",
      supervisor: "Marguerite Okafor",
      number: "TOL/0417",
      hearing: time.Date.parse("2025-03-11"),
    },
    opening: [
      period(midweek, clock(11), half_past(23)),
      period(weekend, clock(11), clock(2)),
      period([:sunday], clock(12), clock(1)),
    ],
  }

  license.areas.add(Area { id: main_bar, name: "Main Bar", capacity: 120 })
  license.areas.add(Area { id: cellar, name: "Cellar", capacity: 80 })
  license.areas.add(Area { id: terrace, name: "Terrace", is_outdoors: true, capacity: 40 })
  license.areas.add(Area { id: roof_garden, name: "Roof Garden", is_outdoors: true, capacity: 25 })
  add_permissions(edit license)
  add_conditions(edit license)
  license
}

// The same license after a hurried patch. Saturday's music now runs past closing, and the Roof
// Garden has gone but a condition about it hasn't.
pub fn patched() -> License {
  var license = issued()
  license.particulars.hearing = time.Date.parse("2027-01-05")
  license.areas.delete(roof_garden)
  license.permissions.update(Permission {
    ..license.permissions.items[1],
    hours: [period([:friday], clock(19), clock(0)), period([:saturday], clock(19), half_past(2))],
  })

  license
}

fn add_permissions(edit license: License) {
  bar_hours = [
    period(midweek, clock(11), clock(23)),
    period(weekend, clock(11), half_past(1)),
    period([:sunday], clock(12), half_past(0)),
  ]

  permit(edit license, :alcohol, [main_bar, cellar, terrace], bar_hours)
  permit(edit license, :live_music, [main_bar, cellar], [period(weekend, clock(19), clock(0))])
  permit(
    edit license,
    :recorded_music,
    [main_bar, terrace],
    [period(Day.all, clock(12), clock(23))],
  )
  permit(edit license, :dancing, [cellar], [period(weekend, clock(21), half_past(1))])
}

fn add_conditions(edit license: License) {
  for code in ["C1", "D1", "D2", "D3"] { stock.adopt(edit license, code) }

  curfew = stock.adopt(edit license, "N1")
  license.conditions.add(Condition {
    id: license.conditions.next_id,
    title: "Furniture",
    wording: [
      :words("When the "),
      :area(terrace),
      :words(" closes under condition "),
      :condition(curfew),
      :words(", its tables shall be stacked and chained."),
    ],
  })

  stock.adopt(edit license, "N2")
  license.conditions.add(Condition {
    id: license.conditions.next_id,
    title: "Cellar stairs",
    effect: :limit(60),
    area: cellar,
    hours: [period(weekend, clock(0), clock(2))],
  })

  license.conditions.add(Condition {
    id: license.conditions.next_id,
    title: "Parapet",
    area: roof_garden,
    wording: [:words("No drinks shall be left on the parapet.")],
  })
}

fn permit(edit license: License, activity: Activity, areas: [Id], hours: [Period]) {
  license.permissions.add(Permission { id: license.permissions.next_id, activity, areas, hours })
}

fn period(days: [Day], from: Time, until: Time) -> Period { Period { days, from, until } }

fn half_past(hour: Int) -> Time { clock(hour, minute: 30) }
