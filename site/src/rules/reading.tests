import ./fixtures { bar, daily, impose, permit, tavern, terrace, weekly }
import ./week { Day, Time, clock }

fn usually(day: Day, time: Time) -> Instant { Instant { quarter: week.at(day, time) } }

fn cited(reading: Reading) -> List<(Clause, Role)> {
  reading.citations.map(it => (it.clause, it.role))
}

test "after midnight there's music indoors, with the terrace shut" {
  var license = tavern()
  permit(edit license, :live_music, [bar, terrace], weekly([:sunday], 19, 1))
  permit(edit license, :films, [terrace], daily(19, 1))
  impose(edit license, :shut, area: terrace, hours: daily(22, 9))
  impose(edit license, :duty)
  impose(edit license, :duty, hours: daily(23, 7))

  reading = read_off(license, usually(:monday, clock(0, minute: 30)))
  expect reading.is_open and reading.capacity == 80
  expect reading.areas == [
    AreaReading { id: bar, is_open: true, capacity: 80, allowed: [:live_music], barred: [] },
    AreaReading { id: terrace, is_open: false, capacity: 0, allowed: [], barred: [] },
  ]
  expect cited(reading) == [
    (:opening, :allows), (:permission(1), :allows), (:condition(1), :restricts),
    (:condition(3), :requires),
  ]
  expect read_off(license, usually(:sunday, clock(0, minute: 30))).areas[0].allowed.is_empty()
}

test "nothing is allowed after closing, but a duty can still hold" {
  var license = tavern()
  permit(edit license, :live_music, [bar], daily(19, 3))
  impose(edit license, :shut, area: terrace, hours: daily(22, 9))
  impose(edit license, :duty, hours: daily(23, 7))

  reading = read_off(license, usually(:friday, clock(1)))
  expect not reading.is_open and reading.capacity == 0
  expect reading.areas.all(area => area.allowed.is_empty() and area.barred.is_empty())
  expect cited(reading) == [(:opening, :restricts), (:condition(2), :requires)]
}

test "a ban is cited only while it stops something" {
  var license = tavern()
  permit(edit license, :dancing, [bar, terrace], daily(19, 23))
  impose(edit license, :ban(:dancing), area: terrace)

  evening = read_off(license, usually(:friday, clock(20)))
  expect evening.areas[0].allowed == [:dancing] and evening.areas[1].barred == [:dancing]
  expect evening.role_of(:condition(1)) == :restricts
  expect read_off(license, usually(:friday, clock(13))).role_of(:condition(1)) is none
}

test "the lowest limit holds, and a limit on the premises caps the total" {
  var license = tavern()
  impose(edit license, :limit(70), area: bar)
  impose(edit license, :limit(60), area: bar, hours: daily(20, 1))
  impose(edit license, :limit(85), hours: daily(22, 1))

  evening = read_off(license, usually(:friday, clock(21)))
  expect evening.capacity == 90 and evening.areas.map(area => area.capacity) == [60, 30]
  expect cited(evening) == [(:opening, :allows), (:condition(2), :restricts)]
  night = read_off(license, usually(:friday, clock(23)))
  expect night.capacity == 85 and night.role_of(:condition(3)) == :restricts
}

test "a condition about a deleted area doesn't spread to the others" {
  var license = tavern()
  impose(edit license, :shut, area: terrace)
  license.areas.delete(terrace)
  reading = read_off(license, usually(:friday, clock(21)))
  expect reading.areas.map(area => area.is_open) == [true]
  expect cited(reading) == [(:opening, :allows)]
}
