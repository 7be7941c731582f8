import ./fixtures { bar, impose, permit, tavern, terrace }
import ./hours { Period }
import ./problems { find }
import ./reading { read_off }

fn is_drawn(drawn: [Bar], position: Int) -> Bool {
  drawn.any(it => it.start <= position < it.start + it.length)
}

test "under the needle, the strip shows what the reading says and marks each conflict" (
  opening: [Period; 2],
  permitted: [Period; 2],
  restricted: [Period; 3],
) {
  var license = License { ..tavern(), opening }
  permit(edit license, :live_music, [bar, terrace], permitted)
  impose(edit license, :shut, hours: [restricted[0]])
  impose(edit license, :shut, area: terrace, hours: restricted[1..])
  impose(edit license, :ban(:live_music), area: bar, hours: [restricted[2]])

  found = find(license)
  lanes = of(license, found)
  for position in 0..672 {
    now = (position + 24) % 672
    seen = read_off(license, Instant { quarter: now })
    has_music = seen.areas.any(area => area.allowed.has(:live_music))
    expect lanes.map(lane => is_drawn(lane.bars, position))
      == [seen.is_open, seen.areas[0].is_open, seen.areas[1].is_open, has_music]

    at_fault = found.filter(it => it.times.has(now)).map(it => it.clause)
    expect lanes.map(lane => is_drawn(lane.conflicts, position)) == [
      at_fault.has(:opening) or at_fault.has(:condition(1)),
      at_fault.has(:condition(3)),
      at_fault.has(:condition(2)),
      at_fault.has(:permission(1)),
    ]
  }
}

test "on a date, the strip shows that date's reading and conflicts" (seed: u32, wait: u8) {
  set_time_limit(2m)
  license = fixtures.drawn(seed)
  found = find(license)
  runs = fixtures.runs_of_dates()
  monday = runs[wait % runs.size][6].monday()
  lanes = of(license, found, monday: monday)
  for position in 0..672 {
    day = monday.plus_days(position / 96) else panic("this is a date")
    now = Instant {
      quarter: (position + 24) % 672,
      setting: calendar.setting_on(license.occasions.items, day),
    }

    seen = read_off(license, now)
    activities =
      [Activity.alcohol, :live_music].map(it => seen.areas.any(area => area.allowed.has(it)))
    expect lanes.map(lane => is_drawn(lane.bars, position))
      == [seen.is_open] + seen.areas.map(it => it.is_open) + activities

    biting = found.filter(
      problem => problem.spells.any(
        it => it.scene.setting == now.setting and it.times.has(now.quarter)
      )
    )
    expect lanes.any(lane => is_drawn(lane.conflicts, position)) == not biting.is_empty()
  }
}
