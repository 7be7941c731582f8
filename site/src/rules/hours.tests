import ./week { clock, per_week }

test "Friday's late hours reach into Saturday, and not into Friday's own small hours" {
  late = Period { days: [:friday], from: clock(18), until: clock(1) }
  expect not late.covers(at(:friday, clock(0, minute: 30)))
  expect not late.covers(at(:friday, clock(17, minute: 45)))
  expect late.covers(at(:friday, clock(18)))
  expect late.covers(at(:saturday, clock(0, minute: 45)))
  expect not late.covers(at(:saturday, clock(1)))
}

test "Sunday's late hours reach into Monday" {
  late = Period { days: [:sunday], from: clock(20), until: clock(2) }
  expect late.covers(at(:monday, clock(1, minute: 45)))
  expect not late.covers(at(:monday, clock(2)))
  expect not late.covers(at(:sunday, clock(1)))
  expect week.licensing_day(at(:monday, clock(1))) == :sunday
}

test "Sunday's 05:00 to 01:00 starts as Sunday night ends, and runs through Monday" {
  long = Period { days: [:sunday], from: clock(5), until: clock(1) }
  covered = week.quarters_where(quarter => long.covers(quarter))
  expect covered.first() == at(:monday, clock(5)) and covered.size == 20 * 4
  expect covered.last() == at(:tuesday, clock(0, minute: 45))
}

test "a period covers what walking the clock from its start does" (period: Period) {
  var walked = List.filled(per_week, false)
  for day in period.days {
    var now = Int(day) * 96 + 24
    while now % 96 != period.from { now += 1 }
    loop {
      walked[now % 672] = true
      now += 1
      if now % 96 == period.until { break }
    }
  }

  for quarter in 0..per_week { expect period.covers(quarter) == walked[quarter] }
}

test "hours that are written afresh cover the same quarters, once each" (hours: List<Period>) {
  rewritten = lines_ignoring_occasions(quarters.of_any(hours, quarters.of_line))
  for quarter in 0..per_week {
    expect rewritten.count(it => it.covers(quarter)) == if covers(hours, quarter) { 1 } else { 0 }
  }
}

test "a period that runs over the end of the week is written back whole" {
  nightly = Period { days: Day.all, from: clock(22), until: clock(9) }
  expect lines_ignoring_occasions(quarters.of_line(nightly)) == [nightly]
  expect lines_ignoring_occasions(quarters.whole)
    == [Period { days: Day.all, from: clock(6), until: clock(6) }]
}

test "lines that are written day by day give each day just what it had, once" (lines: [Period; 3]) {
  rewritten = lines_safe_beside_occasions(quarters.reach_of(lines))
  for quarter in 0..per_week {
    expect rewritten.count(it => it.covers_from_today(quarter))
      == min(1, lines.count(it => it.covers_from_today(quarter)))
    expect rewritten.count(it => it.covers_from_yesterday(quarter))
      == min(1, lines.count(it => it.covers_from_yesterday(quarter)))
  }
}
