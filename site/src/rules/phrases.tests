import ./week { at, clock }

test "days are written as runs, which can pass from Sunday to Monday" {
  expect days([:friday, :saturday]) == "Friday and Saturday"
  expect days([:monday, :tuesday, :wednesday, :thursday, :sunday]) == "Sunday to Thursday"
  expect days([:saturday, :monday, :thursday, :friday], is_short: true) == "Mon and Thu to Sat"
  expect days([:monday, :wednesday, :friday]) == "Monday, Wednesday and Friday"
  expect days(Day.all) == "every day"
  expect days([]) == "no days"
}

test "hours that start after midnight are said to be on a night" {
  evening = Period { days: [:friday, :saturday], from: clock(22), until: clock(2) }
  small_hours = Period { days: [:sunday], from: clock(0, minute: 30), until: clock(2) }
  expect when([evening, small_hours])
    == "from 22:00 to 02:00 on Friday and Saturday, and from 00:30 to 02:00 on Sunday night"
  expect when([Period { ..small_hours, days: Day.all }]) == "from 00:30 to 02:00 every night"
  expect when([Period { ..evening, days: [] }]) == "at no time"
}

test "the small hours are named for the evening before" {
  expect part_of_week(at(:sunday, clock(0, minute: 30))) == "Saturday night"
  expect part_of_week(at(:monday, clock(5, minute: 45))) == "Sunday night"
  expect part_of_week(at(:monday, clock(6))) == "Monday morning"
}

fn day_named(name: Str) -> Int {
  ["Mon", "Tue", "Wed", "Thu", "Fri", "Sat", "Sun"].find(name.first_bytes(3))
    else panic("this isn't a day")
}

test "every choice of days reads back from how it's printed" {
  is_short = each(true, false)
  for bits in 1..127 {
    chosen = Day.all.filter(day => ((bits >> Int(day)) & 1) == 1)
    var read_back = List<Int>()
    for part in days(chosen, is_short: is_short).replace(" and ", ", ").split_text(", ") {
      (first, last) = part.cut_text(" to ")
      length = (day_named(last else first) - day_named(first)).floor_mod(7)
      for step in 0..=length { read_back.push((day_named(first) + step) % 7) }
    }

    expect read_back.sorted() == chosen.map(day => Int(day))
  }
}

test "every time is printed as the clock shows it" {
  for hour in 0..24 {
    for minute in [0, 15, 30, 45] {
      expect time(clock(hour, minute: minute)) == "{hour.zero_pad(2)}:{minute.zero_pad(2)}"
    }
  }
}
