import test_tabs { css, open_tab }
import ./rules/casefile { Casefile }
import ./rules/license { Area }
import ./rules/sample
import ./steps { bars, dial, inspect, lit }

with test_tabs

test "at half past midnight on Saturday there's music indoors, and the terrace is shut" {
  set_time_limit(2m)
  tab = open_tab("/")
  inspect(tab, 2, 12)
  inspect(tab, 5, 24, minute: 30)
  expect dial(tab) == ["00:30 Saturday night", "Early Sunday · Open, up to 180"]
  expect steps.findings(tab) == [
    "Main Bar up to 120", "Sale of alcohol · Live music",
    "Cellar up to 60", "Sale of alcohol · Live music · Dancing",
    "Terrace shut", "Closed to the public",
  ]
  expect tab.texts(css(".today, .needle")) == ["Sat", "00:30"]
  expect lit(tab) == ["H", "P1", "P2", "P4", "2", "5", "8"]
  expect tab.texts(css(".citations button.role-restricts"))
    == ["5 Outdoor curfew", "8 Cellar stairs"]
}

test "a ban shows in the area where it bites" {
  set_time_limit(2m)
  tab = open_tab("/")
  inspect(tab, 1, 20)
  expect dial(tab) == ["20:00 Tuesday evening", "Open, up to 240"]
  expect steps.findings(tab)[5] == "Sale of alcohol · No recorded music"
  expect lit(tab) == ["H", "P1", "P3", "7"]
}

test "Sunday night is at the end of the strip, and the steps come round to Monday" {
  set_time_limit(2m)
  tab = open_tab("/")
  inspect(tab, 6, 24, minute: 45)
  expect dial(tab) == ["00:45 Sunday night", "Early Monday · Open, up to 200"]
  tab.click("15 minutes later")
  expect dial(tab) == ["01:00 Sunday night", "Early Monday · Closed"]
  expect tab.texts(css(".entry.role-restricts .label")) == ["H"]
  tab.click("Next change")
  expect dial(tab)[0] == "11:00 Monday morning"
  tab.click("Previous change")
  tab.click("15 minutes earlier")
  expect dial(tab)[0] == "00:45 Sunday night"
}

test "the strip draws what's allowed, and marks the conflict" {
  set_time_limit(2m)
  tab = open_tab("/")
  expect tab.texts(css(".lane span")).join(", ")
    == "Premises, Main Bar, Cellar, Terrace, Sale of alcohol, Live music, Recorded music, Dancing"
  expect bars(tab, 0, "open")
    == ["20+50", "116+50", "212+50", "308+50", "404+60", "500+60", "600+52"]
  expect bars(tab, 3, "open")[5..] == ["500+44", "600+40"]
  expect bars(tab, 5, "open") == ["436+20", "532+28"]
  expect bars(tab, 5, "conflict") == ["560+2"]
  expect tab.count(css(".conflict rect")) == 1
}

test "the needle follows a drag, and stays where it's let go" {
  set_time_limit(2m)
  tab = open_tab("/")
  track = tab.bounding_box(css(".track"))
  tab.point_at(css(".track"), 10.0, 40.0)
  tab.pointer_down()
  tab.point_at(css(".track"), track.width * 458.0 / 672.0, 60.0)
  expect dial(tab)[0] == "00:30 Friday night"
  tab.pointer_up()
  tab.point_at(css(".track"), 10.0, 40.0)
  expect dial(tab)[0] == "00:30 Friday night"
  expect (tab.bounding_box(css(".needle")).x - track.x - track.width * 458.0 / 672.0).abs() < 1.0
}

test "a limit on the whole premises holds in each area too" {
  set_time_limit(2m)
  tab = open_tab("/")
  steps.open_part(tab, "Conditions")
  for target in ["Add from stock", "Add Late capacity", "Done"] { tab.click(target) }
  expect dial(tab)[1] == "Early Sunday · Open, up to 60"
  expect tab.texts(css(".areas h3")) == ["Main Bar up to 60", "Cellar up to 60", "Terrace shut"]
}

test "ten areas with long names each have their whole name beside their lane" {
  set_time_limit(3m)
  var draft = sample.issued()
  for room in 1..=10 {
    draft.areas.add(Area { id: draft.areas.next_id, name: "Upper Function Room {room}" })
  }

  tab = steps.open_stored(Casefile { draft })
  for width in [1280, 390] {
    tab.resize(width, 800)
    label = css(".lane span", text: "Upper Function Room 10")
    (name, track) = (tab.bounding_box(label), tab.bounding_box(css(".track")))
    expect not tab.overflows_horizontally(label) and name.x + name.width <= track.x + 0.5
    expect tab.bounding_boxes(css(".lane svg"))
      .all(it => it.x == track.x and it.width == track.width)
  }
}

test "on a date, the steps and the arrow keys go into the neighboring week" {
  set_time_limit(2m)
  tab = open_tab("/")
  steps.inspect_date(tab, "2028-01-02", 5, minute: 45)
  tab.press_in("Time of the week", "right")
  expect dial(tab)[..2] == ["06:00 Monday morning", "Monday 3 January 2028"]
  tab.press_in("Time of the week", "left")
  expect dial(tab)[..2] == ["05:45 Sunday night", "Sunday 2 January 2028"]
  tab.click("Next change")
  expect dial(tab)[..2] == ["11:00 Monday morning", "Monday 3 January 2028"]
  tab.click("Previous change")
  expect dial(tab)[..2] == ["01:00 Sunday night", "Sunday 2 January 2028"]
  tab.click("Show the usual week")
  expect dial(tab) == ["01:00 Sunday night", "Early Monday · Closed"] and tab.value("Date") == ""
}
