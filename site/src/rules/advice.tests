import ./fixtures { bar, daily, impose, permit, tavern, terrace, weekly }

test "a conflict is explained with its times and the other clause" {
  var license = tavern()
  permit(edit license, :films, [terrace], weekly([:friday], 19, 23))
  permit(edit license, :dancing, [bar], daily(19, 23))
  permit(edit license, :dancing, [bar], weekly([:sunday], 22, 2))
  impose(edit license, :shut, area: bar, hours: daily(12, 13))
  impose(edit license, :shut, area: terrace, hours: daily(22, 9))
  expect problems.find(license).map(problem => explain(license, problem)) == [
    "Film screening has nowhere to take place from 22:00 to 23:00 on Friday, because of condition 2.",
    "Dancing runs while the premises are closed, from 01:00 to 02:00 on Sunday night.",
    "Dancing is already permitted by activity P2, from 22:00 to 23:00 on Sunday.",
  ]
}

test "only the closures that leave nowhere open are named, by their present numbers" {
  var license = tavern()
  impose(edit license, :shut, area: terrace, hours: daily(22, 9))
  impose(edit license, :shut, area: bar, hours: daily(1, 12))
  impose(edit license, :shut, hours: weekly([:friday], 23, 6))
  expect explain(license, problems.find(license)[0]).ends_with("because of condition 3.")

  impose(edit license, :shut, area: bar, hours: weekly([:sunday], 0, 3))
  license.conditions.move(2, 0)
  expect explain(license, problems.find(license)[0])
    == "These hours say open, but nowhere is open from 23:00 to 01:00 on Friday, and from 00:00 to 01:00 on Sunday night, because of conditions 2, 3 and 4."

  license.areas.delete(terrace)
  expect explain(license, problems.find(license)[0]).ends_with("because of conditions 3 and 4.")
}
