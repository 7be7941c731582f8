import ./fixtures { bar, daily, impose, permit, tavern, terrace, weekly }

test "a conflict is explained with its times and the other clause" {
  var license = tavern()
  permit(edit license, :films, [terrace], weekly([:friday], 19, 23))
  permit(edit license, :dancing, [bar], daily(19, 23))
  permit(edit license, :dancing, [bar], weekly([:sunday], 22, 2))
  impose(edit license, :shut, area: bar, hours: daily(12, 13))
  impose(edit license, :shut, area: terrace, hours: daily(22, 9))
  expect problems.find(license).map(problem => explain(license, problem)) == [
    "Film screening has nowhere to take place from 22:00 to 23:00 on Friday, because of condition 2.",
    "Dancing runs while the premises are closed, from 01:00 to 02:00 on Sunday night.",
    "Dancing is already permitted by activity P2, from 22:00 to 23:00 on Sunday.",
  ]
}
