import ./fixtures { bar, daily, give, impose, occasion, offers, permit, tavern, terrace, weekly }
import ./license { Condition, LeftBehind }
import ./prose

test "a conflict is explained with its times and the other clause" {
  var license = tavern()
  permit(edit license, :films, [terrace], weekly([:friday], 19, 23))
  permit(edit license, :dancing, [bar], daily(19, 23))
  permit(edit license, :dancing, [bar], weekly([:sunday], 22, 2))
  impose(edit license, :shut, area: bar, hours: daily(12, 13))
  impose(edit license, :shut, area: terrace, hours: daily(22, 9))
  expect problems.find(license).map(problem => explain(license, problem)) == [
    "Film screening has nowhere to take place from 22:00 to 23:00 on Friday, because of condition 2.",
    "Dancing runs while the premises are closed, from 01:00 to 02:00 on Sunday night.",
    "Dancing is already permitted by activity P2, from 22:00 to 23:00 on Sunday.",
  ]
}

test "only the closures that leave nowhere open are named, by their present numbers" {
  var license = tavern()
  impose(edit license, :shut, area: terrace, hours: daily(22, 9))
  impose(edit license, :shut, area: bar, hours: daily(1, 12))
  impose(edit license, :shut, hours: weekly([:friday], 23, 6))
  expect explain(license, problems.find(license)[0]).ends_with("because of condition 3.")

  impose(edit license, :shut, area: bar, hours: weekly([:sunday], 0, 3))
  license.conditions.move(2, 0)
  expect explain(license, problems.find(license)[0])
    == "These hours say open, but nowhere is open from 23:00 to 01:00 on Friday, and from 00:00 to 01:00 on Sunday night, because of conditions 2, 3 and 4."

  license.areas.delete(terrace)
  expect explain(license, problems.find(license)[0]).ends_with("because of conditions 3 and 4.")
}

fn explained(license: License) -> List<Text> {
  problems.find(license).map(it => explain(license, it))
}

const winter = occasion((1, 10), (31, 3), name: "Winter", id: 1)
const fair = occasion((31, 12), (31, 12), name: "Fair", id: 2)

test "a season's problem is flagged once, and not again for a date within it" {
  var license = tavern()
  permit(edit license, :films, [terrace], weekly([:friday], 19, 22))
  impose(edit license, :shut, area: terrace, hours: daily(22, 9))
  give(edit license, :condition(1), winter, daily(20, 9))
  give(edit license, :opening, fair, daily(11, 1))
  expect explained(license) == [
    "Film screening has nowhere to take place from 20:00 to 22:00 on Friday, from 1 October to 31 March (Winter), because of condition 1.",
  ]
}

test "a usual week's problem is flagged once, with any dates that are spared" {
  var license = tavern()
  permit(edit license, :dancing, [bar], weekly([:friday], 10, 23))
  give(edit license, :opening, winter, daily(12, 0))
  usual = "Dancing runs while the premises are closed, from 10:00 to 12:00 on Friday"
  expect explained(license) == ["{usual}."]
  give(edit license, :opening, fair, daily(10, 0))
  expect explained(license) == ["{usual}, except on 31 December."]
  give(edit license, :opening, fair, daily(10, 22))
  expect explained(license) == [
    "{usual}, except on 31 December.",
    "Dancing runs while the premises are closed, from 22:00 to 23:00 when 31 December (Fair) is a Friday.",
  ]
}

test "a missing Proof of age is one problem, but each set's own overlap is another" {
  var license = tavern()
  permit(edit license, :alcohol, [bar], daily(19, 23) + daily(22, 23))
  give(edit license, :permission(1), winter, daily(12, 23) + daily(22, 23))
  expect explained(license) == [
    "Two lines of these hours overlap, from 22:00 to 23:00 every day, from 1 April to 30 September.",
    "Two lines of these hours overlap, from 22:00 to 23:00 every day, from 1 October to 31 March (Winter).",
    "Alcohol is sold without the standard Proof of age condition from 19:00 to 23:00 every day, against Bylaw 4.",
  ]
}

test "a line that runs out of an occasion is blamed for the day after" {
  var license = tavern()
  permit(edit license, :films, [terrace], daily(12, 15))
  impose(edit license, :shut, area: terrace, hours: daily(22, 9))
  license.occasions.add(winter)
  give(edit license, :condition(1), fair, daily(22, 13))
  expect explained(license) == [
    "Film screening has nowhere to take place from 12:00 to 13:00 when 1 January (the day after Fair) is any day of the week, because of condition 1.",
  ]
}

test "an occasion's early line and a clash name their occasions" {
  var license = tavern()
  impose(edit license, :duty, hours: daily(22, 9))
  give(edit license, :condition(1), winter, daily(0, 12))
  give(edit license, :condition(1), occasion((30, 3), (1, 10), name: "Summer", id: 2), [])
  expect explained(license) == [
    "“Winter” and “Summer” both give it hours from 30 March to 31 March and on 1 October. One has to be shorter, and lie wholly within the other.",
    "The time from 00:00 to 12:00 every night, in the hours for Winter, runs into the next day. A day’s own hours start at 06:00. Split 00:00–12:00 into two lines: 00:00–06:00 for the night, and 06:00–12:00 for the day that follows.",
  ]
}

test "what was left behind in another license is named, and can't be restored" {
  var license = tavern()
  license.left_behind = [
    LeftBehind { reference: :area(7), name: "Cellar" },
    LeftBehind { reference: :condition(7), name: "Door staff" },
  ]

  citing = Condition { id: 1, area: 7, wording: [:words("See condition "), :condition(7)] }
  license.conditions.add(citing)
  expect prose.text(license, citing)
    == "See condition [missing: Door staff]. This applies to the [missing area: Cellar]."
  expect explained(license) == [
    "It refers to the condition “Door staff” of the license that it was borrowed from. Replace the reference, typing @ to choose.",
    "It refers to the area “Cellar” of the license that it was borrowed from. Choose a place in this one.",
  ]
  expect problems.find(license).all(it => offers(license, it).is_empty())
}
