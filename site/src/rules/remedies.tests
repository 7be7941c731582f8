import ./fixtures { bar, impose, permit, tavern, terrace, weekly }
import ./license { Activity, Condition, Effect }

test "trimming keeps all the hours that weren't at fault" {
  var license = tavern()
  permit(edit license, :dancing, [bar], weekly([:friday], 19, 23) + weekly([:sunday], 10, 2))
  apply(edit license, problems.find(license)[0], :trim)
  expect license.hours_of(:permission(1)) == weekly([:friday], 19, 23) + weekly([:sunday], 12, 1)
}

test "every remedy that's offered clears its problem" (
  opening: [Period; 2],
  permitted: [Period; 2],
  restricted: [Period; 2],
  activity: Activity,
  effect: Effect,
) {
  var license = License { ..tavern(), opening }
  permit(edit license, activity, [bar, terrace], permitted)
  impose(edit license, effect, area: bar, hours: restricted)
  impose(edit license, :duty)
  license.conditions.add(Condition { id: 3, wording: [:condition(2)] })
  license.conditions.delete(2)
  license.areas.delete(terrace)

  for problem in problems.find(license) {
    for remedy in offered(license, problem) {
      var mended = copy license
      apply(edit mended, problem, remedy)
      expect not problems.find(mended)
        .any(it => it.clause == problem.clause and it.fault == problem.fault)
    }
  }
}
