// The problems of one clause, shown where it's written.
import icons { Icon }
import ../desk
import ../inspection
import ../rules/advice
import ../rules/license { Clause }
import ../rules/problems { Problem }
import ../rules/remedies
import ../rules/week { Quarter }

pub view Flags(clause: Clause) {
  for problem in desk.problems.filter(it => it.clause == clause)
      key (problem.fault, problem.cause) {
    <Flag problem={problem}/>
  }
}

view Flag(problem: Problem) {
  <div class="flag">
    <Icon
      name={
        if problem.fault is :broken(_) | :lost_occasion(_) {
          icons.unlink
        } else {
          icons.triangle_alert
        }
      }
    />
    <p>{advice.explain(desk.license, problem)}</p>
    <div class="remedies">
      for remedy in remedies.offered(desk.license, problem) key remedy {
        <button
          class="small"
          on.click={desk.change(it => remedies.apply(edit it, problem, remedy))}
        >
          {remedies.label(desk.license, remedy)}
        </button>
      }
      if problem.quarters.min_by(week.since_start) is some(first) {
        <button class="small ghost" on.click={show_on_strip(first)}>"Show on the strip"</button>
      }
    </div>
  </div>
}

fn show_on_strip(quarter: Quarter) {
  inspection.go_to(quarter)
  Window.scroll_into_view("strip")
}
