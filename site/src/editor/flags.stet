// The problems of one clause, shown where it's written.
import icons { Icon }
import ../desk
import ../inspection
import ../rules/advice
import ../rules/license { Clause }
import ../rules/names
import ../rules/problems { Problem }
import ../rules/remedies

pub view Flags(clause: Clause) {
  for problem in desk.problems.filter(it => it.clause == clause)
      key (problem.fault, problem.cause) {
    <Flag problem={problem}/>
  }
}

view Flag(problem: Problem) {
  live offered = remedies.offered(desk.license, desk.year, problem)

  <div class="flag">
    <Icon
      name={
        if problem.fault is :broken(_) | :lost_occasion(_) {
          icons.unlink
        } else {
          icons.triangle_alert
        }
      }
    />
    <p>{advice.explain(desk.license, problem)}</p>
    <div class="remedies">
      for remedy in @offered key remedy {
        <button
          class="small"
          on.click={desk.change(it => remedies.apply(edit it, problem, remedy))}
        >
          {remedies.label(desk.license, remedy)}
        </button>
      }
      if not problem.spells.is_empty() {
        <button class="small ghost" on.click={show_on_strip(problem)}>"Show on the strip"</button>
      }
    </div>
    if not @offered.is_empty() and problem.occasion_to_change() is some(occasion) {
      <small>
        "This remedy changes hours for {names.occasion(desk.license, occasion.id)} alone."
      </small>
    }
  </div>
}

fn show_on_strip(problem: Problem) {
  inspection.go_to_problem(problem)
  Window.scroll_into_view("strip")
}
