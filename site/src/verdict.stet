// Says whether the license is in order, and lists what stands in the way.
import icons { Icon }
import widgets/menus
import ./desk
import ./editor/place
import ./rules/advice
import ./rules/names

pub view Verdict() {
  <div role="status">
    if desk.is_draft {
      <menus.Menu class="verdict draft" popup_label="Problems">
        view label() {
          <Icon name={icons.triangle_alert}/> {desk.problems.size.with_noun("problem", "problems")}
        }
        for problem in desk.problems key (problem.clause, problem.fault, problem.cause) {
          <menus.MenuItem on.click={place.go_to(problem.clause)}>
            <span class="problem">
              <b>
                "{names.label(desk.license, problem.clause)} · {names.title(desk.license, problem.clause)}"
              </b>
              {advice.explain(desk.license, problem)}
            </span>
          </menus.MenuItem>
        }
      </menus.Menu>
    } else {
      <span class="verdict sound"><Icon name={icons.check}/>"No conflicts"</span>
    }
  </div>
}
