// The bar along the top.
import ./desk
import ./preview/crest { Crest }
import ./rules/town

pub view Masthead() {
  <header class="masthead dark">
    <Crest/>
    <h1>"Premises License Drafter " <small>{town.name}</small></h1>
    <div class="verdict" role="status">
      if desk.is_draft {
        "Draft: {desk.problems.size.with_noun("problem", "problems")}"
      } else {
        "In order"
      }
    </div>
  </header>
}
