// The license that's being drafted. Every change is saved in the browser, and can be undone.
import storage
import extra/undo { History }
import widgets/toasts
import ./rules/calendar
import ./rules/casefile { Casefile }
import ./rules/license { License }
import ./rules/problems { assess, find }
import ./rules/sample

var history = History<Casefile>.new(max_steps: 200)

// Whether the latest change was typed, in a field that hasn't been left since. Then more typing
// joins the same step of Undo. The editor calls `end_step` when typing moves on.
var is_step_open = false

live store = storage.slot(
  "casefile",
  sample.casefile(),
  from_text: Casefile.resume,
  area: :unsent,
  on.outside_change: forget_history(),
)

pub live casefile = @store.value
pub live license = @casefile.draft
live assessment = assess(@license)
pub live problems = @assessment.problems
pub live year = calendar.scenes(@license.occasions.items)
pub live is_draft = @assessment.is_draft
pub live is_unreadable = @store.is_unreadable
pub live can_undo = @history.can_undo()
pub live can_redo = @history.can_redo()

// After every event, the stamp and the flags are those of the license that's saved.
tested claim @problems == find(@store.value.draft) and @is_draft == not @problems.is_empty()

// Returns false if the change wasn't taken.
pub fn change(make_change: fn(edit License), is_typed: Bool = false) -> ignorable Bool {
  var changed = copy @casefile
  make_change(edit changed.draft)
  put(changed, is_typed: is_typed)
}

// Returns false if the change wasn't taken.
pub fn put(changed: Casefile, is_typed: Bool = false) -> ignorable Bool {
  if catch_up() { return false }
  if changed == @casefile { return true }
  if not (is_typed and @is_step_open) { @history.record(@casefile) }
  @is_step_open = is_typed
  @store.set(changed)
  true
}

pub fn end_step() { @is_step_open = false }

pub fn undo() {
  travel((edit steps, edit restored) => steps.undo(edit restored))
}

pub fn redo() {
  travel((edit steps, edit restored) => steps.redo(edit restored))
}

// `take_step` returns false if there's no step in its direction.
fn travel(take_step: fn(edit History<Casefile>, edit Casefile) -> Bool) {
  if catch_up() { return }
  var restored = copy @casefile
  if take_step(edit @history, edit restored) { @store.set(restored) }
  end_step()
}

// A tab that was asleep may have missed another's change, and mustn't save over it. Returns whether
// there was one.
fn catch_up() -> Bool {
  shown = copy @casefile
  @store.read_again()
  if @casefile == shown { return false }
  toasts.show("The license was changed in another tab. Check it, and make your change again.")
  true
}

// After another tab's change, Undo here would erase that tab's work.
fn forget_history() {
  @history.clear()
  end_step()
}
