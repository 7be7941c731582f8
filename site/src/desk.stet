// The license that's being drafted. Every change is saved in the browser, and can be undone.
import storage
import extra/undo { History }
import widgets/toasts
import ./rules/calendar
import ./rules/casefile { Casefile }
import ./rules/license { License }
import ./rules/problems { assess, find }
import ./rules/sample

var history = History<Casefile>.new(max_steps: 200)

// The field that the latest change was typed in. Until it's left, more typing there joins the same
// step of Undo.
var last_field: Text? = none

live store = storage.slot(
  "casefile",
  sample.casefile(),
  from_text: Casefile.resume,
  area: :unsent,
  on.outside_change: forget_history(),
)

pub live casefile = @store.value
pub live license = @casefile.draft
live assessment = assess(@license)
pub live problems = @assessment.problems
pub live year = calendar.scenes(@license.occasions.items)
pub live is_draft = @assessment.is_draft
pub live is_unreadable = @store.is_unreadable
pub live can_undo = @history.can_undo()
pub live can_redo = @history.can_redo()

// After every event, the stamp and the flags are those of the license that's saved.
tested claim @problems == find(@store.value.draft) and @is_draft == not @problems.is_empty()

// Returns false if the change wasn't taken.
pub fn change(make_change: fn(edit License), typed_in: Text? = none) -> ignorable Bool {
  var changed = copy @casefile
  make_change(edit changed.draft)
  put(changed, typed_in: typed_in)
}

// Returns false if the change wasn't taken.
pub fn put(changed: Casefile, typed_in: Text? = none) -> ignorable Bool {
  if catch_up() { return false }
  if changed == @casefile { return true }
  if typed_in is none or typed_in != @last_field { @history.record(@casefile) }
  @last_field = typed_in
  @store.set(changed)
  true
}

pub fn end_step() { @last_field = none }

pub fn undo() {
  if catch_up() { return }
  var restored = copy @casefile
  if @history.undo(edit restored) { @store.set(restored) }
  end_step()
}

pub fn redo() {
  if catch_up() { return }
  var restored = copy @casefile
  if @history.redo(edit restored) { @store.set(restored) }
  end_step()
}

// A tab that was asleep may have missed another's change, and mustn't save over it. Returns whether
// there was one.
fn catch_up() -> Bool {
  shown = copy @casefile
  @store.read_again()
  if @casefile == shown { return false }
  toasts.show("The license was changed in another tab. Check it, and make your change again.")
  true
}

// After another tab's change, Undo here would erase that tab's work.
fn forget_history() {
  @history.clear()
  end_step()
}
