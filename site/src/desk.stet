// The license that's being drafted. Every change is saved in the browser, and can be undone.
import storage
import extra/undo { History }
import ./rules/casefile { Casefile }
import ./rules/license { License }
import ./rules/problems { assess, find }
import ./rules/sample

var history = History<Casefile>.new(max_steps: 200)

// The field that the latest change was typed in. More typing there joins the same step of Undo.
var last_field: Text? = none

live store = storage.slot(
  "casefile",
  sample.casefile(),
  from_text: Casefile.open,
  area: :unsent,
  on.outside_change: forget_history(),
)

pub live casefile = @store.value
pub live license = @casefile.draft
live assessment = assess(@license)
pub live problems = @assessment.problems
pub live is_draft = @assessment.is_draft
pub live is_unreadable = @store.is_unreadable
pub live can_undo = @history.can_undo()
pub live can_redo = @history.can_redo()

// After every event, the stamp and the flags are those of the license that's saved.
tested claim @problems == find(@store.value.draft) and @is_draft == not @problems.is_empty()

pub fn change(make_change: fn(edit License), typed_in: Text? = none) {
  var changed = copy @casefile
  make_change(edit changed.draft)
  put(changed, typed_in: typed_in)
}

pub fn put(changed: Casefile, typed_in: Text? = none) {
  if changed == @casefile { return }
  if typed_in is none or typed_in != @last_field { @history.record(@casefile) }
  @last_field = typed_in
  @store.set(changed)
}

pub fn undo() {
  var restored = copy @casefile
  if @history.undo(edit restored) { @store.set(restored) }
  @last_field = none
}

pub fn redo() {
  var restored = copy @casefile
  if @history.redo(edit restored) { @store.set(restored) }
  @last_field = none
}

// After another tab's change, Undo here would erase that tab's work.
fn forget_history() {
  @history.clear()
  @last_field = none
}
