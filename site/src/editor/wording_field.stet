// A condition's wording. Typing "@" offers the conditions and areas that it can refer to.
import text_search
import widgets/combobox
import ../desk
import ../rules/edits
import ../rules/license { Piece }
import ../rules/names
import ../rules/problems
import ../rules/wording

pub view WordingField(pieces: List<Piece>, is_extra: Bool, on.change: List<Piece>) {
  var caret = 0
  live text = wording.write(desk.license, pieces)
  live mention = combobox.word_at(@text, @caret, "@")
  live offered = if @mention is some(typed) { targets_named(typed.word) } else { [] }
  live list = combobox.choices(@offered, mode: :in_text, on.pick: insert(value))
  live links = pieces.filter(it => it is not :words(_) and not problems.is_broken(desk.license, it))

  fn insert(target: Piece) {
    typed = copy (@mention else return)
    start = wording.with_reference(desk.license, typed.before, target, typed.after)
    on.change(edits.apply(desk.license, pieces, start + typed.after, start.size, picked: [target]))
    Window.place_caret("wording", start)
  }

  <label>
    if is_extra { "Further wording" } else { "Wording" }
    <textarea
      id="wording"
      value={@text}
      aria-autocomplete="list"
      aria-controls={@list.id}
      aria-activedescendant={@list.active_id}
      on.input={
        on.change(edits.enter(desk.license, pieces, value, event.selection?.1 else value.size))
        @caret = event.selection?.1 else 0
        @list.start_over()
      }
      on.keydown={_ = @list.press(event)}
      on.blur={@list.close()}
    ></textarea>
  </label>
  <combobox.Listbox list={@list}>
    view row(target) { {describe(target)} }
  </combobox.Listbox>
  <p class="aside links">
    if @links.is_empty() {
      "Write “condition 2” to refer to it, or type @ to choose a condition or an area."
    } else {
      "Linked to: {@links.map(describe).join("; ")}"
    }
  </p>
}

fn targets_named(search: Str) -> List<Piece> {
  conditions = desk.license.conditions.items.map(it => Piece.condition(it.id))
  areas = desk.license.areas.items.map(it => Piece.area(it.id))
  (conditions + areas).filter(target => text_search.contains(describe(target), search))
}

fn describe(target: Piece) -> Text {
  spelling = wording.spell(desk.license, target)
  match target {
    :area(id) => names.area(desk.license, id)
    :condition(id) => "{spelling}. {names.title(desk.license, :condition(id))}"
    else => spelling
  }
}
