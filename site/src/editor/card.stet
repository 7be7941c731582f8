// The parts that every clause's card has.
import icons { Icon }
import ../desk
import ../rules/license { Clause }
import ../rules/names
import ../rules/prose
import ./flags { Flags }
import ./place

// A card shows its summary until it's opened. Its problems show either way.
pub view Card(clause: Clause, children: view()) {
  live is_open = place.open == clause

  <div id="edit-{names.label(desk.license, clause)}" class="slip" tabindex="-1">
    <div class="top">
      <button
        class="plain opener"
        aria-label="Edit {names.full(desk.license, clause)}"
        aria-expanded={@is_open}
        on.click={place.toggle(clause)}
      >
        <Tag clause={clause}/>
        <b>{names.title(desk.license, clause)}</b>
        <Icon name={if @is_open { icons.chevron_up } else { icons.chevron_down }}/>
        if not @is_open {
          <span class="aside">{prose.summary(desk.license, clause)}</span>
        }
      </button>
      <Delete clause={clause}/>
    </div>
    if @is_open { children() }
    <Flags clause={clause}/>
  </div>
}

pub view Tag(clause: Clause) {
  <span class="tag">{names.label(desk.license, clause)}</span>
}

pub view Delete(clause: Clause) {
  <button
    class="ghost icon small"
    aria-label="Delete {names.full(desk.license, clause)}"
    data-tip="Delete"
    on.click={desk.change(it => it.delete(clause))}
  >
    <Icon name={icons.trash}/>
  </button>
}
