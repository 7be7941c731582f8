// Another venue's conditions, read from a saved file, to tick and add.
import fields
import icons { Icon }
import uploads
import extra/data_table
import widgets/dialog
import ../commands
import ../desk
import ../rules/borrowing
import ../rules/license { Condition, License }
import ../rules/names
import ../rules/prose
import ../rules/roll { Id }
import ./place

data Offer { id: Id, heading: Text, text: Text, on_occasions: Text }
Offer is fields.Fields

// Shows a condition as it's printed in its own license.
fn offer(source: License, condition: Condition) -> Offer {
  Offer {
    id: condition.id,
    heading: "{names.label(source, :condition(condition.id))}. {condition.title.trim()}".trim(),
    text: prose.text(source, condition),
    on_occasions: prose.on_occasions(source, :condition(condition.id)).trim(),
  }
}

pub view BorrowButton() {
  var source: License? = none

  action choose(file: File) {
    restart if running

    opened = await commands.read_file(file) else return
    @source = opened.draft
  }

  <uploads.FileButton
    class="adder"
    accept=".json"
    multiple={false}
    on.files={for file in value { choose(file) }}
  >
    <Icon name={icons.file_input}/>"Add from another license"
  </uploads.FileButton>
  if @source is some(source) {
    <BorrowDialog source={source} on.close={@source = none}/>
  }
}

view BorrowDialog(source: License, on.close) {
  live venue = source.particulars.venue.trim()
  live offers = source.conditions.items.map(it => offer(source, it))
  live columns = [data_table.column("heading", "Condition", sortable: false, cell_class: "wrap")]
  live table = data_table.table(@offers, it => "{it.id}", @columns, selectable: true)
  live ticked = @table.selected_rows().map(it => it.id)

  fn add() {
    if not desk.change(it => borrowing.borrow(edit it, source, @ticked)) { return }
    last = desk.license.conditions.items.last() else return
    on.close()
    place.go_to(:condition(last.id))
  }

  <dialog.Dialog class="broad" aria-label="Conditions of another license" on.close={on.close()}>
    <header>
      <h2>
        {if @venue.is_empty() { "Unnamed venue" } else { @venue }}
      </h2>
      <div class="row">
        <button class="ghost" on.click={on.close()}>"Close"</button>
        <button class="primary" disabled={@ticked.is_empty()} on.click={add()}>"Add"</button>
      </div>
    </header>
    if @offers.is_empty() {
      <p>"That license has no conditions."</p>
    } else {
      <p class="aside">"Tick the conditions to add, along with any that they refer to."</p>
      <data_table.Table table={@table} label="Its conditions">
        view cell(row, _) {
          <div class="offer">
            <b>{row.heading}</b>
            <p>{row.text}</p>
            if not row.on_occasions.is_empty() {
              <p class="aside">{row.on_occasions}</p>
              <p class="warning">"Its hours for occasions are left behind."</p>
            }
          </div>
        }
      </data_table.Table>
      <data_table.Footer table={@table}/>
    }
  </dialog.Dialog>
}
