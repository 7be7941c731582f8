// The town's standard conditions, to search and add from.
import fields
import extra/data_table { DataTable }
import widgets/dialog
import ../desk
import ../rules/license { Area }
import ../rules/names
import ../rules/prose
import ../rules/roll { Id }
import ../rules/stock { Standard }

data Offer { code: Text, title: Text, topic: Text, text: Text }
Offer is fields.Fields

// Shows a standard condition as it would be printed in this license.
fn offer(standard: Standard) -> Offer {
  var trial = copy desk.license
  trial.areas.add(Area { id: trial.areas.next_id, name: "outdoor area", is_outdoors: true })
  id = stock.adopt(edit trial, standard.code)
  adopted = trial.conditions.get(id) else panic("it was just added")
  Offer {
    code: standard.code,
    title: standard.title,
    topic: standard.topic,
    text: prose.text(trial, adopted),
  }
}

// `on.close` is given the last condition that was added.
pub view StockDialog(on.close: Id?) {
  var last_added: Id? = none
  live columns = [
    data_table.column("title", "Condition", cell_class: "wrap", also_shows: ["text"]),
    data_table.column("topic", "Topic", filter: true),
    data_table.actions_column("Add", width: 110),
  ]
  live table = data_table.table(stock.all.map(offer), it => it.code, @columns)

  fn add(code: Str) {
    desk.change(it => _ = stock.adopt(edit it, code))
    @last_added = desk.license.conditions.items.last()?.id
  }

  <dialog.Dialog class="broad" aria-label="Standard conditions" on.close={on.close(@last_added)}>
    <header>
      <h2>"Standard conditions"</h2>
      <button class="primary" on.click={on.close(@last_added)}>"Done"</button>
    </header>
    <DataTable table={@table} label="The stock">
      view cell(row, field) {
        match field {
          "title" => <div><b>{row.title}</b><p class="aside">{row.text}</p></div>
          "topic" => "{row.topic}"
          else => <AddButton offer={row} on.add={add(row.code)}/>
        }
      }
    </DataTable>
  </dialog.Dialog>
}

view AddButton(offer: Offer, on.add) {
  if stock.suits(desk.license, offer.code) {
    <button class="small" aria-label="Add {offer.title}" on.click={on.add()}>"Add"</button>
  } else if stock.find_in(desk.license, offer.code) is some(id) {
    <span class="badge success">"No. {names.label(desk.license, :condition(id))}"</span>
  } else {
    <span class="aside">"Outdoors only"</span>
  }
}
