// The numbered conditions.
import icons { Icon }
import extra/sortable { Sortable }
import ../desk
import ../rules/license { Condition }
import ../rules/names
import ../rules/roll { Id }
import ./borrow_dialog { BorrowButton }
import ./card { Card }
import ./condition_form { ConditionForm }
import ./place
import ./stock_dialog { StockDialog }

pub view Conditions() {
  var is_browsing = false

  fn stop_browsing(added: Id?) {
    @is_browsing = false
    if added is some(id) { place.go_to(:condition(id)) }
  }

  if @is_browsing { <StockDialog on.close={stop_browsing(value)}/> }
  <div class="pair">
    <button class="adder" on.click={@is_browsing = true}>
      <Icon name={icons.library}/>"Add from stock"
    </button>
    <button class="adder" on.click={add()}><Icon name={icons.plus}/>"Write a condition"</button>
  </div>
  <BorrowButton/>
  if desk.license.conditions.items.is_empty() {
    <p class="aside">"This license has no conditions yet."</p>
  } else {
    <p class="aside">"Drag a condition by its handle to renumber it. References to it follow."</p>
    <Sortable
      class="conditions"
      label="Numbered conditions"
      items={desk.license.conditions.items}
      id={condition => condition.id}
      name={condition => names.title(desk.license, :condition(condition.id))}
      by_handle_only={true}
      on.move={desk.change(it => it.conditions.move(value.id, value.to.index))}
    >
      view row(condition) {
        <Card clause={:condition(condition.id)}>
          <ConditionForm condition={condition}/>
        </Card>
      }
    </Sortable>
  }
}

fn add() {
  id = desk.license.conditions.next_id
  desk.change(it => it.conditions.add(Condition { id }))
  place.go_to(:condition(id))
  Window.focus("condition-title")
}
