// The seasons and special dates that clauses can have other hours for.
import icons { Icon }
import time
import ../desk
import ../rules/names
import ../rules/occasions { Occasion, Yearday }
import ../rules/phrases

pub view Occasions() {
  fn add() {
    id = desk.license.occasions.next_id
    desk.change(it => it.occasions.add(Occasion { id }))
    Window.focus("edit-{names.occasion_label(desk.license, id)}")
  }

  <p class="aside">
    "An occasion comes round every year. To give it hours of its own, go to the opening hours, an "
    "activity or a condition with set hours."
  </p>
  for occasion in desk.license.occasions_in_order() { <OccasionCard occasion={occasion}/> }
  <button class="adder" on.click={add()}><Icon name={icons.plus}/>"Add an occasion"</button>
}

view OccasionCard(occasion: Occasion) {
  live label = names.occasion_label(desk.license, occasion.id)

  fn update(changed: Occasion, is_typed: Bool = false) {
    desk.change(it => it.occasions.update(changed), is_typed: is_typed)
  }

  <div class="slip">
    <div class="fields">
      <span class="tag">{@label}</span>
      <input
        id="edit-{@label}"
        class="name"
        aria-label="Name of occasion {@label}"
        placeholder="Name, such as New Year’s Eve"
        autocomplete="off"
        value={occasion.name}
        on.input={update(Occasion { ..occasion, name: value }, is_typed: true)}
      />
      <button
        class="ghost icon small"
        aria-label="Delete occasion {@label}"
        data-tip="Delete"
        on.click={desk.change(it => it.occasions.delete(occasion.id))}
      >
        <Icon name={icons.trash}/>
      </button>
    </div>
    <DateField
      end="First"
      label={@label}
      date={occasion.first}
      on.change={update(Occasion { ..occasion, first: value })}
    />
    <DateField
      end="Last"
      label={@label}
      date={occasion.last}
      on.change={update(Occasion { ..occasion, last: value })}
    />
    <p class="aside extent">{extent(occasion)}</p>
  </div>
}

fn extent(occasion: Occasion) -> Text {
  length = occasion.length().with_noun("day", "days")
  is_crossing = occasion.last.number() < occasion.first.number()
  crossing = if is_crossing { ", across the year’s end" } else { "" }
  leap = if occasion.includes(occasions.leap_day) { ", counting 29 February" } else { "" }
  "Lasts {length}{crossing}{leap}."
}

// An impossible date stays in the field and isn't passed on, so that the day and the month can be
// changed in either order.
view DateField(end: Str, label: Str, date: Yearday, on.change: Yearday) {
  var day: time.Day = date.day
  var month: time.Month = date.month
  live chosen = Yearday.of(@day, @month)

  task follow_license {
    restart on date

    @day = date.day
    @month = date.month
  }

  fn pass_on() {
    if @chosen is some(chosen) { on.change(chosen) }
  }

  <div class="fields date">
    <span>"{end} date"</span>
    <select aria-label="{end} day of {label}" value={edit @day} on.change={pass_on()}>
      for number in 1..=31 { <option value={number}>"{number}"</option> }
    </select>
    <select aria-label="{end} month of {label}" value={edit @month} on.change={pass_on()}>
      for number in 1..=12 { <option value={number}>{phrases.month(number)}</option> }
    </select>
  </div>
  if @chosen is none {
    <p class="refusal" role="alert">
      "There’s no {@day} {phrases.month(@month)}, so this is still {phrases.yearday(date)}."
    </p>
  }
}
