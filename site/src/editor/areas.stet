// The parts of the venue.
import icons { Icon }
import ../desk
import ../rules/license { Area }
import ../rules/names
import ./card { Delete, Tag }
import ./headcount_field { HeadcountField }
import ./place

pub view Areas() {
  fn add() {
    id = desk.license.areas.next_id
    desk.change(it => it.areas.add(Area { id }))
    place.go_to(:area(id))
  }

  <p class="aside">"An area is open whenever the premises are, unless a condition shuts it."</p>
  for area in desk.license.areas.items { <AreaCard area={area}/> }
  <button class="adder" on.click={add()}><Icon name={icons.plus}/>"Add an area"</button>
}

view AreaCard(area: Area) {
  live label = names.label(desk.license, :area(area.id))

  fn update(changed: Area, is_typed: Bool = false) {
    desk.change(it => it.areas.update(changed), is_typed: is_typed)
  }

  <div class="slip">
    <div class="fields">
      <Tag clause={:area(area.id)}/>
      <input
        id="edit-{@label}"
        class="name"
        aria-label="Name of area {@label}"
        placeholder="Name, such as Beer Garden"
        autocomplete="off"
        value={area.name}
        on.input={update(Area { ..area, name: value }, is_typed: true)}
      />
      <Delete clause={:area(area.id)}/>
    </div>
    <div class="fields details">
      <label>
        "Holds"
        <HeadcountField
          label="Capacity of area {@label}"
          people={area.capacity}
          on.input={update(Area { ..area, capacity: value }, is_typed: true)}
        />
        "people"
      </label>
      <label>
        <input
          type="checkbox"
          role="switch"
          aria-label="Area {@label} is outdoors"
          checked={area.is_outdoors}
          on.change={update(Area { ..area, is_outdoors: checked })}
        />
        "Outdoors"
      </label>
    </div>
  </div>
}
