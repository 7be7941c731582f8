// The activities that are permitted, each with its areas and hours.
import icons { Icon }
import text_search
import widgets/combobox { Option }
import widgets/menus
import ../desk
import ../rules/license { Activity, Permission }
import ../rules/prose
import ../rules/roll { Id }
import ./card { Card }
import ./hours_field { HoursField }
import ./place

pub view Activities() {
  <p class="aside">"Only what’s listed here is allowed. Conditions can narrow it further."</p>
  for permission in desk.license.permissions.items {
    <Card clause={:permission(permission.id)}>
      <AreasField permission={permission}/>
      <HoursField clause={:permission(permission.id)}/>
    </Card>
  }
  <menus.Menu class="adder">
    view label() { <Icon name={icons.plus}/>"Permit an activity" }
    for activity in Activity.all {
      <menus.MenuItem on.click={permit(activity)}>{activity.label}</menus.MenuItem>
    }
  </menus.Menu>
}

// A new permission starts indoors, for all the opening hours.
fn permit(activity: Activity) {
  id = desk.license.permissions.next_id
  areas = desk.license.areas.items.filter(area => not area.is_outdoors).map(area => area.id)
  desk.change(it => it.permissions.add(Permission { id, activity, areas, hours: it.opening }))
  place.go_to(:permission(id))
}

fn option(id: Id) -> Option {
  Option { value: "{id}", label: prose.print(desk.license, :area(id)) }
}

view AreasField(permission: Permission) {
  var search = ""
  live options = desk.license.areas.items.map(area => option(area.id))

  fn choose(chosen: [Option]) {
    areas = chosen.filter_map(it => it.value.to_int())
    desk.change(it => it.permissions.update(Permission { ..permission, areas }))
  }

  <combobox.MultiSelect
    aria-label="Areas where it’s permitted"
    placeholder="Choose an area"
    chosen={permission.areas.map(option)}
    options={@options.filter(it => text_search.contains(it.label, @search))}
    on.search={@search = value}
    on.change={choose(value)}
  />
}
