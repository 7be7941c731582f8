// The fields of one condition.
import ../desk
import ../rules/hours { Period, nightly }
import ../rules/license { Activity, Condition, Effect }
import ../rules/names
import ../rules/prose
import ./headcount_field { HeadcountField }
import ./hours_field { HoursField }
import ./wording_field { WordingField }

table Kind | label: Str         | first: Effect {
  duty     | "Sets a duty"      | :duty
  shut     | "Closes a place"   | :shut
  ban      | "Bans an activity" | :ban(:live_music)
  limit    | "Limits numbers"   | :limit(20)
}

table kind_of(effect: Effect) -> Kind {
  :duty     => :duty
  :shut     => :shut
  :ban(_)   => :ban
  :limit(_) => :limit
}

const overnight: List<Period> = [nightly(22, 6)]

fn update(changed: Condition, is_typed: Bool = false) {
  desk.change(it => it.conditions.update(changed), is_typed: is_typed)
}

pub view ConditionForm(condition: Condition) {
  <label>
    "Title"
    <input
      id="condition-title"
      autocomplete="off"
      value={condition.title}
      on.input={update(Condition { ..condition, title: value }, is_typed: true)}
    />
  </label>
  <div class="pair">
    <label>
      "What it does"
      <select
        value={kind_of(condition.effect)}
        on.change={update(Condition { ..condition, effect: value.first })}
      >
        for kind in Kind.all { <option value={kind.name}>{kind.label}</option> }
      </select>
    </label>
    <PlaceField condition={condition}/>
    <EffectDetail condition={condition}/>
  </div>
  <label>
    <input
      type="checkbox"
      role="switch"
      checked={condition.hours is not none}
      on.change={update(Condition {
        ..condition,
        hours: if checked { overnight } else { none },
        occasional: [],
      })}
    />
    "Only at set hours"
  </label>
  if condition.hours is not none { <HoursField clause={:condition(condition.id)}/> }
  <WordingField
    pieces={condition.wording}
    is_extra={condition.effect != :duty}
    on.change={update(Condition { ..condition, wording: value }, is_typed: true)}
  />
}

view PlaceField(condition: Condition) {
  <label>
    "Where"
    <select value={condition.area} on.change={update(Condition { ..condition, area: value })}>
      <option value="">"Whole premises"</option>
      for area in desk.license.areas.items {
        <option value={area.id}>{names.area(desk.license, area.id)}</option>
      }
      if condition.area is some(id) and not desk.license.areas.has(id) {
        <option value={id}>{prose.print(desk.license, :area(id))}</option>
      }
    </select>
  </label>
}

view EffectDetail(condition: Condition) {
  match condition.effect {
    :duty | :shut => {}
    :ban(activity) => <label>
      "Banned activity"
      <select value={activity} on.change={update(Condition { ..condition, effect: :ban(value) })}>
        for choice in Activity.all { <option value={choice.name}>{choice.label}</option> }
      </select>
    </label>
    :limit(people) => <label>
      "Most people"
      <HeadcountField
        label="Most people"
        people={people}
        on.input={update(Condition { ..condition, effect: :limit(value) }, is_typed: true)}
      />
    </label>
  }
}
