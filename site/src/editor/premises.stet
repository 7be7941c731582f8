// The venue's particulars and opening hours.
import ../desk
import ../rules/town { Bylaw }
import ./flags { Flags }
import ./hours_field { HoursField }

pub view Premises() {
  <Particulars/>
  <div id="edit-H" class="slip" tabindex="-1">
    <h2>"Opening hours"</h2>
    <HoursField clause={:opening}/>
    <Flags clause={:opening}/>
  </div>
  <div class="slip">
    <h2>"Bylaws of the {town.name}"</h2>
    for bylaw in Bylaw.all {
      <p class="aside"><b>"{bylaw.number}. {bylaw.title}. "</b> {bylaw.text}</p>
    }
  </div>
}

view Particulars() {
  live given = desk.license.particulars

  <div class="slip">
    <h2>"Particulars"</h2>
    <Field
      label="Venue"
      text={@given.venue}
      on.input={desk.change(it => it.particulars.venue = value, is_typed: true)}
    />
    <Field
      label="Address"
      text={@given.address}
      on.input={desk.change(it => it.particulars.address = value, is_typed: true)}
    />
    <div class="pair">
      <Field
        label="License holder"
        text={@given.holder}
        on.input={desk.change(it => it.particulars.holder = value, is_typed: true)}
      />
      <Field
        label="Supervisor"
        text={@given.supervisor}
        on.input={desk.change(it => it.particulars.supervisor = value, is_typed: true)}
      />
      <Field
        label="License number"
        text={@given.number}
        on.input={desk.change(it => it.particulars.number = value, is_typed: true)}
      />
      <label>
        "Hearing date"
        <input
          type="date"
          value={@given.hearing}
          on.change={desk.change(it => it.particulars.hearing = value, is_typed: true)}
        />
      </label>
    </div>
  </div>
}

view Field(label: Str, text: Text, on.input: Text) {
  <label>{label} <input autocomplete="off" value={text} on.input={on.input(value)}/></label>
}
