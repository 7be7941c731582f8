// A number of people, which is passed on at each key.
import ../rules/license { Headcount }

pub view HeadcountField(label: Str, people: Headcount, on.input: Headcount) {
  // A tied var goes back to its earlier value while the text isn't valid, so "12O" never means 12.
  var typed = people

  task follow_license {
    restart on people

    @typed = people
  }

  <input inputmode="numeric" aria-label={label} value={edit @typed} on.input={on.input(@typed)}/>
}
