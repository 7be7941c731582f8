// The editor, with a tab for each part of the license.
import browser
import widgets/tabs
import ../desk
import ./activities { Activities }
import ./areas { Areas }
import ./conditions { Conditions }
import ./occasion_cards { Occasions }
import ./place { Section }
import ./premises { Premises }

pub view Editor() {
  // A step of Undo ends when typing moves on. A field that's removed is never told that it lost the
  // focus, so entering one counts too. And the browser's own Undo can edit the previous field
  // before it moves the focus there.
  <section
    class="editor"
    aria-label="Editor"
    on.focusin={desk.end_step()}
    on.focusout={desk.end_step()}
    on.beforeinput={if not is_at_the_focus(event) { desk.end_step() }}
  >
    <tabs.Tabs
      id="parts"
      aria-label="Parts of the license"
      items={Section.all}
      selected={place.section}
      on.select={place.show(value)}
    >
      view label(section) {
        count = desk.problems.count(problem => place.section_of(problem.clause) == section)
        <span>{section.label}</span>
        if count > 0 {
          <span class="tally">"{count}"<span class="sr-only">" to resolve"</span></span>
        }
      }
    </tabs.Tabs>
    <tabs.Panel id="parts" class="part" key={place.section}>
      match place.section {
        :premises => <Premises/>
        :areas => <Areas/>
        :activities => <Activities/>
        :conditions => <Conditions/>
        :occasions => <Occasions/>
      }
    </tabs.Panel>
  </section>
}

fn is_at_the_focus(event: TextEvent) -> Bool {
  browser.event_of(event.handle)?.target_element is some(field) and field.matches(":focus")
}
