// The editor, with a tab for each part of the license.
import widgets/tabs
import ../desk
import ./activities { Activities }
import ./areas { Areas }
import ./conditions { Conditions }
import ./occasion_cards { Occasions }
import ./place { Section }
import ./premises { Premises }

pub view Editor() {
  // A field that's removed is never told that it lost the focus, so entering one ends a step too.
  <section
    class="editor"
    aria-label="Editor"
    on.focusin={desk.end_step()}
    on.focusout={desk.end_step()}
  >
    <tabs.Tabs
      id="parts"
      aria-label="Parts of the license"
      items={Section.all}
      selected={place.section}
      on.select={place.show(value)}
    >
      view label(section) {
        count = desk.problems.count(problem => place.section_of(problem.clause) == section)
        <span>{section.label}</span>
        if count > 0 {
          <span class="tally">"{count}"<span class="sr-only">" to resolve"</span></span>
        }
      }
    </tabs.Tabs>
    <tabs.Panel id="parts" class="part" key={place.section}>
      match place.section {
        :premises => <Premises/>
        :areas => <Areas/>
        :activities => <Activities/>
        :conditions => <Conditions/>
        :occasions => <Occasions/>
      }
    </tabs.Panel>
  </section>
}
