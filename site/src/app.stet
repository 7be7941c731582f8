import extra/panes { Pane, Panes }
import widgets/tooltips
import ./editor/editor { Editor }
import ./masthead { Masthead }
import ./preview/preview { Preview }

const layout = [
  Pane { label: "Editor", size: 430, least: 360 },
  Pane { label: "Preview", least: 460 },
]

view Page() {
  <div class="app">
    <Masthead/>
    <main>
      <Panes panes={layout}>
        view pane(index) {
          if index == 0 { <Editor/> } else { <Preview/> }
        }
      </Panes>
    </main>
    <tooltips.Tooltips/>
  </div>
}
