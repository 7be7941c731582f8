import extra/panes { Pane, Panes }
import widgets/dialog
import widgets/shortcuts
import widgets/toasts
import widgets/tooltips
import ./commands
import ./desk
import ./editor/editor { Editor }
import ./masthead { Masthead }
import ./preview/preview { Preview }

const layout = [
  Pane { label: "Editor", size: 430, least: 360 },
  Pane { label: "Preview", least: 460 },
]

view Page() {
  var listener = shortcuts.Listener()

  <div
    class="app"
    on.keydown={if @listener.press(event, commands.keys) is some(command) { commands.run(command) }}
  >
    <Masthead/>
    if desk.is_unreadable {
      <p class="alert warning" role="alert">
        "The license saved in this browser couldn’t be read, so this is the sample."
      </p>
    }
    <main>
      <Panes panes={layout}>
        view pane(index) {
          if index == 0 { <Editor/> } else { <Preview/> }
        }
      </Panes>
    </main>
    <dialog.ConfirmDialog/>
    <toasts.ToastList/>
    <tooltips.Tooltips/>
  </div>
}
