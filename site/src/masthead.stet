// The bar along the top.
import icons { Icon }
import widgets/menus { Menu, MenuItem }
import ./commands
import ./desk
import ./preview/crest { Crest }
import ./review { Review }
import ./rules/town
import ./verdict { Verdict }

pub view Masthead() {
  var is_reviewing = false

  <header class="masthead dark">
    <Crest/>
    <h1>"Premises License Drafter " <small>{town.name}</small></h1>
    <button
      class="ghost icon"
      aria-label="Undo"
      data-tip="Undo"
      disabled={not desk.can_undo}
      on.click={desk.undo()}
    >
      <Icon name={icons.undo_2}/>
    </button>
    <button
      class="ghost icon"
      aria-label="Redo"
      data-tip="Redo"
      disabled={not desk.can_redo}
      on.click={desk.redo()}
    >
      <Icon name={icons.redo_2}/>
    </button>
    <FileMenu/>
    <Verdict/>
    <button class="review" on.click={@is_reviewing = true}>"Review and issue"</button>
  </header>
  if @is_reviewing { <Review on.close={@is_reviewing = false}/> }
}

view FileMenu() {
  // A new key replaces the field, so that the same file can be chosen again.
  var files_chosen = 0

  <Menu class="ghost">
    view label() { "File" <Icon name={icons.chevron_down}/> }
    <MenuItem on.click={commands.start_blank()}>"Start a blank license"</MenuItem>
    <MenuItem on.click={commands.load_sample()}>"Load the sample"</MenuItem>
    <MenuItem on.click={Window.click_match("#license-file", 0)}>"Open a file…"</MenuItem>
    <MenuItem on.click={commands.download()}>"Save to a file"</MenuItem>
    <MenuItem on.click={Window.print()}>"Print the certificate"</MenuItem>
  </Menu>
  <input
    type="file"
    id="license-file"
    class="sr-only"
    tabindex="-1"
    aria-label="License file"
    accept=".json"
    key={@files_chosen}
    on.change={
      for file in event.files { commands.open_file(file) }
      @files_chosen += 1
    }
  />
}
