// What the File menu and the keyboard can do.
import browser
import json
import widgets/dialog
import widgets/shortcuts { Command }
import widgets/toasts
import ./desk
import ./editor/place
import ./rules/casefile { Casefile }
import ./rules/license { License }
import ./rules/sample

pub type Action = undo | redo | download

pub const keys = [
  Command { id: Action.undo, label: "Undo", keys: "mod+z" },
  Command { id: Action.redo, label: "Redo", keys: "mod+shift+z" },
  Command { id: Action.download, label: "Save to a file", keys: "mod+s" },
]

pub fn run(command: Action) {
  match command {
    :undo => desk.undo()
    :redo => desk.redo()
    :download => download()
  }
}

pub fn download() {
  venue = desk.license.particulars.venue.trim()
  name = if venue.is_empty() { "License" } else { venue }
  Files.download(File([json.encode(desk.casefile)], "{name}.json"))
}

pub action open_file(file: File) {
  queue if running

  opened = await read_file(file) else return
  await offer_to_replace(opened)
}

// Tells the officer if the file is refused.
pub fn read_file(file: File) -> Casefile? {
  text = await Files.read_text(file)
  opened = Casefile.open(text else "")
  if opened is none {
    toasts.show("That file isn’t a license saved from this page.", kind: :error)
  }

  opened
}

pub action start_blank() {
  skip if running

  await offer_to_replace(Casefile { draft: License {} })
}

pub action load_sample() {
  skip if running

  await offer_to_replace(sample.casefile())
}

fn offer_to_replace(replacement: Casefile) {
  detail = "This page holds one license at a time. To keep this one, save it to a file first."
  if await dialog.confirm("Replace the license that’s open?", detail: detail, accept: "Replace") {
    desk.put(replacement)
    place.show(:premises)
  }
}
