// Saves a painting's record to a file, and opens one, to keep it safe or to move it to another
// browser.
import browser
import json
import uploads
import ../rules/painting { Painting }
import ../studio

pub fn download() {
  Files.download(File([json.encode(studio.current)], "{studio.current.title}.cleaning-tests.json"))
}

pub view OpenButton(on.open, on.refuse: Text) {
  action open(file: File) {
    skip if running

    text = await Files.read_text(file)
    if json.try_decode<Painting>(text else "") is some(record) {
      studio.adopt_painting(record)
      await on.open()
    } else {
      await on.refuse("That file isn't a record that this page saved, or it's damaged.")
    }
  }

  <uploads.FileButton
    class="ghost"
    accept=".json"
    multiple={false}
    on.files={for file in value { open(file) }}
  >
    "Open a file…"
  </uploads.FileButton>
}
