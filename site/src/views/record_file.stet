// Saves a painting's record to a file, and opens one, to keep it safe or to move it to another
// browser.
import browser
import uploads
import ../rules/record { Refusal }
import ../studio
import ../studio/edits

// A file that wouldn't open is still better than none, so it's saved, and the result says why not.
pub fn download() -> Refusal? {
  text = record.write(studio.current)
  Files.download(File([text], "{studio.current.title}.cleaning-tests.json"))
  _ = record.parse(text) catch refusal { return refusal }
  none
}

pub view OpenButton(on.open, on.refuse: Text) {
  action open(file: File) {
    skip if running

    text = await Files.read_text(file)
    opened = record.parse(text else "") catch refusal {
      await on.refuse(refusal.message)
      return
    }

    edits.adopt_painting(opened)
    await on.open()
  }

  <uploads.FileButton
    class="ghost"
    accept=".json"
    multiple={false}
    on.files={for file in value { open(file) }}
  >
    "Open a file…"
  </uploads.FileButton>
}
