// Says when the records in this browser aren't all that she has entered.
import browser
import router
import ../studio/saving
import ../studio/unreadable
import ./erasing

pub view StorageAlerts() {
  task hold_the_tab {
    run while saving.has_unsaved_changes

    await router.ask_before_leaving("Leave, and lose the changes that couldn't be saved?")
  }

  if saving.is_behind {
    <p class="alert danger" role="alert">
      "This tab is missing another tab's changes, so it gives no advice, and its own changes couldn't be saved. To catch up, save each painting that you've changed here to a file from the Report, and note what you entered. Then reload this tab, and enter that again."
    </p>
  } else if saving.has_unsaved_changes {
    <p class="alert danger" role="alert">
      "Your latest changes couldn't be saved in this browser, and will be lost when this tab is closed or reloaded. To keep a painting, save it to a file from the Report."
    </p>
  }
  if unreadable.has_any {
    <div class="alert danger" role="alert">
      <p>
        "Records in this browser couldn't be read, so earlier trials are missing here. Don't rely on the guide to remember them."
      </p>
      <button class="small" on.click={download_unreadable()}>"Save them to a file"</button>
      if not saving.is_unreadable {
        <button class="small" on.click={give_up()}>"Give them up…"</button>
      }
    </div>
  }
}

fn download_unreadable() {
  Files.download(File([unreadable.text()], "unreadable-records.txt"))
}

action give_up() {
  skip if running

  await erasing.ask(:unreadable_records(unreadable.text()))
}
