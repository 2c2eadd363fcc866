// Says when the records in this browser aren't all that she has entered.
import router
import ../studio

pub view StorageAlerts() {
  task hold_the_tab {
    run while studio.has_unsaved_changes

    await router.ask_before_leaving("Leave, and lose the changes that couldn't be saved?")
  }

  if studio.has_unsaved_changes {
    <p class="alert danger" role="alert">
      "Your latest changes couldn't be saved in this browser, and will be lost when this tab is closed or reloaded. To keep a painting, save it to a file from the Report."
    </p>
  }
  if studio.is_unreadable {
    <p class="alert danger" role="alert">
      "The records in this browser couldn't be read, so earlier trials are missing here. Don't rely on the guide to remember them."
    </p>
  }
}
