import widgets/dialog
import ../rules/names
import ../rules/painting { Outcome }

// Why a form with this name in it wasn't saved, if it wasn't.
pub fn refusal(outcome: Outcome, name: Str) -> Text? {
  match outcome {
    :saved => none
    :name_taken => names.already_listed(name)
    :outdated => "This has been changed in another tab. Cancel, and open it again."
    :in_use =>
      "A trial has used this solvent, so it stays on record. If it has run out, untick “On hand”."
    :needs_yes(_) => "Nothing was saved, since the trials that use it changed in another tab."
  }
}

// A form in a dialog. A click outside leaves it open, so that what was typed isn't lost.
pub view FormDialog(
  title: Str,
  accept: Str,
  problem: Text?,
  on.submit,
  on.close,
  children: view(),
  extra_button: view(),
) {
  <dialog.AlertDialog role="dialog" aria-label={title} on.close={on.close()}>
    <form on.submit={on.submit()}>
      <h2>{title}</h2>
      children()
      if problem is some(message) { <p class="alert danger" role="alert">{message}</p> }
      <footer>
        extra_button()
        <button type="button" on.click={on.close()}>"Cancel"</button>
        <button class="primary">{accept}</button>
      </footer>
    </form>
  </dialog.AlertDialog>
}
