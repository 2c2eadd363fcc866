import widgets/dialog

// A form in a dialog. A click outside leaves it open, so that what was typed isn't lost.
pub view FormDialog(
  title: Str,
  accept: Str,
  problem: Text?,
  on.submit,
  on.close,
  children: view(),
  extra_button: view(),
) {
  <dialog.AlertDialog role="dialog" aria-label={title} on.close={on.close()}>
    <form on.submit={on.submit()}>
      <h2>{title}</h2>
      children()
      if problem is some(message) { <p class="alert danger" role="alert">{message}</p> }
      <footer>
        extra_button()
        <button type="button" on.click={on.close()}>"Cancel"</button>
        <button class="primary">{accept}</button>
      </footer>
    </form>
  </dialog.AlertDialog>
}
