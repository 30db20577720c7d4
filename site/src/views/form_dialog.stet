// What the forms have in common.
import widgets/dialog

// A stray click outside doesn't close it, so a half-filled form isn't lost.
pub view FormDialog(
  title: Str,
  accept: Str,
  problem: Text?,
  on.accept,
  on.close,
  children: view(),
) {
  <dialog.AlertDialog class="form-dialog" aria-label={title} on.close={on.close()}>
    <form on.submit={on.accept()}>
      <h2>{title}</h2>
      <div class="fields">children()</div>
      if problem is some(message) { <p class="alert danger" role="alert">{message}</p> }
      <footer>
        <button type="button" on.click={on.close()}>"Cancel"</button>
        <button class="primary">{accept}</button>
      </footer>
    </form>
  </dialog.AlertDialog>
}
