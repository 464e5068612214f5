// The frame, heading and footer of each dialog that holds a form.
import widgets/dialog

// `accept` is the label of the button that sends it. Other attributes, such as `edits` and
// `on.submit`, go to the form.
pub view FormDialog(title: Str, accept: Str = "Save", children: view(), on.close, ...form) {
  <dialog.AlertDialog aria-label={title} on.close={on.close()}>
    <form ...>
      <h2>{title}</h2>
      children()
      <footer>
        <button type="button" on.click={on.close()}>"Cancel"</button>
        <button class="primary">{accept}</button>
      </footer>
    </form>
  </dialog.AlertDialog>
}
