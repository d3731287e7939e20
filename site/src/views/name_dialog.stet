import widgets/dialog

// Asks for one name. The caller closes it once that's been accepted.
pub view NameDialog(
  title: Str,
  label: Str,
  initial: Str = "",
  accept: Str = "Save",
  on.submit: Text,
  on.close,
) {
  var name: Text = initial

  <dialog.Dialog aria-label={title} on.close={on.close()}>
    <form on.submit={on.submit(@name)}>
      <h2>{title}</h2>
      <label>{label} <input autofocus autocomplete="off" value={edit @name}/></label>
      <footer>
        <button type="button" on.click={on.close()}>"Cancel"</button>
        <button class="primary" disabled={@name.is_blank()}>{accept}</button>
      </footer>
    </form>
  </dialog.Dialog>
}
