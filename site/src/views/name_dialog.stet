import widgets/dialog

// Asks for one name, and submits it only if it was edited. The caller closes it once that's been
// accepted.
pub view NameDialog(
  title: Str,
  label: Str,
  current: Str = "",
  accept: Str = "Save",
  on.submit: Text,
  on.close,
) {
  // Until it's edited it follows the current name, which another tab may change.
  var typed: Text? = none
  live name: Text = @typed else current

  <dialog.Dialog aria-label={title} on.close={on.close()}>
    <form on.submit={if @typed is none { on.close() } else { on.submit(@name) }}>
      <h2>{title}</h2>
      <label>
        {label} <input autofocus autocomplete="off" value={@name} on.input={@typed = value}/>
      </label>
      <footer>
        <button type="button" on.click={on.close()}>"Cancel"</button>
        <button class="primary" disabled={@name.is_blank()}>{accept}</button>
      </footer>
    </form>
  </dialog.Dialog>
}
