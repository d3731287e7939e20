import widgets/combobox { Combobox }
import widgets/dialog
import widgets/shortcuts
import ../rules/finder { search }
import ../state/desk
import ../state/keys

// Finds a command by its name. shortcuts.Palette can't put a screen first, so this only borrows the
// class that gives it its look.
pub view Finder() {
  var typed = ""

  <dialog.Dialog class="palette" aria-label="Commands" on.close={keys.close_overlay()}>
    <Combobox
      autofocus
      aria-label="Commands"
      placeholder="Search commands"
      popup_label="Commands"
      mode={:always_open}
      text={@typed}
      options={search(keys.offered, desk.study.screens, @typed)}
      on.input={@typed = value}
      on.pick={
        keys.close_overlay()
        keys.run(value.id)
      }
    >
      view row(command) {
        {command.label}
        if not command.keys.is_empty() { " " <shortcuts.KeyCaps keys={command.keys}/> }
      }
    </Combobox>
  </dialog.Dialog>
}
