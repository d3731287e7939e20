import icons { Icon }
import widgets/combobox { Combobox }
import widgets/dialog
import widgets/shortcuts
import ../state/desk
import ../state/keys

// The button that lists the console's keys, and the dialogs that those keys open.
pub view KeyHelp() {
  <button
    class="ghost icon wide-only"
    aria-label="Keys"
    data-tip="Keys"
    data-tip-keys="?"
    on.click={keys.run(:open(:help))}
  >
    <Icon name={icons.keyboard}/>
  </button>
  if keys.overlay == :palette {
    <Finder/>
  } else if keys.overlay == :help {
    <dialog.Dialog aria-label="The console's keys" on.close={keys.close_overlay()}>
      <h2>"The console's keys"</h2>
      <p class="muted">
        "In a field, press Escape first. If you went there by N or P, an Enter that saves hands the "
        "keys back, with no Escape. Otherwise the cursor stays, as it does when nothing is saved."
      </p>
      <shortcuts.Sheet commands={keys.commands}/>
      <footer><button on.click={keys.close_overlay()}>"Close"</button></footer>
    </dialog.Dialog>
  }
}

// shortcuts.Palette looks the same, but can't put a screen first.
view Finder() {
  var typed = ""

  <dialog.Dialog class="palette" aria-label="Commands" on.close={keys.close_overlay()}>
    <Combobox
      autofocus
      aria-label="Commands"
      placeholder="Search commands"
      popup_label="Commands"
      mode={:always_open}
      text={@typed}
      options={keys.search(keys.commands, desk.study.screens, @typed)}
      on.input={@typed = value}
      on.pick={
        keys.close_overlay()
        keys.run(value.id)
      }
    >
      view row(command) {
        {command.label}
        if not command.keys.is_empty() { " " <shortcuts.KeyCaps keys={command.keys}/> }
      }
    </Combobox>
  </dialog.Dialog>
}
