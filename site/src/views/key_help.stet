import icons { Icon }
import widgets/dialog
import widgets/shortcuts
import ../state/keys

// The button that lists the console's keys, and the dialogs that those keys open.
pub view KeyHelp() {
  <button
    class="ghost icon wide-only"
    aria-label="Keys"
    data-tip="Keys"
    data-tip-keys="?"
    on.click={keys.run(:open(:help))}
  >
    <Icon name={icons.keyboard}/>
  </button>
  if keys.overlay == :palette {
    <shortcuts.Palette
      commands={keys.commands}
      on.run={keys.run(value)}
      on.close={keys.close_overlay()}
    />
  } else if keys.overlay == :help {
    <dialog.Dialog aria-label="The console's keys" on.close={keys.close_overlay()}>
      <h2>"The console's keys"</h2>
      <p class="muted">"In a field, press Escape first."</p>
      <shortcuts.Sheet commands={keys.commands}/>
      <footer><button on.click={keys.close_overlay()}>"Close"</button></footer>
    </dialog.Dialog>
  }
}
