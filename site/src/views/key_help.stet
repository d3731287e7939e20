import icons { Icon }
import widgets/dialog
import widgets/shortcuts
import ../state/keys

// The list of the console's keys, and the button that opens it.
pub view KeyHelp() {
  <button
    class="ghost icon wide-only"
    aria-label="Keys"
    data-tip="Keys"
    data-tip-keys="?"
    on.click={keys.run(:open(:help))}
  >
    <Icon name={icons.keyboard}/>
  </button>
  if keys.overlay == :help {
    <dialog.Dialog aria-label="The console's keys" on.close={keys.close_overlay()}>
      <h2>"The console's keys"</h2>
      <p class="muted">
        "In a field, press Escape first. If you went there by N or P, an Enter that saves hands the "
        "keys back, with no Escape. Otherwise the cursor stays, as it does when nothing is saved."
      </p>
      <shortcuts.Sheet commands={keys.offered}/>
      <footer><button on.click={keys.close_overlay()}>"Close"</button></footer>
    </dialog.Dialog>
  }
}
