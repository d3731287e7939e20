// The field for notes and quotations.
import icons { Icon }
import ../state/cursor { Spot }
import ../state/notepad
import ./problem_select { ProblemSelect }

pub view Composer() {
  fn save(is_quote: Bool) {
    notepad.save_note(is_quote)
    cursor.go_to(:note)
  }

  <form
    class="composer"
    on.submit={if notepad.save_note(notepad.is_quotation) { cursor.hand_keys_back() }}
  >
    <input
      id={Spot.note.id}
      aria-label="Note or quote"
      placeholder="Type a note, or “ for a quote"
      autocomplete="off"
      value={notepad.note.text}
      on.input={notepad.type_note(value)}
      on.blur={cursor.hear_blur(:note)}
    />
    <div class="inline-form">
      <ProblemSelect
        aria-label="Problem that it's about"
        problems={notepad.topics}
        chosen={notepad.topic}
        on.choose={notepad.choose_topic(value)}
      />
      <button type="button" disabled={not notepad.has_note} on.click={save(false)}>"Note"</button>
      <button type="button" disabled={not notepad.has_note} on.click={save(true)}>
        <Icon name={icons.quote}/>"Quote"
      </button>
    </div>
  </form>
}
