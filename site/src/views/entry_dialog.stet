import icons
import widgets/dialog
import ../rules/corrections {
  Edits, correct_time_and_event, put_back, remove_entry, reword_and_file,
}
import ../rules/ids { EntryId }
import ../rules/session { Entry, Event, Session }
import ../rules/stopwatch { Seconds, clock_text }
import ../rules/wording { headline }
import ../state/console
import ../state/desk
import ./entry_fields { FilingField, ScreenField, SignField, TaskField, TimeField }
import ./icon_button { IconButton }

// A button that opens an entry, to correct it, file it under a problem or remove it.
pub view EditEntry(session: Session, entry: Entry) {
  var is_open = false
  live name = "{clock_text(entry.at)} {headline(desk.study, entry.event)}"

  <IconButton icon={icons.pencil} verb="Edit" object={@name} on.click={@is_open = true}/>
  if @is_open {
    <EntryDialog key={entry.id} session={session} entry={entry} on.close={@is_open = false}/>
  }
}

view EntryDialog(session: Session, entry: Entry, on.close) {
  // Until a field is edited it follows the entry, which another tab may change.
  var new_time: Text? = none
  var edits = Edits {}
  var new_text: Text? = none
  var new_title: Text? = none
  live text: Text = @new_text else entry.text
  live title: Text =
    @new_title else (entry.problem.map(id => "{desk.study.problem_title(id)}") else "")

  fn save() {
    if correct(session, entry.id, @new_time, @edits, @text, @title) { on.close() }
  }

  // Put back leaves words and filing alone, so any that were typed are still there to save.
  fn restore_first() {
    if not restore(session, entry.id) { return }
    (@new_time, @edits) = (none, Edits {})
    if @new_text is none and @new_title is none { on.close() }
  }

  <dialog.AlertDialog aria-label="Edit entry" on.close={on.close()}>
    <form on.submit={save()}>
      <hgroup>
        <h2>{headline(desk.study, entry.event)}</h2>
        <p>"{session.participant}, at {clock_text(entry.at)}"</p>
      </hgroup>
      if entry.mark is some(:corrected(first)) {
        <div class="first-logged">
          <p>
            <small class="muted">"First logged at {clock_text(first.at)}"</small>
            " {headline(desk.study, first.event)}"
          </p>
          <button type="button" on.click={restore_first()}>"Put back"</button>
        </div>
      }
      <TimeField
        session={session}
        text={@new_time else clock_text(entry.at)}
        on.type={@new_time = value}
      />
      <EventFields happened={@edits.applied_to(entry.event)} edits={edit @edits}/>
      if entry.event.can_be_filed() {
        <FilingField session={session} title={@title} on.type={@new_title = value}/>
      }
      <label>
        "Words" <textarea autofocus value={@text} on.input={@new_text = value}></textarea>
      </label>
      <footer>
        <RemoveEntry session={session} entry={entry}/>
        <button type="button" class="end" on.click={on.close()}>"Cancel"</button>
        <button class="primary">"Save"</button>
      </footer>
    </form>
  </dialog.AlertDialog>
}

view EventFields(happened: Event, edit edits: Edits) {
  if happened.task() is some(task) {
    <TaskField is_hint={happened is :hint(_)} chosen={task} on.choose={@edits.task = value}/>
  }
  match happened {
    :start(_) | :start_over(_) | :hint(_) => {}
    :finish(_, outcome) => <label>
      "Outcome"
      <select value={outcome} on.change={@edits.outcome = value}>
        <option value="completed">"Completed"</option>
        <option value="gave_up">"Gave up"</option>
      </select>
    </label>
    :visit(screen) => <ScreenField
      screens={desk.study.screens.map(it => it.id)}
      chosen={screen}
      on.choose={@edits.screen = value}
    />
    :stumble(sign) => <SignField chosen={sign} on.choose={@edits.sign = value}/>
    :note | :quote => <label>
      "Kind"
      <select
        value={if happened == :quote { "quote" } else { "note" }}
        on.change={@edits.is_quote = value == "quote"}
      >
        <option value="note">"Note"</option>
        <option value="quote">"Quote"</option>
      </select>
    </label>
  }
}

fn correct(
  session: Session,
  id: EntryId,
  time: Text?,
  edits: Edits,
  text: Str,
  title: Str,
) -> Bool {
  claim before correct_time_and_event(_, owner, entry, _, _) { owner == session.id and entry == id }
  claim before reword_and_file(_, owner, entry, _, _) { owner == session.id and entry == id }

  // The entry moves first, so that a new problem gets the screen of its new time.
  desk.change("edit an entry", it => {
    at: Seconds? = if time is some(typed) { console.read_time(session, typed) } else { none }
    correct_time_and_event(edit it, session.id, id, at, edits)
    reword_and_file(edit it, session.id, id, text, title)
  })
}

fn restore(session: Session, id: EntryId) -> Bool {
  claim before put_back(_, owner, entry) { owner == session.id and entry == id }

  desk.change("put an entry back", it => put_back(edit it, session.id, id))
}

// A claim in app.stet lets only this view remove an entry.
view RemoveEntry(session: Session, entry: Entry) {
  claim before remove_entry(_, owner, id) { owner == session.id and id == entry.id }

  fn remove() {
    desk.change("remove an entry", it => remove_entry(edit it, session.id, entry.id))
  }

  <button type="button" class="ghost danger" on.click={remove()}>"Remove entry"</button>
}
