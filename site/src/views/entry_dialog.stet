import icons
import text_search
import widgets/combobox { Combobox }
import widgets/dialog
import ../rules/corrections { Edits, correct_entry, remove_entry, revise_entry }
import ../rules/ids { EntryId, SessionId, TaskId }
import ../rules/session { Entry, Session }
import ../rules/stopwatch { clock_text }
import ../rules/wording { headline }
import ../state/desk
import ./icon_button { IconButton }

// A button that opens an entry, to reword it, file it under a problem or remove it.
pub view EditEntry(session: Session, entry: Entry) {
  var is_open = false
  live name = "{clock_text(entry.at)} {headline(desk.study, entry)}"

  <IconButton icon={icons.pencil} verb="Edit" object={@name} on.click={@is_open = true}/>
  if @is_open {
    <EntryDialog key={entry.id} session={session} entry={entry} on.close={@is_open = false}/>
  }
}

view EntryDialog(session: Session, entry: Entry, on.close) {
  // Until a field is edited it follows the entry, which another tab may change.
  var new_text: Text? = none
  var new_task: Int? = none
  var new_title: Text? = none
  live text: Text = @new_text else entry.text
  live hinted_task: Int? = if entry.event is :hint(task) { @new_task else Int(task) } else { none }
  live title: Text =
    @new_title else (entry.problem.map(id => "{desk.study.problem_title(id)}") else "")
  live titles =
    desk.study.problems.map(it => it.title).filter(it => text_search.contains(it, @title))

  fn save() {
    if correct(session.id, entry.id, @text, @title, @hinted_task) { on.close() }
  }

  <dialog.AlertDialog aria-label="Edit entry" on.close={on.close()}>
    <form on.submit={save()}>
      <hgroup>
        <h2>{headline(desk.study, entry)}</h2>
        <p>"{session.participant}, at {clock_text(entry.at)}"</p>
      </hgroup>
      if entry.event.can_be_filed() {
        <div class="field">
          <label for="filed">"Filed under"</label>
          <Combobox
            id="filed"
            placeholder="Pick a problem, or name a new one"
            text={@title}
            options={@titles}
            on.input={@new_title = value}
            on.pick={@new_title = value}
          >
            view row(option) { {option} }
          </Combobox>
          <small class="muted">"Filing it says that {session.participant} met the problem."</small>
        </div>
      }
      if @hinted_task is not none {
        <label>
          "Task that it helped with"
          <select value={@hinted_task} on.change={@new_task = value}>
            for task in desk.study.tasks { <option value="{Int(task.id)}">{task.title}</option> }
          </select>
        </label>
      }
      <label>
        "Words" <textarea autofocus value={@text} on.input={@new_text = value}></textarea>
      </label>
      <footer>
        <RemoveEntry session={session} entry={entry}/>
        <button type="button" class="end" on.click={on.close()}>"Cancel"</button>
        <button class="primary">"Save"</button>
      </footer>
    </form>
  </dialog.AlertDialog>
}

fn correct(owner: SessionId, id: EntryId, text: Str, title: Str, hinted_task: Int?) -> Bool {
  claim before correct_entry(_, session, entry, _, _) { session == owner and entry == id }
  claim before revise_entry(_, session, entry, _, _) { session == owner and entry == id }

  desk.change("edit an entry", it => {
    correct_entry(edit it, owner, id, none, Edits { task: hinted_task.map(task => TaskId(task)) })
    revise_entry(edit it, owner, id, text, title)
  })
}

// A claim in app.stet lets only this view remove an entry.
view RemoveEntry(session: Session, entry: Entry) {
  claim before remove_entry(_, owner, id) { owner == session.id and id == entry.id }

  fn remove() {
    desk.change("remove an entry", it => remove_entry(edit it, session.id, entry.id))
  }

  <button type="button" class="ghost danger" on.click={remove()}>"Remove entry"</button>
}
