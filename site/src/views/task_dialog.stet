import widgets/dialog
import ../rules/plan { ScreenChoice, TaskForm }
import ../rules/study { Task }
import ../state/desk
import ./screen_picker { ScreenPicker }

// Edits a task, or adds one if `task` is none.
pub view TaskDialog(task: Task?, on.close) {
  // Until a field is edited it follows the study, which another tab may change.
  var new_title: Text? = none
  var new_prompt: Text? = none
  var new_route: List<ScreenChoice>? = none
  live latest: Task? = task.map(opened => desk.study.task(opened.id) else opened)
  live title: Text = @new_title else (@latest?.title else "")
  live prompt: Text = @new_prompt else (@latest?.prompt else "")
  live route = @new_route else (@latest?.route else []).map(id => ScreenChoice.known(id))
  live heading = if task is none { "New task" } else { "Edit task" }

  fn save() {
    form = TaskForm { title: @title, prompt: @prompt, route: @route }
    is_saved = match task {
      some(known) => desk.change("edit a task", it => plan.revise_task(edit it, known.id, form))
      none => desk.change("add a task", it => { plan.add_task(edit it, form) })
    }

    if is_saved { on.close() }
  }

  // A stray click outside an AlertDialog doesn't close it, and so loses no typing.
  <dialog.AlertDialog aria-label={@heading} on.close={on.close()}>
    <form on.submit={save()}>
      <h2>{@heading}</h2>
      <label>
        "Short title"
        <input
          autofocus
          autocomplete="off"
          placeholder="Buy a day pass"
          value={@title}
          on.input={@new_title = value}
        />
      </label>
      <label>
        "What you'll read aloud"
        <textarea placeholder="Optional" value={@prompt} on.input={@new_prompt = value}></textarea>
      </label>
      <ScreenPicker
        label="Expected screens"
        hint="Press Enter after each one. A visit to any other screen is a detour."
        chosen={@route}
        on.choose={@new_route = value}
      />
      <footer>
        <button type="button" on.click={on.close()}>"Cancel"</button>
        <button class="primary" disabled={@title.is_blank()}>"Save"</button>
      </footer>
    </form>
  </dialog.AlertDialog>
}
