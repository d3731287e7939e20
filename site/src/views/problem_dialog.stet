import widgets/dialog
import widgets/toasts
import ../rules/plan { ScreenChoice }
import ../rules/problems { remove_problem, revise_problem }
import ../rules/study { Problem }
import ../state/desk
import ./screen_picker { ScreenPicker }

pub view ProblemDialog(problem: Problem, on.close) {
  // Until a field is edited it follows the study, which another tab may change.
  var new_title: Text? = none
  var new_screens: List<ScreenChoice>? = none
  live latest: Problem = desk.study.problem(problem.id) else problem
  live title: Text = @new_title else @latest.title
  live screens = @new_screens else @latest.screens.map(id => ScreenChoice.known(id))

  fn save() {
    if desk.change("edit a problem", it => revise_problem(edit it, problem.id, @title, @screens)) {
      on.close()
    }
  }

  fn remove() {
    desk.change("remove a problem", it => remove_problem(edit it, problem.id))
    toasts.show("Removed. Its notes are under “Not filed yet”.")
    on.close()
  }

  <dialog.AlertDialog aria-label="Edit problem" on.close={on.close()}>
    <form on.submit={save()}>
      <h2>"Edit problem"</h2>
      <label>
        "Name" <input autofocus autocomplete="off" value={@title} on.input={@new_title = value}/>
      </label>
      <ScreenPicker
        label="Where it happens"
        hint="Its rate is out of those who reached any of these screens."
        chosen={@screens}
        on.choose={@new_screens = value}
      />
      <footer>
        <button type="button" class="ghost danger" on.click={remove()}>"Remove problem"</button>
        <button type="button" class="end" on.click={on.close()}>"Cancel"</button>
        <button class="primary" disabled={@title.is_blank()}>"Save"</button>
      </footer>
    </form>
  </dialog.AlertDialog>
}
