// Changes to a study's screens and tasks.
import unicode
import ./ids { ScreenId, TaskId }
import ./names { is_same_name, tidy_name }
import ./refusal { Refusal }
import ./study { Screen, Study, Task }

// Finds the screen that has this name, and adds it if there's none.
pub fn screen_named(edit study: Study, typed: Str) -> ignorable ScreenId {
  name = tidy_name(typed)
  if study.screens.first_where(screen => is_same_name(screen.name, name)) is some(known) {
    return known.id
  }

  id = ScreenId(study.new_id())
  study.screens.push(Screen { id, name })
  id
}

pub fn screens_named(edit study: Study, typed: [Text]) -> List<ScreenId> {
  var screens = Set<ScreenId>()
  for name in typed { screens.add(screen_named(edit study, name)) }
  screens.into_list()
}

pub fn rename_screen(edit study: Study, id: ScreenId, typed: Str) {
  name = tidy_name(typed)
  if study.screens.any(other => other.id != id and is_same_name(other.name, name)) {
    fail Refusal.screen_taken
  }

  edit screen = study.screens.first_where(it => it.id == id) else fail Refusal.gone
  screen.name = name
}

pub fn remove_screen(edit study: Study, id: ScreenId) {
  was_reached = study.sessions.any(session => session.has_reached(id))
  if was_reached or study.problems.any(problem => problem.screens.has(id)) {
    fail Refusal.screen_in_use
  }

  study.screens.retain(screen => screen.id != id)
  for edit task in study.tasks { task.route.retain(screen => screen != id) }
}

// A task as it's typed. The route is of names, and any that are new become screens.
pub data TaskForm { title: Text, prompt: Text = "", route: List<Text> = [] }

pub fn add_task(edit study: Study, form: TaskForm) -> ignorable TaskId {
  id = TaskId(study.new_id())
  task = task_from(edit study, id, form)
  study.tasks.push(task)
  id
}

pub fn revise_task(edit study: Study, id: TaskId, form: TaskForm) {
  position = study.tasks.find_where(task => task.id == id) else fail Refusal.gone
  revised = task_from(edit study, id, form)
  study.tasks[position] = revised
}

fn task_from(edit study: Study, id: TaskId, form: TaskForm) -> Task {
  title = tidy_name(form.title)
  if study.tasks.any(other => other.id != id and is_same_name(other.title, title)) {
    fail Refusal.task_taken
  }

  route = screens_named(edit study, form.route)
  Task { id, title, prompt: unicode.trim(form.prompt), route }
}

pub fn remove_task(edit study: Study, id: TaskId) {
  if study.sessions.any(session => session.has_tried(id)) { fail Refusal.task_in_use }
  study.tasks.retain(task => task.id != id)
}
