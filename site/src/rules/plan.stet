// Changes to a study's screens and tasks.
import unicode
import extra/sortable { Move }
import ./ids { ScreenId, TaskId }
import ./names { is_same_name, tidy_name }
import ./refusal { Refusal }
import ./session { Event }
import ./soundness { is_sound, lists_screen, uses_of }
import ./study { Screen, Study, Task }

// Only the plan differs, so every log and every problem is as it was.
spec fn changes_only_plan(before: Study, after: Study) -> Bool {
  after == Study { ..before, screens: after.screens, tasks: after.tasks, next_id: after.next_id }
}

// All that differs is that there may be more screens, which have new ids.
pub spec fn only_adds_screens(before: Study, after: Study) -> Bool {
  after == Study { ..before, screens: after.screens, next_id: after.next_id }
    and before.screens.is_prefix_of(after.screens)
    and before.next_id <= after.next_id
    and every id: Int {
      id >= before.next_id or uses_of(after, id) == uses_of(before, id)
    }
}

// Finds the screen that has this name, and adds it if there's none.
pub fn screen_named(edit study: Study, typed: Str) -> ignorable ScreenId {
  claim only_adds_screens(old study, study)
  claim if succeeds { lists_screen(study.screens, result) }
  claim if succeeds and is_sound(old study) { is_sound(study) }

  name = tidy_name(typed)
  if study.screens.first_where(screen => is_same_name(screen.name, name)) is some(known) {
    return known.id
  }

  id = ScreenId(study.new_id())
  study.screens.push(Screen { id, name })
  id
}

// A screen that's picked is held by its id, since its name may change before the form is saved.
pub type ScreenChoice = known(ScreenId) | named(Text)

// Every screen that was picked is there, and no other is unless a name was typed.
pub spec fn follows_choices(screens: [ScreenId], choices: [ScreenChoice]) -> Bool {
  choices.all(choice => if choice is :known(id) { screens.has(id) } else { true })
    and screens.all(id => choices.any(choice => choice == :known(id) or choice is :named(_)))
}

fn screen_chosen(edit study: Study, choice: ScreenChoice) -> ScreenId {
  claim only_adds_screens(old study, study)
  claim if succeeds { lists_screen(study.screens, result) }
  claim if succeeds and choice is :known(id) { result == id }
  claim if succeeds and is_sound(old study) { is_sound(study) }

  match choice {
    :known(id) => if study.has_screen(id) { id } else { fail Refusal.gone }
    :named(name) => screen_named(edit study, name)
  }
}

pub fn screens_chosen(edit study: Study, choices: [ScreenChoice]) -> List<ScreenId> {
  claim only_adds_screens(old study, study)
  claim if succeeds { result.all(id => lists_screen(study.screens, id)) }
  claim if succeeds { result.is_empty() == choices.is_empty() }
  claim if succeeds { follows_choices(result, choices) }
  claim if succeeds and is_sound(old study) { is_sound(study) }

  var screens = Set<ScreenId>()
  for i, choice in choices {
    invariant every done in choices[..i] {
      if done is :known(id) { screens.has(id) }
    }

    invariant every id in screens { choices.any(it => it == :known(id) or it is :named(_)) }
    invariant screens.is_empty() == (i == 0)

    screens.add(screen_chosen(edit study, choice))
  }

  screens.into_list()
}

pub fn rename_screen(edit study: Study, id: ScreenId, typed: Str) {
  claim changes_only_plan(old study, study)
  claim if succeeds and is_sound(old study) { is_sound(study) }

  name = tidy_name(typed)
  if study.screens.any(other => other.id != id and is_same_name(other.name, name)) {
    fail Refusal.screen_taken
  }

  edit screen = study.screens.first_where(it => it.id == id) else fail Refusal.gone
  screen.name = name
}

pub fn move_screen(edit study: Study, move: Move<ScreenId>) {
  claim changes_only_plan(old study, study)
  claim if is_sound(old study) { is_sound(study) }

  move.apply(edit study.screens, screen => screen.id)
}

// Whether putting back some corrected entry would log an event of this sort.
fn was_first_logged(study: Study, is_wanted: fn(Event) -> Bool) -> Bool {
  study.sessions.any(session => {
    session.entries.any(it => it.mark is some(:corrected(first)) and is_wanted(first.event))
  })
}

pub fn remove_screen(edit study: Study, id: ScreenId) {
  claim changes_only_plan(old study, study)
  claim if succeeds and is_sound(old study) { is_sound(study) }

  was_reached = study.sessions.any(session => session.has_reached(id))
  if was_reached or study.problems.any(problem => problem.screens.has(id)) {
    fail Refusal.screen_in_use
  }

  if was_first_logged(study, event => event == :visit(id)) { fail Refusal.first_logged }
  study.screens.retain(screen => screen.id != id)
  for edit task in study.tasks { task.route.retain(screen => screen != id) }
}

// A task as it's typed. Any new names in its route become screens.
pub data TaskForm { title: Text, prompt: Text = "", route: List<ScreenChoice> = [] }

pub fn add_task(edit study: Study, form: TaskForm) -> ignorable TaskId {
  claim changes_only_plan(old study, study)
  claim if succeeds and is_sound(old study) { is_sound(study) }

  id = TaskId(study.new_id())
  task = task_from(edit study, id, form)
  study.tasks.push(task)
  id
}

pub fn revise_task(edit study: Study, id: TaskId, form: TaskForm) {
  claim changes_only_plan(old study, study)
  claim if succeeds and is_sound(old study) { is_sound(study) }

  position = study.tasks.find_where(task => task.id == id) else fail Refusal.gone
  revised = task_from(edit study, id, form)
  study.tasks[position] = revised
}

fn task_from(edit study: Study, id: TaskId, form: TaskForm) -> Task {
  claim only_adds_screens(old study, study)
  claim if succeeds {
    result.id == id and result.route.all(it => lists_screen(study.screens, it))
  }

  claim if succeeds and is_sound(old study) { is_sound(study) }

  title = tidy_name(form.title)
  if study.tasks.any(other => other.id != id and is_same_name(other.title, title)) {
    fail Refusal.task_taken
  }

  route = screens_chosen(edit study, form.route)
  Task { id, title, prompt: unicode.trim(form.prompt), route }
}

pub fn move_task(edit study: Study, move: Move<TaskId>) {
  claim changes_only_plan(old study, study)
  claim if is_sound(old study) { is_sound(study) }

  move.apply(edit study.tasks, task => task.id)
}

pub fn remove_task(edit study: Study, id: TaskId) {
  claim changes_only_plan(old study, study)
  claim if succeeds and is_sound(old study) { is_sound(study) }

  if study.sessions.any(session => session.has_tried(id)) { fail Refusal.task_in_use }
  if was_first_logged(study, event => event.task() == id) { fail Refusal.first_logged }
  study.tasks.retain(task => task.id != id)
}
