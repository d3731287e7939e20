// A detour is a visit, while a task is underway, to a screen that isn't on the task's route.
import ./ids { ScreenId, TaskId }
import ./position { steps }
import ./rate { Rate }
import ./session { Session }
import ./study { Screen, Study, Task }

// A task with no route expects nothing, and so has no detours.
pub fn is_off_route(task: Task, screen: ScreenId) -> Bool {
  not task.route.is_empty() and not task.route.has(screen)
}

// The screens that a participant moved to while a task was underway, in order, since it was last
// started over.
pub fn path(session: Session, task: TaskId) -> List<ScreenId> {
  var screens = List<ScreenId>()
  for step in steps(session) {
    if step.entry.event == :start_over(task) { screens.clear() }
    if step.entry.event is :visit(screen) and step.position.task_underway() == task {
      screens.push(screen)
    }
  }

  screens
}

// `rate` is out of those who tried the task.
pub data Detour { task: Task, screen: Screen, participants: List<Text>, rate: Rate }

// Every detour that someone took, with the most common first.
pub fn common_detours(study: Study) -> List<Detour> {
  study.tasks
    .flat_map(task => detours_in(study, task))
    .sorted_by(it => (-it.rate.count, it.rate.out_of))
}

// The detours that the report shows, and those that it folds away so that they don't swamp it.
pub fn shown_and_folded(detours: [Detour]) -> (List<Detour>, List<Detour>) {
  if detours.size <= 8 { return (detours, []) }
  (detours.filter(it => it.rate.count > 1), detours.filter(it => it.rate.count <= 1))
}

fn detours_in(study: Study, task: Task) -> List<Detour> {
  tried = study.sessions.filter(session => session.has_tried(task.id))
  paths = tried.map(session => (session.participant, path(session, task.id)))

  var detours = List<Detour>()
  for screen in study.screens {
    participants = paths.filter(((_, screens)) => screens.has(screen.id)).map(((name, _)) => name)
    if is_off_route(task, screen.id) and not participants.is_empty() {
      rate = Rate { count: participants.size, out_of: tried.size }
      detours.push(Detour { task, screen, participants, rate })
    }
  }

  detours
}
