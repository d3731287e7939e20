// What's true of every study that the page makes. The figures count sessions and follow ids, so
// they're only right for a sound study. These definitions are for claims, and never run.
import unicode
import ./ids { ProblemId, ScreenId, TaskId }
import ./session { Entry, Event, is_in_order }
import ./study { Problem, Screen, Study, Task }

pub spec fn is_sound(study: Study) -> Bool {
  has_unique_names(study)
    and has_unique_ids(study)
    and has_sound_plan(study)
    and has_sound_logs(study)
    and has_sound_clocks(study)
}

// Nobody has two sessions, and no two problems have one title.
pub spec fn has_unique_names(study: Study) -> Bool {
  study.sessions.all_distinct(session => unicode.name_key(session.participant))
    and study.problems.all_distinct(problem => unicode.name_key(problem.title))
}

pub spec fn uses_of(study: Study, id: Int) -> Int {
  study.screens.count(it => Int(it.id) == id)
    + study.tasks.count(it => Int(it.id) == id)
    + study.problems.count(it => Int(it.id) == id)
    + study.sessions.count(it => Int(it.id) == id)
    + study.sessions.sum(session => session.entries.count(it => Int(it.id) == id))
}

// No id is used twice, or before it has been given out.
pub spec fn has_unique_ids(study: Study) -> Bool {
  every id: Int {
    uses_of(study, id) <= if id < study.next_id { 1 } else { 0 }
  }
}

pub spec fn lists_screen(screens: [Screen], id: ScreenId) -> Bool {
  any screen in screens { screen.id == id }
}

pub spec fn lists_task(tasks: [Task], id: TaskId) -> Bool {
  any task in tasks { task.id == id }
}

pub spec fn lists_problem(problems: [Problem], id: ProblemId) -> Bool {
  any problem in problems { problem.id == id }
}

// Every problem has a screen, and no problem or route names one that's missing.
pub spec fn has_sound_plan(study: Study) -> Bool {
  study.tasks.all(task => task.route.all(id => lists_screen(study.screens, id)))
    and study.problems.all(problem => problem.screens.all(id => lists_screen(study.screens, id)))
    and study.problems.all(problem => problem.screens.size > 0)
}

pub spec fn are_known(study: Study, event: Event, problem: ProblemId?) -> Bool {
  if problem is some(id) and not lists_problem(study.problems, id) { return false }
  match event {
    :start(task) | :start_over(task) | :hint(task) | :finish(task, _) =>
      lists_task(study.tasks, task)
    :visit(screen) => lists_screen(study.screens, screen)
    :stumble(_) | :note | :quote => true
  }
}

// An entry that's marked as corrected differs from what was first logged, which can be put back.
pub spec fn has_sound_mark(study: Study, entry: Entry) -> Bool {
  if entry.mark is some(:corrected(first)) {
    first != entry.logged() and are_known(study, first.event, none)
  } else {
    true
  }
}

// Each log is in order of time, and names only what the study has.
pub spec fn has_sound_logs(study: Study) -> Bool {
  every session in study.sessions {
    is_in_order(session.entries) and every entry in session.entries {
      are_known(study, entry.event, entry.problem) and has_sound_mark(study, entry)
    }
  }
}

// The open session exists, and no other's clock is running.
pub spec fn has_sound_clocks(study: Study) -> Bool {
  (study.open_session is none or study.sessions.any(it => study.open_session == it.id))
    and study.sessions.all(it => study.open_session == it.id or it.watch.running_since is none)
}

// What unique ids mean for code that finds a session or a problem by its id.
pub proof fn ids_tell_apart(study: Study) {
  require has_unique_ids(study)
  claim study.sessions.all_distinct(session => session.id)
  claim study.problems.all_distinct(problem => problem.id)
  claim every session in study.sessions { Int(session.id) < study.next_id }

  prove every session in study.sessions { uses_of(study, Int(session.id)) == 1 }
  prove every problem in study.problems { uses_of(study, Int(problem.id)) == 1 }
}
