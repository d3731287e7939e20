// Putting right what was logged in a hurry.
import unicode
import ./ids { EntryId, ProblemId, ScreenId, SessionId, TaskId }
import ./merging { is_refiled, refile }
import ./names { is_same_name, tidy_name }
import ./plan { screens_named }
import ./position { steps }
import ./recording { problem_named }
import ./refusal { Refusal }
import ./study { Problem, Study }

// Rewrites an entry's words, and files it under the problem with this title, or none if that's
// blank.
pub fn revise_entry(edit study: Study, owner: SessionId, id: EntryId, typed: Str, title: Str) {
  logged = steps(study.session(owner) else fail Refusal.gone)
  index = logged.find_where(step => step.entry.id == id) else fail Refusal.gone
  step = logged[index]
  text = unicode.trim(typed)
  if text.is_empty() and step.entry.event is :note | :quote { fail Refusal.blank_note }

  problem = problem_to_file_under(edit study, title, step.position.screen)
  edit session = study.session(owner) else fail Refusal.gone
  session.entries[index].text = text
  session.entries[index].problem = problem
}

// A known problem keeps its screens, since people often talk about one after they've moved on.
fn problem_to_file_under(edit study: Study, typed: Str, screen: ScreenId?) -> ProblemId? {
  if unicode.trim(typed).is_empty() { return none }
  title = tidy_name(typed)
  if study.problems.first_where(it => is_same_name(it.title, title)) is some(known) {
    return known.id
  }

  problem_named(edit study, title, screen else fail Refusal.before_any_screen)
}

pub fn remove_entry(edit study: Study, owner: SessionId, id: EntryId) {
  edit session = study.session(owner) else fail Refusal.gone
  session.entries.retain(entry => entry.id != id)
}

// A hint goes to the current task, which is the wrong one if the next hadn't been tapped yet.
pub fn move_hint(edit study: Study, owner: SessionId, id: EntryId, task: TaskId) {
  if study.task(task) is none { fail Refusal.gone }
  edit session = study.session(owner) else fail Refusal.gone
  for edit entry in session.entries {
    if entry.id == id and entry.event is :hint(_) { entry.event = :hint(task) }
  }
}

pub fn revise_problem(edit study: Study, id: ProblemId, typed: Str, screen_names: [Text]) {
  title = tidy_name(typed)
  if screen_names.is_empty() { fail Refusal.no_screen }
  if study.problems.any(other => other.id != id and is_same_name(other.title, title)) {
    fail Refusal.problem_taken
  }

  screens = screens_named(edit study, screen_names)
  edit problem = study.problem(id) else fail Refusal.gone
  problem = Problem { id, title, screens }
}

// The problem's notes stay in their logs, unfiled.
pub fn remove_problem(edit study: Study, id: ProblemId) {
  claim study == Study { ..old study, problems: study.problems, sessions: study.sessions }
  claim study.problems == (old study).problems.filter(problem => problem.id != id)
  claim study.sessions.size == old study.sessions.size
  claim every i, session in old study.sessions { is_refiled(session, study.sessions[i], id, none) }

  study.problems.retain(problem => problem.id != id)
  refile(edit study.sessions, id, none)
}

pub fn rename_participant(edit study: Study, id: SessionId, typed: Str) {
  name = tidy_name(typed)
  if study.sessions.any(other => other.id != id and is_same_name(other.participant, name)) {
    fail Refusal.participant_taken
  }

  edit session = study.session(id) else fail Refusal.gone
  session.participant = name
}

pub fn remove_session(edit study: Study, id: SessionId) {
  study.sessions.retain(session => session.id != id)
  if study.open_session == id { study.open_session = none }
}
