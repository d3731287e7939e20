// Finding, adding, editing and removing problems. Merging two is in merging.stet.
//
// A title can be typed in three places. In each, a new one adds a problem on the screen at hand,
// and a known one means that problem. They differ only when a known problem isn't on that screen:
// `problem_named` adds the screen to it, `problem_to_file_under` leaves it as it is, and
// `problem_to_meet` refuses.
import unicode
import ./ids { ProblemId, ScreenId }
import ./merging { is_refiled, refile }
import ./names { is_same_name, tidy_name }
import ./plan { ScreenChoice, follows_choices, screens_chosen }
import ./refusal { Refusal }
import ./soundness { ids_tell_apart, is_sound }
import ./study { Problem, Study }

pub spec fn has_title(problem: Problem, title: Str) -> Bool {
  problem.title == title or is_same_name(problem.title, title)
}

// `filed` is the problem that has this title, or none if the title is blank.
pub spec fn is_filed_as(study: Study, filed: ProblemId?, title: Str) -> Bool {
  if unicode.trim(title).is_empty() { return filed is none }
  tidy_name(title) returns name
    and any it in study.problems { filed == it.id and has_title(it, name) }
}

// The problem that a typed title means, if it isn't a new one.
pub fn known_problem(study: Study, typed: Str) -> edit Problem? {
  title = tidy_name(typed) catch _ { return none }
  study.problems.first_where(it => is_same_name(it.title, title))
}

// For naming a problem on the console, where a known one gains this screen.
pub fn problem_named(edit study: Study, typed: Str, screen: ScreenId) -> ProblemId {
  claim if succeeds and is_sound(old study) { is_sound(study) }
  claim study == Study { ..old study, problems: study.problems, next_id: study.next_id }
  claim succeeds == (tidy_name(typed) succeeds and (old study).has_screen(screen))
  claim if succeeds {
    any named in study.problems {
      named.id == result and named.screens.has(screen) and has_title(named, tidy_name(typed))
    }
  }

  // Every problem that has another title stays as it was.
  claim study.problems.size >= old study.problems.size
  claim every i, other in old study.problems {
    study.problems[i] == other or (succeeds and is_same_name(other.title, tidy_name(typed)))
  }

  title = tidy_name(typed)
  if not study.has_screen(screen) { fail Refusal.gone }
  if edit known_problem(edit study, typed) is some(known) {
    if not known.screens.has(screen) { known.screens.push(screen) }
    return known.id
  }

  id = ProblemId(study.new_id())
  study.problems.push(Problem { id, title, screens: [screen] })
  id
}

// For filing an entry, which a blank title leaves unfiled. A known problem keeps its screens, since
// people often talk about one after they've moved on.
pub fn problem_to_file_under(edit study: Study, typed: Str, screen: ScreenId?) -> ProblemId? {
  claim if succeeds and is_sound(old study) { is_sound(study) }
  claim study == Study { ..old study, problems: study.problems, next_id: study.next_id }
  claim (old study).problems.is_prefix_of(study.problems)
  claim if succeeds { is_filed_as(study, result, typed) }

  if unicode.trim(typed).is_empty() { return none }
  if known_problem(study, typed) is some(known) { return known.id }
  problem_named(edit study, typed, screen else fail Refusal.before_any_screen)
}

// For Add entry's "Met a problem". Giving a known one another screen would change everyone's rate.
pub fn problem_to_meet(edit study: Study, typed: Str, screen: ScreenId) -> ProblemId {
  if known_problem(study, typed) is some(known) and not known.screens.has(screen) {
    fail Refusal.wrong_screen
  }

  problem_named(edit study, typed, screen)
}

pub fn revise_problem(edit study: Study, id: ProblemId, typed: Str, choices: [ScreenChoice]) {
  claim if succeeds and is_sound(old study) { is_sound(study) }
  claim study.sessions == old study.sessions
  claim study.problems.size == old study.problems.size
  claim every i, other in old study.problems { other.id == id or study.problems[i] == other }
  claim if succeeds {
    study.problem(id) is some(revised)
      and revised.title == tidy_name(typed)
      and follows_choices(revised.screens, choices)
  }

  proof if is_sound(study) { ids_tell_apart(study) }
  title = tidy_name(typed)
  if choices.is_empty() { fail Refusal.no_screen }
  if study.problems.any(other => other.id != id and is_same_name(other.title, title)) {
    fail Refusal.problem_taken
  }

  screens = screens_chosen(edit study, choices)
  edit problem = study.problem(id) else fail Refusal.gone
  problem = Problem { id, title, screens }
}

// The problem's notes stay in their logs, unfiled.
pub fn remove_problem(edit study: Study, id: ProblemId) {
  claim if is_sound(old study) { is_sound(study) }
  claim study == Study { ..old study, problems: study.problems, sessions: study.sessions }
  claim study.problems == (old study).problems.filter(problem => problem.id != id)
  claim study.sessions.size == old study.sessions.size
  claim every i, session in old study.sessions { is_refiled(session, study.sessions[i], id, none) }

  study.problems.retain(problem => problem.id != id)
  refile(edit study.sessions, id, none)
}
