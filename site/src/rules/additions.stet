// Putting in what was missed during a session, and seen in its recording.
import unicode
import ./ids { EntryId, ProblemId, ScreenId, SessionId }
import ./keeping { changes_only_log_of, keeps_entries, log_of }
import ./names { tidy_name }
import ./position { position_at }
import ./problems { has_title, is_filed_as, known_problem, problem_to_file_under, problem_to_meet }
import ./ranking { is_affected }
import ./refusal { Refusal }
import ./session { Entry, Logged, gains }
import ./soundness { are_known, is_sound }
import ./stopwatch { Seconds }
import ./study { Study }

// Only this log differs, and perhaps there's a new problem. So no session opens and no clock
// changes.
spec fn only_adds_to(before: Study, after: Study, owner: SessionId) -> Bool {
  after == Study {
    ..before,
    sessions: after.sessions,
    problems: after.problems,
    next_id: after.next_id,
  }
    and before.problems.is_prefix_of(after.problems)
    and changes_only_log_of(before, after, owner)
}

spec fn added(id: Int, logged: Logged, text: Str, problem: ProblemId?) -> Entry {
  Entry { id: EntryId(id), at: logged.at, event: logged.event, text, problem, mark: :added_later }
}

fn insert(edit study: Study, owner: SessionId, logged: Logged, text: Str, problem: ProblemId?) {
  spec before = old study
  claim if succeeds and is_sound(old study) { is_sound(study) }
  claim succeeds == (before.session(owner) is not none and are_known(before, logged.event, problem))
  claim study == Study { ..before, sessions: study.sessions, next_id: study.next_id }
  claim changes_only_log_of(before, study, owner)
  claim keeps_entries(before.sessions, study.sessions)
  claim if succeeds {
    entry = added(before.next_id, logged, text, problem)
    study.next_id == before.next_id + 1
      and gains(log_of(before, owner), log_of(study, owner), entry)
  }

  if not study.knows(logged.event, problem) { fail Refusal.gone }
  id = EntryId(study.new_id())
  edit session = study.session(owner) else fail Refusal.gone
  session.add(Entry { id, at: logged.at, event: logged.event, text, problem, mark: :added_later })
}

// Adds an entry, even one that repeats another. It's filed under the problem with this title, or
// none if that's blank.
pub fn add_entry(edit study: Study, owner: SessionId, logged: Logged, typed: Str, title: Str) {
  spec before = old study
  spec words = unicode.trim(typed)
  claim if succeeds and is_sound(old study) { is_sound(study) }
  claim only_adds_to(before, study, owner)
  claim keeps_entries(before.sessions, study.sessions)

  // Whatever the plan has can be added unfiled, though a note or a quote needs words.
  claim if unicode.trim(title) == "" {
    succeeds
      == (before.session(owner) is not none
        and are_known(before, logged.event, none)
        and (words != "" or logged.event is not :note | :quote))
  }

  claim if succeeds {
    any entry in log_of(study, owner) {
      entry == added(study.next_id - 1, logged, words, entry.problem)
        and gains(log_of(before, owner), log_of(study, owner), entry)
        and is_filed_as(study, entry.problem, if logged.event.can_be_filed() { title } else { "" })
    }
  }

  screen = position_at(study.session(owner) else fail Refusal.gone, logged.at).screen
  text = unicode.trim(typed)
  if text.is_empty() and logged.event is :note | :quote { fail Refusal.blank_note }

  problem = if logged.event.can_be_filed() {
    problem_to_file_under(edit study, title, screen)
  } else {
    none
  }

  insert(edit study, owner, logged, text, problem)
}

// Adds that the participant met a known problem on one of its screens, or a new one on any. They
// have then reached that screen, even if nobody tapped it.
pub fn add_meeting(
  edit study: Study,
  owner: SessionId,
  at: Seconds,
  title: Str,
  screen: ScreenId,
  typed: Str,
) -> ignorable ProblemId {
  spec before = old study
  claim if succeeds and is_sound(old study) { is_sound(study) }
  claim only_adds_to(before, study, owner)
  claim keeps_entries(before.sessions, study.sessions)
  claim succeeds
    == (before.session(owner) is not none
      and before.has_screen(screen)
      and tidy_name(title) succeeds
      and (known_problem(before, title)?.screens.has(screen) else true))
  claim if succeeds and study.session(owner) is some(session) {
    any met in study.problems {
      met.id == result and has_title(met, tidy_name(title)) and is_affected(session, met)
    }
  }

  // The log gains the trouble, and just before it the screen if that was never reached.
  claim if succeeds {
    (log, later) = (log_of(before, owner), log_of(study, owner))
    met = added(
      study.next_id - 1,
      Logged { at, event: :stumble(:trouble) },
      unicode.trim(typed),
      result,
    )
    if log.any(entry => entry.event == :visit(screen)) {
      gains(log, later, met)
    } else {
      reached = added(study.next_id - 2, Logged { at, event: :visit(screen) }, "", none)
      any between: List<Entry> { gains(log, between, reached) and gains(between, later, met) }
    }
  }

  has_reached = study.session(owner)?.has_reached(screen) else fail Refusal.gone
  problem = problem_to_meet(edit study, title, screen)
  (visit, trouble) =
    (Logged { at, event: :visit(screen) }, Logged { at, event: :stumble(:trouble) })
  if not has_reached { insert(edit study, owner, visit, "", none) }
  insert(edit study, owner, trouble, unicode.trim(typed), problem)
  problem
}
