// Putting right an entry that was logged in a hurry. Its words and filing change freely, but a
// change to its time or event is marked, and can be put back.
import unicode
import ./ids { EntryId, ScreenId, SessionId, TaskId }
import ./keeping { changes_only_log_of, keeps_all_but, keeps_origins, log_of }
import ./position { steps }
import ./problems { is_filed_as, problem_to_file_under }
import ./refusal { Refusal }
import ./session { Entry, Event, Logged, Outcome, Session, Sign, is_replaced }
import ./soundness { are_known, is_sound }
import ./stopwatch { Seconds, read_clock }
import ./study { Study }

// Reads a time that was typed for an entry in this session's log.
pub fn time_within(session: Session, typed: Str, now: Moment, typed_at: Seconds) -> Seconds {
  spec meant = read_clock(unicode.trim(typed))
  claim succeeds == (meant is some(time) and time <= session.tap_time(now, typed_at))
  claim if succeeds { meant == result }

  time = read_clock(unicode.trim(typed)) else fail Refusal.not_a_time
  if time > session.tap_time(now, typed_at) { fail Refusal.too_late }
  time
}

// Rewrites an entry's words, and files it under the problem with this title, or none if that's
// blank.
pub fn reword_and_file(edit study: Study, owner: SessionId, id: EntryId, typed: Str, title: Str) {
  spec before = old study
  claim if succeeds and is_sound(old study) { is_sound(study) }
  claim changes_only_log_of(before, study, owner)
  claim keeps_all_but(before.sessions, study.sessions, owner, id)
  claim keeps_origins(before.sessions, study.sessions)
  claim before.problems.is_prefix_of(study.problems)

  // Any entry can be given some words, and left unfiled.
  spec is_logged = log_of(before, owner).any(entry => entry.id == id)
  claim if is_logged and unicode.trim(typed) != "" and unicode.trim(title) == "" { succeeds }

  // One entry gets the new words and the new problem, and keeps its time, its event and its place.
  claim if succeeds {
    log = log_of(study, owner)
    any at, entry in log_of(before, owner) {
      entry.id == id
        and at < log.size
        and is_filed_as(study, log[at].problem, title)
        and log == log_of(before, owner)
          .with_item_at(at, Entry { ..entry, text: unicode.trim(typed), problem: log[at].problem })
    }
  }

  logged = steps(study.session(owner) else fail Refusal.gone)
  index = logged.find_where(step => step.entry.id == id) else fail Refusal.gone
  step = logged[index]
  text = unicode.trim(typed)
  if text.is_empty() and step.entry.event is :note | :quote { fail Refusal.blank_note }

  problem = problem_to_file_under(edit study, title, step.position.screen)
  edit session = study.session(owner) else fail Refusal.gone
  session.entries[index].text = text
  session.entries[index].problem = problem
}

pub fn remove_entry(edit study: Study, owner: SessionId, id: EntryId) {
  claim if succeeds and is_sound(old study) { is_sound(study) }
  claim succeeds == ((old study).session(owner) is not none)
  claim study == Study { ..old study, sessions: study.sessions }
  claim changes_only_log_of(old study, study, owner)
  claim keeps_all_but(old study.sessions, study.sessions, owner, id)
  claim log_of(study, owner) == log_of(old study, owner).filter(entry => entry.id != id)

  edit session = study.session(owner) else fail Refusal.gone
  session.entries.retain(entry => entry.id != id)
}

// What was changed in an entry's dialog. The rest follows the entry, which another tab may change.
pub data Edits {
  task: TaskId? = none,
  screen: ScreenId? = none,
  outcome: Outcome? = none,
  sign: Sign? = none,
  is_quote: Bool? = none,
}

pub fn Edits.applied_to(self, event: Event) -> Event {
  claim if self == (Edits {}) { result == event }
  claim if @task is none { result.task() == event.task() }
  claim result.can_be_filed() == event.can_be_filed()

  match event {
    :start(task) => :start(@task else task)
    :start_over(task) => :start_over(@task else task)
    :hint(task) => :hint(@task else task)
    :finish(task, outcome) => :finish(@task else task, @outcome else outcome)
    :visit(screen) => :visit(@screen else screen)
    :stumble(sign) => :stumble(@sign else sign)
    :note | :quote => if @is_quote else (event == :quote) { :quote } else { :note }
  }
}

spec fn entry_of(study: Study, owner: SessionId, id: EntryId) -> Entry? {
  log_of(study, owner).first_where(entry => entry.id == id)
}

// One entry has this time and event, and every other entry of the study is as it was. No session is
// opened, no clock starts or stops, and no session gets shorter.
spec fn sets_only_time_and_event(
  before: Study,
  after: Study,
  owner: SessionId,
  id: EntryId,
  wanted: Logged,
) -> Bool {
  after == Study { ..before, sessions: after.sessions }
    and after.sessions.size == before.sessions.size
    and (any index, entry in log_of(before, owner) {
      entry.id == id
        and is_replaced(
          log_of(before, owner),
          log_of(after, owner),
          index,
          entry.with_time_and_event(wanted),
        )
    })
    and every i, session in before.sessions {
      later = after.sessions[i]
      later == Session { ..session, entries: later.entries, watch: later.watch }
        and (session.id == owner or later == session)
        and later.watch.is_running() == session.watch.is_running()
        and later.length() >= session.length()
    }
}

fn set_time_and_event(edit study: Study, owner: SessionId, id: EntryId, wanted: Logged) {
  spec before = old study
  claim if succeeds and is_sound(old study) { is_sound(study) }
  claim succeeds
    == (entry_of(before, owner, id) is not none and are_known(before, wanted.event, none))
  claim if fails {
    study == before
  } else {
    sets_only_time_and_event(before, study, owner, id, wanted)
  }

  claim keeps_all_but(before.sessions, study.sessions, owner, id)
  claim keeps_origins(before.sessions, study.sessions)

  if not study.knows(wanted.event, none) { fail Refusal.gone }
  edit session = study.session(owner) else fail Refusal.gone
  index = session.entries.find_where(entry => entry.id == id) else fail Refusal.gone
  session.set_time_and_event(index, wanted)
}

fn find_entry(study: Study, owner: SessionId, id: EntryId) -> Entry {
  session = study.session(owner) else fail Refusal.gone
  session.entries.first_where(entry => entry.id == id) else fail Refusal.gone
}

// Changes what an entry says happened, and its time unless `at` is none.
pub fn correct_time_and_event(
  edit study: Study,
  owner: SessionId,
  id: EntryId,
  at: Seconds?,
  edits: Edits,
) {
  spec before = old study
  claim if succeeds and is_sound(old study) { is_sound(study) }
  claim keeps_all_but(before.sessions, study.sessions, owner, id)
  claim keeps_origins(before.sessions, study.sessions)
  claim succeeds
    == (entry_of(before, owner, id) is some(entry)
      and are_known(before, edits.applied_to(entry.event), none))
  claim if succeeds and entry_of(before, owner, id) is some(entry) {
    sets_only_time_and_event(before, study, owner, id, Logged {
      at: at else entry.at,
      event: edits.applied_to(entry.event),
    })
  }

  entry = find_entry(study, owner, id)
  set_time_and_event(edit study, owner, id, Logged {
    at: at else entry.at,
    event: edits.applied_to(entry.event),
  })
}

pub fn put_back(edit study: Study, owner: SessionId, id: EntryId) {
  spec before = old study
  spec first_logged = entry_of(before, owner, id)?.first_logged()
  claim if succeeds and is_sound(old study) { is_sound(study) }
  claim keeps_all_but(before.sessions, study.sessions, owner, id)
  claim keeps_origins(before.sessions, study.sessions)

  // Whatever has happened to the study since, an entry that was logged live can be put back.
  claim if is_sound(before) { succeeds == (first_logged is not none) }
  claim if succeeds and first_logged is some(first) {
    sets_only_time_and_event(before, study, owner, id, first)
      and log_of(study, owner).any(it => it.id == id and it.logged() == first and it.mark is none)
  }

  first = find_entry(study, owner, id).first_logged() else fail Refusal.gone
  set_time_and_event(edit study, owner, id, first)
}
