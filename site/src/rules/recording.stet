// What the console's buttons do to a study.
import unicode
import ./completion { result_of }
import ./ids { EntryId, ProblemId, ScreenId, SessionId, TaskId }
import ./keeping { changes_only_live_log_and_clock, keeps_entries, live_log }
import ./names { is_same_name, tidy_name }
import ./participants { has_participant }
import ./position { latest_position }
import ./problems { has_title, problem_named }
import ./ranking { is_affected }
import ./refusal { Refusal }
import ./session { Entry, Event, Outcome, Session, gains, is_in_order }
import ./soundness { are_known, ids_tell_apart, is_sound }
import ./stopwatch { Seconds, Stopwatch }
import ./study { Problem, Study }

// The report counts sessions as people, so nobody gets a second one.
pub fn begin_session(edit study: Study, typed: Str, now: Moment) {
  spec before = old study
  claim succeeds
    == (before.open_session is none
      and tidy_name(typed) returns name
      and not has_participant(before, name))
  claim before.sessions.is_prefix_of(study.sessions) or not is_sound(before)
  claim if succeeds and is_sound(before) {
    study.live_session() is some(session)
      and session.participant == tidy_name(typed)
      and session.entries.is_empty()
  }

  claim if succeeds and is_sound(old study) { is_sound(study) }

  // The next participant gets every button that the last one had.
  claim (study.screens, study.tasks, study.problems)
    == (before.screens, before.tasks, before.problems)

  proof if is_sound(study) { ids_tell_apart(study) }
  participant = tidy_name(typed)
  if study.open_session is not none { fail Refusal.session_open }
  if has_participant(study, participant) { fail Refusal.participant_taken }

  id = SessionId(study.new_id())
  study.sessions.push(Session { id, participant, began: now })
  open_session(edit study, id, now)
}

// Only the clocks and which session is open may differ, so every name, log and problem stays.
spec fn changes_only_clocks(before: Study, after: Study) -> Bool {
  after == Study { ..before, sessions: after.sessions, open_session: after.open_session }
    and after.sessions.size == before.sessions.size
    and every i, session in before.sessions {
      after.sessions[i] == Session { ..session, watch: after.sessions[i].watch }
    }
}

pub fn open_session(edit study: Study, id: SessionId, now: Moment) {
  claim if succeeds and is_sound(old study) { is_sound(study) }
  claim changes_only_clocks(old study, study)

  if study.open_session is not none { fail Refusal.session_open }
  edit session = study.session(id) else fail Refusal.gone
  session.watch.start(now)
  study.open_session = id
}

// The time of something that happens now. Over an hour since the last entry or pause counts for
// nothing.
spec fn time_of(session: Session, now: Moment) -> Seconds {
  if session.elapsed(now) > session.length() + 3600 {
    session.length()
  } else {
    session.elapsed(now)
  }
}

// The session that was open has its clock stopped at that time.
spec fn stops_clock(before: Study, after: Study, now: Moment) -> Bool {
  before.live_session() is some(session)
    and after.session(session.id)?.watch == Stopwatch { banked: time_of(session, now) }
}

pub fn pause(edit study: Study, now: Moment) {
  claim if succeeds and is_sound(old study) { is_sound(study) }
  claim changes_only_clocks(old study, study)
  claim if succeeds { stops_clock(old study, study, now) }

  edit session = study.live_session() else fail Refusal.no_session
  session.pause(now)
}

pub fn resume(edit study: Study, now: Moment) {
  claim if succeeds and is_sound(old study) { is_sound(study) }
  claim changes_only_clocks(old study, study)

  edit session = study.live_session() else fail Refusal.no_session
  session.resume(now)
}

// `typed_at` is the time of the latest first letter that isn't in the log yet.
pub fn break_silence(edit study: Study, now: Moment, typed_at: Seconds) {
  claim if succeeds and is_sound(old study) { is_sound(study) }
  claim changes_only_clocks(old study, study)

  edit session = study.live_session() else fail Refusal.no_session
  session.drop_silence(now, typed_at: typed_at)
}

pub fn end_session(edit study: Study, now: Moment) {
  claim if succeeds and is_sound(old study) { is_sound(study) }
  claim changes_only_clocks(old study, study)
  claim if succeeds { stops_clock(old study, study, now) }

  proof if is_sound(study) { ids_tell_apart(study) }
  edit session = study.live_session() else fail Refusal.no_session
  session.pause(now)
  study.open_session = none
}

// The participant who's in session adds to this problem's count.
spec fn is_counted(study: Study, problem: Problem) -> Bool {
  study.live_session() is some(session) and is_affected(session, problem)
}

// The log reaches this screen, and no task has started and no screen been reached since.
spec fn has_just_reached(log: [Entry], screen: ScreenId) -> Bool {
  any i in 0..log.size {
    log[i].event == :visit(screen) and every later in i + 1..log.size {
      log[later].event is not :start(_) | :start_over(_) | :visit(_)
    }
  }
}

// The log has this outcome, and since then no screen has been reached and its task has had nothing.
spec fn has_just_finished(log: [Entry], task: TaskId, outcome: Outcome) -> Bool {
  any i in 0..log.size {
    log[i].event == :finish(task, outcome) and every later in i + 1..log.size {
      log[later].event is not :visit(_) and log[later].event.task() != task
    }
  }
}

// Whether a tap only says what the log says already, as the second half of a double tap does.
fn is_repeat(session: Session, event: Event) -> Bool {
  match event {
    :start(task) => latest_position(session).task_underway() == task
    :visit(_) =>
      session.entries.last_where(it => it.event.is_start() or it.event is :visit(_))?.event == event
    :finish(task, _) => session.entries.last_where(
      it => it.event.task() == task or it.event is :visit(_)
    )?.event == event
    :start_over(_) | :hint(_) | :stumble(_) | :note | :quote => false
  }
}

// A tap means that the participant is at work, so it restarts a clock that was left paused.
pub fn tap(
  edit study: Study,
  event: Event,
  now: Moment,
  text: Str = "",
  problem: ProblemId? = none,
) {
  spec before = old study
  claim if succeeds and is_sound(old study) { is_sound(study) }
  claim if before.live_session() is not none and are_known(before, event, problem) { succeeds }
  claim if fails { study == before }
  claim study == Study { ..before, sessions: study.sessions, next_id: study.next_id }
  claim changes_only_live_log_and_clock(before, study)
  claim keeps_entries(before.sessions, study.sessions)

  // The tap goes at the end of the log, unless the log has that task, screen or outcome already.
  claim if succeeds and before.live_session() is some(session) and is_in_order(session.entries) {
    entry = Entry { id: EntryId(before.next_id), at: time_of(session, now), event, text, problem }
    live_log(study) == session.entries + [entry]
      or (live_log(study) == session.entries and event is :start(_) | :visit(_) | :finish(_, _))
  }

  // The log has what was tapped, though a task that's underway may have begun with a Start over.
  claim if succeeds {
    live_log(study)
      .any(it => it.event == event or (event is :start(task) and it.event == :start_over(task)))
  }

  claim if succeeds { study.live_session()?.watch.running_since is not none }

  // During a session, Start over leaves its task unfinished, whatever had become of it.
  claim if succeeds and event is :start_over(task) and is_in_order(live_log(before)) {
    study.live_session() is some(session) and result_of(session, task) == :unfinished
  }

  // A task's first screen is always logged, and so is every move after it.
  claim if succeeds and event is :visit(screen) {
    (live_log(study) == live_log(before)) == has_just_reached(live_log(before), screen)
  }

  // An outcome that's tapped again is logged if a screen has been reached since.
  claim if succeeds and event is :finish(task, outcome) {
    (live_log(study) == live_log(before)) == has_just_finished(live_log(before), task, outcome)
  }

  // The outcome that was tapped last is the one that stands.
  claim if succeeds and event is :finish(task, outcome) and is_in_order(live_log(before)) {
    study.live_session() is some(session)
      and (result_of(session, task) is :unaided | :aided) == (outcome == :completed)
  }

  // Whatever came before it, a task isn't unaided once a hint for it is tapped.
  claim if succeeds and event is :hint(task) {
    study.live_session() is some(session) and result_of(session, task) != :unaided
  }

  if is_repeat(study.live_session() else fail Refusal.no_session, event) {
    resume(edit study, now)
    return
  }

  if not study.knows(event, problem) { fail Refusal.gone }

  id = EntryId(study.new_id())
  edit session = study.live_session() else fail Refusal.no_session
  session.resume(now)
  session.add(Entry { id, at: session.elapsed(now), event, text, problem })
}

// Whoever meets a problem on a screen has reached that screen, even if nobody tapped it. If
// they've been there already, the tap may just be late, so it doesn't move them back.
pub fn meet_problem(edit study: Study, problem: ProblemId, screen: ScreenId, now: Moment) {
  spec before = old study
  spec has_button = before.problem(problem) is some(known) and known.screens.has(screen)
  claim if succeeds and is_sound(old study) { is_sound(study) }
  claim if before.live_session() is not none and has_button and before.has_screen(screen) {
    succeeds
  }

  claim if succeeds {
    study.problem(problem) is some(met) and is_counted(study, met)
  }

  claim study == Study { ..before, sessions: study.sessions, next_id: study.next_id }
  claim changes_only_live_log_and_clock(before, study)
  claim keeps_entries(before.sessions, study.sessions)
  claim if is_in_order(live_log(before)) { live_log(before).is_prefix_of(live_log(study)) }

  if not (study.problem(problem)?.screens.has(screen) else false) { fail Refusal.gone }
  has_reached = study.live_session()?.has_reached(screen) else fail Refusal.no_session
  if not has_reached { tap(edit study, :visit(screen), now) }
  tap(edit study, :stumble(:trouble), now, problem: problem)
}

// Logs that the participant met a problem with this title, on a screen that they've reached.
pub fn name_problem(edit study: Study, title: Str, screen: ScreenId, at: Seconds) {
  spec was_reached = live_log(old study).any(entry => entry.event == :visit(screen))
  claim if succeeds and is_sound(old study) { is_sound(study) }
  claim succeeds == (tidy_name(title) succeeds and was_reached and (old study).has_screen(screen))
  claim changes_only_live_log_and_clock(old study, study)
  claim keeps_entries(old study.sessions, study.sessions)
  claim study.problems.size >= old study.problems.size
  claim every i, other in old study.problems {
    study.problems[i] == other or (succeeds and is_same_name(other.title, tidy_name(title)))
  }

  claim if succeeds {
    any named in study.problems {
      entry = Entry {
        id: EntryId(study.next_id - 1),
        at,
        event: :stumble(:trouble),
        problem: named.id,
      }

      has_title(named, tidy_name(title))
        and gains(live_log(old study), live_log(study), entry)
        and is_counted(study, named)
    }
  }

  has_reached = study.live_session()?.has_reached(screen) else fail Refusal.no_session
  if not has_reached { fail Refusal.no_screen }

  problem = problem_named(edit study, title, screen)
  id = EntryId(study.new_id())
  edit session = study.live_session() else fail Refusal.no_session
  session.add(Entry { id, at, event: :stumble(:trouble), problem })
}

pub data Note { text: Text, is_quote: Bool = false, at: Seconds, problem: ProblemId? = none }

pub fn write(edit study: Study, note: Note) {
  spec before = old study
  spec words = unicode.trim(note.text)
  claim if succeeds and is_sound(old study) { is_sound(study) }
  claim succeeds
    == (before.live_session() is not none
      and words != ""
      and are_known(before, :note, note.problem))
  claim study == Study { ..before, sessions: study.sessions, next_id: study.next_id }
  claim changes_only_live_log_and_clock(before, study)
  claim keeps_entries(before.sessions, study.sessions)
  claim if succeeds {
    gains(live_log(before), live_log(study), Entry {
      id: EntryId(before.next_id),
      at: note.at,
      event: if note.is_quote { :quote } else { :note },
      text: words,
      problem: note.problem,
    })
  }

  text = unicode.trim(note.text)
  if text.is_empty() { fail Refusal.blank_note }

  event: Event = if note.is_quote { :quote } else { :note }
  if not study.knows(event, note.problem) { fail Refusal.gone }

  id = EntryId(study.new_id())
  edit session = study.live_session() else fail Refusal.no_session
  session.add(Entry { id, at: note.at, event, text, problem: note.problem })
}
