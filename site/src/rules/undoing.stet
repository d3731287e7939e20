// What Undo and Redo do with the sessions' clocks.
import ./keeping { has_same_logs }
import ./soundness { is_sound }
import ./stopwatch { Stopwatch }
import ./study { Study }

pub fn differ_only_in_clocks(a: Study, b: Study) -> Bool { without_clocks(a) == without_clocks(b) }

fn without_clocks(take study: Study) -> Study {
  for edit session in study.sessions { session.watch = Stopwatch {} }
  study
}

// Undo takes back what was logged, but not the time that has passed. Otherwise, undoing the end of
// a session would add to its clock all the time since then.
pub fn with_clocks_of(take restored: Study, present: Study, now: Moment) -> Study {
  claim if is_sound(old restored) { is_sound(result) }
  claim result == Study { ..old restored, sessions: result.sessions }
  claim has_same_logs(old restored.sessions, result.sessions)

  open = restored.open_session
  for edit session in restored.sessions {
    was_running = session.watch.is_running()
    if present.session(session.id) is some(current) { session.watch = current.watch }
    if open != session.id {
      if session.watch.is_running() { session.pause(now) }
    } else if present.open_session != open and was_running {
      session.watch.start(now)
    }

    // The clock mustn't be behind an entry that's put back in a silence which has been dropped.
    session.watch.banked += session.elapsed(now) - session.watch.reading(now)
  }

  restored
}
