// How long tasks took.
import ./completion { result_of }
import ./ids { TaskId }
import ./position { steps }
import ./session { Session, is_in_order }

// A stretch of a session, in seconds, during which one task was underway.
pub data Attempt { task: TaskId, from: Int, to: Int }

spec fn runs_to(session: Session, until: Int) -> Bool {
  is_in_order(session.entries) and session.entries.all(entry => entry.at <= until)
}

// Each ends before the next begins, and none runs past `until`.
spec fn are_in_turn(made: [Attempt], until: Int) -> Bool {
  every later in 0..made.size {
    made[later].from <= made[later].to <= until
      and every earlier in 0..later { made[earlier].to <= made[later].from }
  }
}

// An attempt ends when its task is finished or another is started, and otherwise at `until`.
// Starting a task over drops its earlier attempts.
pub fn attempts(session: Session, until: Int) -> List<Attempt> {
  claim if runs_to(session, until) { are_in_turn(result, until) }

  claim every entry in session.entries {
    if entry.event is :start_over(task) { result.any(attempt => attempt.task == task) }
  }

  // No attempt begins before any Start over of its task.
  claim if is_in_order(session.entries) {
    every attempt in result {
      every entry in session.entries {
        entry.event != :start_over(attempt.task) or entry.at <= attempt.from
      }
    }
  }

  var found = List<Attempt>(), underway: TaskId? = none
  for i, step in steps(session) {
    // Each attempt is over by the entries to come, but for the last if it's still underway.
    invariant if runs_to(session, until) {
      every k, attempt in found {
        every later in i..session.entries.size {
          attempt.from <= session.entries[later].at
            and (attempt.to <= session.entries[later].at
              or (underway is not none and k == found.size - 1))
        }
      }
    }

    next = step.position.task_underway()
    if next == underway and step.entry.event is not :start_over(_) { continue }
    if underway is not none { found[found.size - 1].to = step.entry.at }
    if step.entry.event is :start_over(task) { found.retain(it => it.task != task) }
    if next is some(task) { found.push(Attempt { task, from: step.entry.at, to: until }) }
    underway = next
  }

  found
}

// A task whose start isn't in the log has no time, even if it has an outcome.
pub fn time_on_task(session: Session, task: TaskId, until: Int) -> Int? {
  claim if session.entries.any(it => it.event == :start_over(task)) { result is not none }

  // However it's made up, the time is no more than has passed since the task was last started over.
  claim if runs_to(session, until) and result is some(seconds) {
    every entry in session.entries {
      entry.event != :start_over(task) or 0 <= seconds <= until - entry.at
    }
  }

  made = attempts(session, until).filter(it => it.task == task)
  proof if runs_to(session, until) { fit_between(made, until) }
  if made.is_empty() { none } else { made.sum(it => it.to - it.from) }
}

// Attempts that don't overlap add up to no more than the time from the first's beginning.
proof fn fit_between(made: [Attempt], until: Int) {
  require are_in_turn(made, until)
  claim made.is_empty() or 0 <= made.sum(it => it.to - it.from) <= until - made[0].from

  if not made.is_empty() { fit_between(made[1..], until) }
}

// The median time of those who completed a task, with or without a hint.
pub fn median_time(sessions: [Session], task: TaskId) -> Int? {
  completed = sessions.filter(session => result_of(session, task) is :unaided | :aided)
  times = completed.filter_map(session => time_on_task(session, task, session.length())).sorted()
  if times.is_empty() { return none }
  (times[(times.size - 1) / 2] + times[times.size / 2]) / 2
}
