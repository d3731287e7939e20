// How long tasks took.
import ./completion { result_of }
import ./ids { TaskId }
import ./position { steps }
import ./session { Session }

// A stretch of a session, in seconds, during which one task was underway.
pub data Attempt { task: TaskId, from: Int, to: Int }

// An attempt ends when its task is finished or another is started, and otherwise at `until`.
// Starting a task over drops its earlier attempts.
pub fn attempts(session: Session, until: Int) -> List<Attempt> {
  var found = List<Attempt>(), underway: TaskId? = none
  for step in steps(session) {
    next = step.position.task_underway()
    if next == underway and step.entry.event is not :start_over(_) { continue }
    if underway is not none { found[found.size - 1].to = step.entry.at }
    if step.entry.event is :start_over(task) { found.retain(it => it.task != task) }
    if next is some(task) { found.push(Attempt { task, from: step.entry.at, to: until }) }
    underway = next
  }

  found
}

// A task whose start isn't in the log has no time, even if it has an outcome.
pub fn time_on_task(session: Session, task: TaskId, until: Int) -> Int? {
  made = attempts(session, until).filter(it => it.task == task)
  if made.is_empty() { none } else { made.sum(it => it.to - it.from) }
}

// The median time of those who completed a task, with or without a hint.
pub fn median_time(sessions: [Session], task: TaskId) -> Int? {
  completed = sessions.filter(session => result_of(session, task) is :unaided | :aided)
  times = completed.filter_map(session => time_on_task(session, task, session.length())).sorted()
  if times.is_empty() { return none }
  (times[(times.size - 1) / 2] + times[times.size / 2]) / 2
}
