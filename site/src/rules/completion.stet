// How each participant did at a task.
import ./ids { TaskId }
import ./rate { Rate }
import ./session { Entry, Outcome, Session }

pub table TaskResult | label: Str {
  unaided            | "Unaided"
  aided              | "With a hint"
  gave_up            | "Gave up"
  unfinished         | "Unfinished"
  not_tried          | "Not tried"
}

fn sets_outcome_of(entry: Entry, task: TaskId) -> Bool {
  entry.event == :finish(task, :completed)
    or entry.event == :finish(task, :gave_up)
    or entry.event == :start_over(task)
}

// The task was given this outcome, and afterward wasn't given the other or started over.
spec fn ends_with(entries: [Entry], task: TaskId, outcome: Outcome) -> Bool {
  other: Outcome = if outcome == :completed { :gave_up } else { :completed }
  any i in 0..entries.size {
    entries[i].event == :finish(task, outcome) and every later in i + 1..entries.size {
      entries[later].event != :finish(task, other) and entries[later].event != :start_over(task)
    }
  }
}

// The events are spelled out, so that a slip in `Event.task` can't change this along with the code.
spec fn was_tried(entries: [Entry], task: TaskId) -> Bool {
  any entry in entries {
    entry.event == :start(task)
      or entry.event == :start_over(task)
      or entry.event == :hint(task)
      or entry.event == :finish(task, :completed)
      or entry.event == :finish(task, :gave_up)
  }
}

// A hint counts wherever it is in the log. Starting the task again or over doesn't clear it, since
// it has still been heard, and a note taker who taps Completed before Hint gets the right answer.
pub fn result_of(session: Session, task: TaskId) -> TaskResult {
  spec was_hinted = any entry in session.entries { entry.event == :hint(task) }
  spec is_completed = ends_with(session.entries, task, :completed)
  claim if was_hinted { result != :unaided }
  claim (result == :unaided) == (is_completed and not was_hinted)
  claim (result == :aided) == (is_completed and was_hinted)
  claim (result == :not_tried) == not was_tried(session.entries, task)
  claim (result == :gave_up) == ends_with(session.entries, task, :gave_up)

  last = session.entries.find_last_where(entry => sets_outcome_of(entry, task)) else {
    return if session.has_tried(task) { :unfinished } else { :not_tried }
  }

  if session.entries[last].event == :start_over(task) { return :unfinished }
  if session.entries[last].event == :finish(task, :gave_up) { return :gave_up }
  if session.entries.any(entry => entry.event == :hint(task)) { :aided } else { :unaided }
}

pub fn count_with(sessions: [Session], task: TaskId, wanted: TaskResult) -> Int {
  sessions.count(session => result_of(session, task) == wanted)
}

// Those who completed a task with no hint, out of those who tried it.
pub fn unaided_rate(sessions: [Session], task: TaskId) -> Rate {
  claim result.count == sessions.count(session => result_of(session, task) == :unaided)
  claim result.out_of == sessions.count(session => was_tried(session.entries, task))

  // However many finished, nobody who was helped adds to the figure.
  claim result.count <= sessions.count(it => it.entries.all(entry => entry.event != :hint(task)))

  Rate {
    count: count_with(sessions, task, :unaided),
    out_of: sessions.count(session => result_of(session, task) != :not_tried),
  }
}

// The same over several tasks, where each task that each participant tried counts once.
pub fn overall_unaided_rate(sessions: [Session], tasks: [TaskId]) -> Rate {
  claim result.count == tasks.sum(task => unaided_rate(sessions, task).count)
  claim result.out_of == tasks.sum(task => unaided_rate(sessions, task).out_of)

  rates = tasks.map(task => unaided_rate(sessions, task))
  Rate { count: rates.sum(rate => rate.count), out_of: rates.sum(rate => rate.out_of) }
}
