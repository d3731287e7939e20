// How each participant did at a task.
import ./ids { TaskId }
import ./rate { Rate }
import ./session { Entry, Session }

pub table TaskResult | label: Str {
  unaided            | "Unaided"
  aided              | "With a hint"
  gave_up            | "Gave up"
  unfinished         | "Unfinished"
  not_tried          | "Not tried"
}

fn is_finish_of(entry: Entry, task: TaskId) -> Bool {
  entry.event == :finish(task, :completed) or entry.event == :finish(task, :gave_up)
}

// The task was marked as completed, and wasn't marked as given up afterward.
spec fn ends_completed(entries: [Entry], task: TaskId) -> Bool {
  any i in 0..entries.size {
    entries[i].event == :finish(task, :completed)
      and every later in i + 1..entries.size { entries[later].event != :finish(task, :gave_up) }
  }
}

// The events are spelled out, so that a slip in `Event.task` can't change this along with the code.
spec fn was_tried(entries: [Entry], task: TaskId) -> Bool {
  any entry in entries {
    entry.event == :start(task)
      or entry.event == :hint(task)
      or entry.event == :finish(task, :completed)
      or entry.event == :finish(task, :gave_up)
  }
}

// A hint counts wherever it is in the log. Starting the task again doesn't clear it, and a note
// taker who taps Completed before Hint still gets the right answer.
pub fn result_of(session: Session, task: TaskId) -> TaskResult {
  spec was_hinted = any entry in session.entries { entry.event == :hint(task) }
  spec has_given_up = any entry in session.entries { entry.event == :finish(task, :gave_up) }
  claim if was_hinted { result != :unaided }
  claim (result == :unaided) == (ends_completed(session.entries, task) and not was_hinted)
  claim (result == :aided) == (ends_completed(session.entries, task) and was_hinted)
  claim (result == :not_tried) == not was_tried(session.entries, task)
  claim (result == :gave_up) == (has_given_up and not ends_completed(session.entries, task))

  last_finish = session.entries.find_last_where(entry => is_finish_of(entry, task)) else {
    return if session.has_tried(task) { :unfinished } else { :not_tried }
  }

  if session.entries[last_finish].event == :finish(task, :gave_up) { return :gave_up }
  if session.entries.any(entry => entry.event == :hint(task)) { :aided } else { :unaided }
}

pub fn count_with(sessions: [Session], task: TaskId, wanted: TaskResult) -> Int {
  sessions.count(session => result_of(session, task) == wanted)
}

// Those who completed a task with no hint, out of those who tried it.
pub fn unaided_rate(sessions: [Session], task: TaskId) -> Rate {
  claim result.count == sessions.count(session => result_of(session, task) == :unaided)
  claim result.out_of == sessions.count(session => was_tried(session.entries, task))

  // However many finished, nobody who was helped adds to the figure.
  claim result.count <= sessions.count(it => it.entries.all(entry => entry.event != :hint(task)))

  Rate {
    count: count_with(sessions, task, :unaided),
    out_of: sessions.count(session => result_of(session, task) != :not_tried),
  }
}

// The same over several tasks, where each task that each participant tried counts once.
pub fn overall_unaided_rate(sessions: [Session], tasks: [TaskId]) -> Rate {
  claim result.count == tasks.sum(task => unaided_rate(sessions, task).count)
  claim result.out_of == tasks.sum(task => unaided_rate(sessions, task).out_of)

  rates = tasks.map(task => unaided_rate(sessions, task))
  Rate { count: rates.sum(rate => rate.count), out_of: rates.sum(rate => rate.out_of) }
}
