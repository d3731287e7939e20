// What a Start over leaves alone. This is a proof about the other rules, and never runs.
import ./completion { result_of }
import ./ids { TaskId }
import ./ranking { rate_of }
import ./session { Entry, Session }
import ./study { Problem }

// With a Start over anywhere in a log or without it, other tasks have the same results and every
// problem has the same rate. Removing one is this read backward, and retiming one is both.
pub proof fn changes_nothing_else(
  before: [Session],
  after: [Session],
  who: Size,
  place: Size,
  entry: Entry,
  task: TaskId,
) {
  require entry.event == :start_over(task) and entry.problem is none
  require who < before.size == after.size and place < after[who].entries.size
  require after[who].entries[place] == entry
  require after[who].entries.without(place) == before[who].entries
  require every i in 0..before.size { i == who or after[i] == before[i] }
  claim every other: TaskId {
    other == task or result_of(after[who], other) == result_of(before[who], other)
  }

  claim every problem: Problem { rate_of(after, problem) == rate_of(before, problem) }
}
