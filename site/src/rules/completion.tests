import ./fixtures { session_of }
import ./session { Event }

const pay = TaskId(1)
const search = TaskId(2)
const done = Event.finish(pay, :completed)
const quit = Event.finish(pay, :gave_up)

fn result_after(events: [Event]) -> TaskResult { result_of(session_of(events), pay) }

test "a task's result follows its log" {
  expect result_after([]) == :not_tried
  expect result_after([:start(search)]) == :not_tried
  expect result_after([:start(pay)]) == :unfinished
  expect result_after([:start(pay), done]) == :unaided
  expect result_after([:start(pay), :hint(pay), done]) == :aided
  expect result_after([:start(pay), :hint(pay), quit]) == :gave_up
}

test "a hint outlasts a fresh start, and counts when it's tapped late" {
  expect result_after([:start(pay), :hint(pay), quit, :start(pay), done]) == :aided
  expect result_after([:start(pay), done, :hint(pay)]) == :aided
}

test "a hint on one task doesn't mark another" {
  expect result_after([:start(search), :hint(search), :start(pay), done]) == :unaided
}

test "the last outcome stands" {
  expect result_after([:start(pay), done, quit]) == :gave_up
  expect result_after([:start(pay), quit, done]) == :unaided
}

test "starting over clears that task's outcome, and it counts as tried" {
  expect result_after([:start_over(pay)]) == :unfinished
  expect result_after([:start(pay), each(done, quit), :start_over(pay)]) == :unfinished
  expect result_after([:start(pay), quit, :start_over(pay), done]) == :unaided
  expect result_after([:start_over(pay), done, :start_over(pay), quit]) == :gave_up
  expect result_after([:start(pay), done, :start_over(search), :start(pay)]) == :unaided
}

test "a hint outlasts starting over" {
  expect result_after([:start(pay), :hint(pay), :start_over(pay), done]) == :aided
}

test "the rate leaves out only those who never tried" {
  sessions = [
    session_of([:start(pay), done, done]),
    session_of([:start(pay), :hint(pay), done]),
    session_of([:start(pay)]),
    session_of([:start(search)]),
  ]
  expect unaided_rate(sessions, pay).text() == "1 of 3"
}
