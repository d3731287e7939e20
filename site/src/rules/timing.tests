import ./fixtures { session_of }
import ./session { Event }

const pay = TaskId(1)
const search = TaskId(2)
const done = Event.finish(pay, :completed)

test "a task's time adds up its attempts, and leaves out what came between" {
  session =
    session_of([:start(pay), :start(search), :note, :start(pay), :note, done, :start(search)])
  expect time_on_task(session, pay, 100) == 10 + 20
  expect time_on_task(session, search, 100) == 20 + 40
}

test "the median is of those who completed the task" {
  quick = session_of([:start(pay), done])
  slow = session_of([:start(pay), :hint(pay), :note, :note, done])
  quitter = session_of([:start(pay), :finish(pay, :gave_up)])
  expect median_time([quitter], pay) is none
  expect median_time([slow, quitter, quick], pay) == 25
  expect median_time([slow, quick, slow], pay) == 40
}

test "a completed task whose start was removed isn't timed as instant" {
  slow = session_of([:start(pay), :note, :note, :note, done])
  expect median_time([slow, session_of([:note, done])], pay) == 40
}
