import ./detours { path }
import ./fixtures { session_of }
import ./ids { ScreenId }
import ./session { Event }

const pay = TaskId(1)
const search = TaskId(2)
const done = Event.finish(pay, :completed)

test "a task's time adds up its attempts, and leaves out what came between" {
  session =
    session_of([:start(pay), :start(search), :note, :start(pay), :note, done, :start(search)])
  expect time_on_task(session, pay, 100) == 10 + 20
  expect time_on_task(session, search, 100) == 20 + 40
}

test "the median is of those who completed the task" {
  quick = session_of([:start(pay), done])
  slow = session_of([:start(pay), :hint(pay), :note, :note, done])
  quitter = session_of([:start(pay), :finish(pay, :gave_up)])
  expect median_time([quitter], pay) is none
  expect median_time([slow, quitter, quick], pay) == 25
  expect median_time([slow, quick, slow], pay) == 40
}

test "a completed task whose start was removed isn't timed as instant" {
  slow = session_of([:start(pay), :note, :note, :note, done])
  expect median_time([slow, session_of([:note, done])], pay) == 40
}

const all_kinds: List<Event> = [
  :start(pay), :start(search), done, :finish(pay, :gave_up), :finish(search, :completed),
  :hint(pay), :visit(ScreenId(3)), :visit(ScreenId(4)),
]

test "in any log, a task runs from each start to its last outcome before the next start" (
  picks: [u8; 14],
) {
  events = picks.map(pick => all_kinds[Int(pick) % all_kinds.size])
  var seconds = 0, screens = List<ScreenId>()
  for from, event in events {
    if event != :start(pay) { continue }
    rest = events[from + 1..]
    next_start = rest.find_where(it => it is :start(_)) else rest.size
    outcome = rest[..next_start].find_last_where(it => it == done or it == :finish(pay, :gave_up))
    end = outcome else next_start
    seconds += (end + 1) * 10
    for passed in rest[..end] {
      if passed is :visit(screen) { screens.push(screen) }
    }
  }

  session = session_of(events)
  expect time_on_task(session, pay, 140)
    == if events.has(:start(pay)) { some(seconds) } else { none }
  expect path(session, pay) == screens
}
