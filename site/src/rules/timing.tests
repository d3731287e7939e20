import ./detours { path }
import ./fixtures { session_of }
import ./ids { ScreenId }
import ./session { Entry, Event }

const pay = TaskId(1)
const search = TaskId(2)
const done = Event.finish(pay, :completed)

test "a task's time adds up its attempts, and leaves out what came between" {
  session =
    session_of([:start(pay), :start(search), :note, :start(pay), :note, done, :start(search)])
  expect time_on_task(session, pay, 100) == 10 + 20
  expect time_on_task(session, search, 100) == 20 + 40
}

test "the median is of those who completed the task" {
  quick = session_of([:start(pay), done])
  slow = session_of([:start(pay), :hint(pay), :note, :note, done])
  quitter = session_of([:start(pay), :finish(pay, :gave_up)])
  expect median_time([quitter], pay) is none
  expect median_time([slow, quitter, quick], pay) == 25
  expect median_time([slow, quick, slow], pay) == 40
}

test "a completed task whose start was removed isn't timed as instant" {
  slow = session_of([:start(pay), :note, :note, :note, done])
  expect median_time([slow, session_of([:note, done])], pay) == 40
}

const all_kinds: List<Event> = [
  :start(pay), :start(search), done, :finish(pay, :gave_up), :finish(search, :completed),
  :hint(pay), :visit(ScreenId(3)), :visit(ScreenId(4)),
]

test "in any log, a task runs from each start to its last outcome before the next start" (
  picks: [u8; 14],
) {
  events = picks.map(pick => all_kinds[Int(pick) % all_kinds.size])
  var seconds = 0, screens = List<ScreenId>()
  for from, event in events {
    if event != :start(pay) { continue }
    rest = events[from + 1..]
    next_start = rest.find_where(it => it is :start(_)) else rest.size
    outcome = rest[..next_start].find_last_where(it => it == done or it == :finish(pay, :gave_up))
    end = outcome else next_start
    seconds += (end + 1) * 10
    for passed in rest[..end] {
      if passed is :visit(screen) { screens.push(screen) }
    }
  }

  session = session_of(events)
  expect time_on_task(session, pay, 140)
    == if events.has(:start(pay)) { some(seconds) } else { none }
  expect path(session, pay) == screens
}

const with_starts_over: List<Event> = all_kinds + [:start_over(pay), :start_over(search)]

// The same log, as if the task had first been begun at its last Start over.
fn with_plain_starts(session: Session, task: TaskId) -> Session {
  last = session.entries.find_last_where(it => it.event == :start_over(task)) else 0
  var entries: List<Entry> = session.entries[last..]
  for edit entry in entries {
    if entry.event is :start_over(started) { entry.event = :start(started) }
  }

  Session { ..session, entries }
}

test "in any log, a task's figures are those of a first start at its last Start over" (
  picks: [(u8, Bool); 14],
) {
  var session = session_of(picks.map(it => with_starts_over[Int(it.0) % with_starts_over.size]))
  for i in 1..picks.size {
    if picks[i].1 { session.entries[i].at = session.entries[i - 1].at }
  }

  for task in [pay, search] {
    plain = with_plain_starts(session, task)
    expect attempts(session, 140).filter(it => it.task == task)
      == attempts(plain, 140).filter(it => it.task == task)
    expect time_on_task(session, task, 140) == time_on_task(plain, task, 140)
    expect path(session, task) == path(plain, task)

    // All but a hint, which is never forgotten.
    was_hinted = session.entries.any(it => it.event == :hint(task))
    afresh = result_of(plain, task)
    expect result_of(session, task)
      == if afresh == :unaided and was_hinted { :aided } else { afresh }
  }
}
