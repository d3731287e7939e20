import ../sample/sample { sample_study }
import ./ids { ScreenId, SessionId, TaskId }
import ./recording
import ./session { Logged }
import ./timing { median_time }

fn pedal() -> Study { sample_study(Moment.epoch() + 48h) }

expect read_back(write(pedal())) == pedal()
expect read_back("") is none
expect read_back(`{"title": "Some other program's file", "version": 3}`) is none

test "a backup from before there were marks opens with none" {
  older =
    `{"title":"Shop","screens":[],"tasks":[],"problems":[],"sessions":[{"id":1,"participant":"Ann",`
      + `"began":"2026-12-01T09:00:00Z","watch":{"banked":9},`
      + `"entries":[{"id":2,"at":5,"event":"note","text":"Oh"}]}],"next_id":3}`
  expect read_back(older).map(study => study.sessions[0].entries.map(it => it.mark is none))
    == [true]
}

test "a file that would count someone twice, or has lost part of its plan, is refused" {
  study = pedal()
  expect read_back(write(Study { ..study, sessions: study.sessions + study.sessions })) is none
  expect read_back(write(study).replace("Chloe", "ben")) is none
  expect read_back(write(Study { ..study, screens: [] })) is none
  expect read_back(write(Study { ..study, tasks: [] })) is none
  expect read_back(write(Study { ..study, problems: [] })) is none
  expect read_back(write(Study { ..study, next_id: 1 })) is none
}

type Damage =
  | entry_id_twice
  | id_of_two_kinds
  | id_not_given_out
  | title_twice
  | problem_on_no_screen
  | problem_on_lost_screen
  | route_through_lost_screen
  | visit_to_lost_screen
  | hint_for_lost_task
  | start_over_of_lost_task
  | first_logged_on_lost_screen
  | corrected_to_itself
  | first_logged_too_late
  | log_out_of_order
  | open_session_lost
  | ended_clock_running

test "a file with any one flaw is refused" (damage: Damage) {
  var study = pedal()
  first = study.sessions[0].entries[0].logged()
  match damage {
    :entry_id_twice => study.sessions[1].entries[0].id = study.sessions[0].entries[0].id
    :id_of_two_kinds => study.sessions[0].id = SessionId(Int(study.tasks[0].id))
    :id_not_given_out => study.next_id -= 1
    :title_twice => study.problems[1].title = study.problems[0].title.upper_ascii()
    :problem_on_no_screen => study.problems[0].screens = []
    :problem_on_lost_screen => study.problems[0].screens.push(ScreenId(0))
    :route_through_lost_screen => study.tasks[0].route.push(ScreenId(0))
    :visit_to_lost_screen => study.sessions[0].entries[0].event = :visit(ScreenId(0))
    :hint_for_lost_task => study.sessions[0].entries[0].event = :hint(TaskId(0))
    :start_over_of_lost_task => study.sessions[0].entries[0].event = :start_over(TaskId(0))
    :first_logged_on_lost_screen =>
      study.sessions[0].entries[0].mark = :corrected(Logged { ..first, event: :visit(ScreenId(0)) })
    :corrected_to_itself => study.sessions[0].entries[0].mark = :corrected(first)
    :first_logged_too_late =>
      study.sessions[0].entries[0].mark = :corrected(Logged { ..first, at: Int.max_value() })
    :log_out_of_order => study.sessions[0].entries[0].at = 999
    :open_session_lost => study.open_session = SessionId(0)
    :ended_clock_running => study.sessions[0].watch.start(Moment.epoch())
  }

  expect read_back(write(study)) is none
}

test "a file whose numbers leave no room to count on is refused" {
  expect read_back(write(Study { ..pedal(), next_id: Int.max_value() })) is none
}

test "whatever its numbers, a file that opens can be reported on and added to" {
  number = each(1_000_000_000, Int.max_value() / 2 + 1000, Int.max_value())
  var damaged = pedal()
  damaged.sessions.truncate(1)
  last = damaged.sessions[0].entries.size - 1
  match each("id", "entry", "clock") {
    "id" => damaged.next_id = number
    "entry" => damaged.sessions[0].entries[last].at = number
    else => damaged.sessions[0].watch.banked = number
  }

  opened = read_back(write(damaged))
  if number == 1_000_000_000 { expect opened == damaged }
  var study = opened else return
  (session, task, now) = (study.sessions[0].id, study.tasks[3].id, Moment.epoch() + 48h)
  expect median_time(study.sessions, task) is not none
  recording.open_session(edit study, session, now)
  expect recording.tap(edit study, :hint(task), now + 24h) succeeds
}
