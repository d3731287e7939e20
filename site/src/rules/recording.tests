import ./fixtures { basket, events, home, noon, pay, shop_in_session }
import ./participants { suggested_name }

test "there's one session at a time, and one for each participant" {
  var study = shop_in_session()
  expect begin_session(edit study, "Bo", noon) fails :session_open
  end_session(edit study, noon)
  expect tap(edit study, :start(pay), noon) fails :no_session
  expect begin_session(edit study, " ann", noon) fails :participant_taken
  begin_session(edit study, "P3", noon)
  expect suggested_name(study) == "P4"
}

test "a double tap on a task, a screen or an outcome is logged once" {
  var study = shop_in_session()
  taps: List<Event> = [:start(pay), :visit(home), :finish(pay, :completed), :start(pay)]
  for event in taps {
    tap(edit study, event, noon)
    tap(edit study, event, noon)
  }

  expect events(study) == taps
}

test "an outcome is logged again after a screen, but not after a stumble or a screen's repeat" {
  var study = shop_in_session()
  quit = Event.finish(pay, :gave_up)
  taps: List<Event> = [
    :start(pay), :visit(home), quit, :stumble(:confused), quit, :visit(home), quit, :visit(basket),
    quit, quit,
  ]
  for event in taps { tap(edit study, event, noon) }
  expect events(study)
    == [:start(pay), :visit(home), quit, :stumble(:confused), :visit(basket), quit]
}

test "every Start over is logged, and so are the same screen and outcome after it" {
  var study = shop_in_session()
  done = Event.finish(pay, :completed)
  taps: List<Event> = [
    :start(pay), :visit(home), :start_over(pay), :visit(home), done, :start_over(pay),
    :start_over(pay), done, :start_over(pay),
  ]
  for event in taps { tap(edit study, event, noon) }
  tap(edit study, :start(pay), noon)
  expect events(study) == taps
}

test "a pause isn't timed, and a tap ends it" {
  var study = shop_in_session()
  pause(edit study, noon + 20s)
  tap(edit study, :start(pay), noon + 10m)
  tap(edit study, :hint(pay), noon + 10m + 5s)
  expect study.sessions[0].entries.map(entry => entry.at) == [20, 25]
}

test "tapping the task that's underway ends a pause too, though it isn't logged again" {
  var study = shop_in_session()
  tap(edit study, :start(pay), noon)
  pause(edit study, noon + 20s)
  tap(edit study, :start(pay), noon + 10m)
  tap(edit study, :finish(pay, :completed), noon + 10m + 5s)
  expect study.sessions[0].entries.map(entry => entry.at) == [0, 25]
}

test "meeting a problem reaches its screen" {
  var study = shop_in_session()
  problem = problem_named(edit study, "Hidden total", basket)
  meet_problem(edit study, problem, basket, noon)
  meet_problem(edit study, problem, basket, noon)
  expect events(study) == [:visit(basket), :stumble(:trouble), :stumble(:trouble)]
}

test "a note takes its place by when it was begun" {
  var study = shop_in_session()
  tap(edit study, :visit(home), noon + 30s)
  write(edit study, Note { text: "Where is it?", is_quote: true, at: 25 })
  expect events(study) == [:quote, :visit(home)]
  expect write(edit study, Note { text: " ", at: 40 }) fails :blank_note
}

test "a late tap on a problem doesn't invent a trip back to its screen" {
  var study = shop_in_session()
  problem = problem_named(edit study, "Hidden total", basket)
  tap(edit study, :visit(basket), noon)
  tap(edit study, :visit(home), noon)
  meet_problem(edit study, problem, basket, noon)
  expect events(study) == [:visit(basket), :visit(home), :stumble(:trouble)]
}

test "a session that's left running overnight ends at its last entry" {
  var study = shop_in_session()
  tap(edit study, :visit(home), noon + 90s)
  end_session(edit study, noon + 20h)
  expect study.sessions[0].length() == 90
}

test "nothing is logged about a task, a screen or a problem that the study doesn't have" {
  var study = shop_in_session()
  expect tap(edit study, :hint(TaskId(7)), noon) fails :gone
  expect tap(edit study, :visit(ScreenId(7)), noon) fails :gone
  expect write(edit study, Note { text: "Oh", at: 0, problem: ProblemId(7) }) fails :gone
  expect problem_named(edit study, "Hidden total", ScreenId(7)) fails :gone
  expect study == shop_in_session()
}

test "a problem isn't logged on a screen that would leave the participant uncounted" {
  var study = shop_in_session()
  problem = problem_named(edit study, "Hidden total", basket)
  expect meet_problem(edit study, problem, home, noon) fails :gone
  expect name_problem(edit study, "Tiny menu", home, 0) fails :no_screen
  expect events(study).is_empty()
}

test "an hour's silence is still timed, and a second more isn't" {
  (silence, length) = each((3600s, 3690), (3601s, 90))
  var study = shop_in_session()
  tap(edit study, :visit(home), noon + 90s)
  end_session(edit study, noon + 90s + silence)
  expect study.sessions[0].length() == length
}

type Breaker = hint | repeated_screen | pause | resume | end_and_reopen

const silences = [0, 7, 1800, 3600, 3601, 72_000]

test "the clock counts each silence of up to an hour, and none that's longer" (
  moves: List<(u8, Breaker)>,
) {
  var study = shop_in_session(), now = noon
  tap(edit study, :visit(home), now)

  // `mark` is the time of the last entry or pause.
  var clock = 0, mark = 0, is_running = true
  var times: List<Int> = [0]
  for (pick, breaker) in moves {
    silence = silences[Int(pick) % silences.size]
    now += 1s * silence
    match breaker {
      :hint => tap(edit study, :hint(pay), now)
      :repeated_screen => tap(edit study, :visit(home), now)
      :pause => pause(edit study, now)
      :resume => resume(edit study, now)
      :end_and_reopen => {
        end_session(edit study, now)
        open_session(edit study, SessionId(200), now)
      }
    }

    if is_running { clock += silence }
    if clock - mark > 3600 { clock = mark }
    if breaker is :hint | :pause | :end_and_reopen { mark = clock }
    if breaker == :hint { times.push(clock) }
    is_running = breaker != :pause
    expect study.sessions[0].elapsed(now) == clock
    expect study.sessions[0].entries.map(entry => Int(entry.at)) == times
  }
}
