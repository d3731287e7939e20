// The session that's being recorded, and what the console's buttons do to it.
import widgets/toasts
import ../rules/corrections { time_within }
import ../rules/ids { ProblemId, ScreenId, TaskId }
import ../rules/plan
import ../rules/position { Position, latest_position }
import ../rules/recording
import ../rules/refusal { Refusal }
import ../rules/session { Event, Outcome, Session, Sign }
import ../rules/stopwatch { Seconds }
import ../rules/study { Study }
import ./address
import ./desk
import ./sheets

pub live current: Session? = desk.study.live_session()
pub live is_on_show = address.section == :console and @current is not none
pub live place = @current.map(latest_position) else Position {}
pub live is_running = @current?.watch.is_running() else false
pub live elapsed = @current?.elapsed(@now) else 0

var now = Clock.now()

task tick {
  run while @is_running

  loop {
    @now = Clock.now()
    await sleep(500ms)
  }
}

// How late an entry in any session's log can be.
pub fn latest_time(session: Session) -> Seconds {
  session.tap_time(@now, sheets.current.typed_at())
}

pub fn read_time(session: Session, typed: Str) -> Seconds {
  time_within(session, typed, Clock.now(), sheets.current.typed_at())
}

// Changes the session that's being recorded, which breaks any silence in it.
pub fn change(cause: Str, make_change: fn(edit Study) fails Refusal) -> ignorable Bool {
  desk.change(cause, it => {
    recording.break_silence(edit it, Clock.now(), sheets.current.typed_at())
    make_change(edit it)
  })
}

// Typing breaks a silence too. Asking first saves copying the study at every key.
pub fn hear_typing() {
  if @current?.seems_forgotten(Clock.now()) == true {
    change("type", _ => {})
  }
}

fn record(cause: Str, event: Event) {
  change(cause, it => recording.tap(edit it, event, Clock.now()))
}

pub fn begin(participant: Str) {
  desk.change("start the session", it => recording.begin_session(edit it, participant, Clock.now()))
}

pub fn end() {
  change("end the session", it => recording.end_session(edit it, Clock.now()))
}

pub fn pause_or_resume() {
  if @is_running {
    change("pause", it => recording.pause(edit it, Clock.now()))
  } else {
    change("resume", it => recording.resume(edit it, Clock.now()))
  }
}

pub fn start(task: TaskId) { record("start a task", :start(task)) }

fn current_task() -> TaskId { @place.task else fail Refusal.no_task }

pub fn start_over() {
  change(
    "start a task over",
    it => recording.tap(edit it, :start_over(current_task()), Clock.now()),
  )
}

pub fn hint() {
  is_logged =
    change("give a hint", it => recording.tap(edit it, :hint(current_task()), Clock.now()))

  // One that comes between two tasks may have been meant for the next.
  if is_logged and not @place.is_underway and @place.task is some(task) {
    toasts.show("The hint went to “{desk.study.task_title(task)}”. It can be moved in the log.")
  }
}

pub fn finish(outcome: Outcome) {
  change("finish a task", it => {
    recording.tap(edit it, :finish(current_task(), outcome), Clock.now())
  })
}

pub fn visit(screen: ScreenId) { record("reach a screen", :visit(screen)) }

pub fn visit_new(name: Str) -> Bool {
  change("reach a new screen", it => {
    screen = plan.screen_named(edit it, name)
    recording.tap(edit it, :visit(screen), Clock.now())
  })
}

pub fn stumble(sign: Sign) { record("log a stumble", :stumble(sign)) }

pub fn meet(problem: ProblemId, screen: ScreenId) {
  change("log a problem", it => recording.meet_problem(edit it, problem, screen, Clock.now()))
}
