// Where a participant was at each point of a session. It's replayed from the log and never saved,
// so removing a mistaken tap puts the entries after it right.
import ./ids { ScreenId, TaskId }
import ./session { Entry, Event, Session }
import ./stopwatch { Seconds }

// `task` is the one that was started last. It stays current once it's finished, for a late hint.
pub data Position { task: TaskId? = none, is_underway: Bool = false, screen: ScreenId? = none }

pub fn Position.task_underway(self) -> TaskId? {
  if @is_underway { @task } else { none }
}

fn Position.follow(edit self, event: Event) {
  match event {
    :start(task) | :start_over(task) => (@task, @is_underway) = (some(task), true)
    :finish(task, _) => if @task == task { @is_underway = false }
    :visit(screen) => @screen = screen
    :hint(_) | :stumble(_) | :note | :quote => {}
  }
}

// An entry, and the position just after it.
pub data Step { entry: Entry, position: Position }

// The task that an entry belongs to. A hint names its own, since it may have been moved.
pub fn Step.task(self) -> TaskId? {
  if @entry.event.task() is some(task) { task } else { @position.task }
}

// An outcome doesn't end its task if that gets another before any task is started.
fn is_overtaken(event: Event, later: [Entry]) -> Bool {
  :finish(task, _) = event else return false
  for entry in later {
    if entry.event.is_start() { return false }
    if entry.event is :finish(other, _) and other == task { return true }
  }

  false
}

pub fn steps(session: Session) -> List<Step> {
  claim result.map(step => step.entry) == session.entries
  claim every step in result {
    if step.entry.event is :start_over(task) { step.position.task_underway() == task }
  }

  var position = Position {}, found = List<Step>()
  for i, entry in session.entries {
    if not is_overtaken(entry.event, session.entries[i + 1..]) { position.follow(entry.event) }
    found.push(Step { entry, position })
  }

  found
}

spec fn last_started(entries: [Entry]) -> TaskId? {
  match entries.last_where(it => it.event is :start(_) | :start_over(_))?.event {
    some(:start(task)) | some(:start_over(task)) => task
    else => none
  }
}

spec fn last_visit(entries: [Entry]) -> Event? {
  entries.last_where(it => it.event is :visit(_))?.event
}

// The console gives a hint, an outcome or a Start over to this position's task.
pub fn latest_position(session: Session) -> Position {
  claim result.task == last_started(session.entries)
  claim result.screen.map(it => Event.visit(it)) == last_visit(session.entries)

  var position = Position {}
  for entry in session.entries { position.follow(entry.event) }
  position
}

// Where the participant was for an entry that's added at this time, after the others of its second.
pub fn position_at(session: Session, at: Seconds) -> Position {
  spec so_far = session.entries.filter(it => it.at <= at)
  claim result.task == last_started(so_far)
  claim result.screen.map(it => Event.visit(it)) == last_visit(so_far)

  latest_position(Session { ..session, entries: session.entries.filter(it => it.at <= at) })
}
