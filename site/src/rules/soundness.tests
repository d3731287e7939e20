// Makes every kind of change to a study, in any order and with Undo, while the device's clock jumps
// about. A register of names and notes says who should be in the study, and with what.
import extra/sortable { Move, Place }
import extra/undo { History }
import ./additions { add_entry, add_meeting }
import ./backup
import ./corrections { Edits }
import ./merging { merge }
import ./participants
import ./plan { TaskForm }
import ./problems { remove_problem, revise_problem }
import ./recording { Note }
import ./refusal { Refusal }
import ./session { Entry, Logged, Outcome, Session }
import ./stopwatch { Seconds }
import ./undoing { with_clocks_of }

type Pick = Int where 0 <= it <= 3
type Row = Int where 0 <= it <= 20
type Jump = Int where -10 <= it <= 60

// One of four people, whose name may be typed carelessly.
type Name { number: Pick, is_careless: Bool }

// The changes that the register follows.
type Listed =
  | begin(Name)
  | end
  | reopen(who: Pick)
  | rename(who: Pick, Name)
  | remove_session(who: Pick)
  | write(at: Row, problem: Pick?)
  | reword(who: Pick, note: Row)
  | remove_note(who: Pick, note: Row)

// The changes that must leave the register as it is. Each may be refused.
type Unlisted =
  | start(task: Pick)
  | start_over(task: Pick)
  | hint(task: Pick)
  | finish(task: Pick, Outcome)
  | visit(screen: Pick)
  | meet(problem: Pick)
  | name_problem(title: Pick, screen: Pick, at: Row)
  | pause
  | resume
  | file(who: Pick, Row, title: Pick)
  | remove_tap(who: Pick, Row)
  | move_hint(who: Pick, Row, task: Pick)
  | correct(who: Pick, Row, at: Row?, pick: Pick)
  | put_back(who: Pick, Row)
  | add_hint(who: Pick, at: Row, task: Pick, title: Pick)
  | add_meeting(who: Pick, at: Row, title: Pick, screen: Pick)
  | revise_problem(problem: Pick, title: Pick, screen: Pick)
  | remove_problem(problem: Pick)
  | merge(kept: Pick, absorbed: Pick)
  | add_task(title: Pick, screen: Pick)
  | revise_task(task: Pick, title: Pick, screen: Pick)
  | move_task(task: Pick)
  | remove_task(task: Pick)
  | rename_screen(screen: Pick, name: Pick)
  | move_screen(screen: Pick)
  | remove_screen(screen: Pick)

type Step = listed(Listed) | unlisted([Unlisted; 3]) | undo | redo

type Person { number: Int, notes: List<Text> = [] }

// `open` is the number of the person who's in session.
type Register { people: List<Person>, open: Int? }

fn Name.typed(self) -> Text {
  if @is_careless { " ZOË  {@number}" } else { "Zoë {@number}" }
}

fn position<T>(items: [T], pick: Int) -> Int {
  if items.is_empty() { fail Refusal.gone }
  pick % items.size
}

fn one_of<T: Copy>(items: [T], pick: Int) -> T { items[position(items, pick)] }

fn Register.follow(edit self, change: Listed, words: Str) {
  if change is :begin(_) | :reopen(_) and @open is not none { fail Refusal.session_open }
  if change is :end | :write(_, _) and @open is none { fail Refusal.no_session }
  match change {
    :begin(name) => {
      if @people.any(it => it.number == name.number) { fail Refusal.participant_taken }
      @people.push(Person { number: name.number })
      @open = name.number
    }
    :end => @open = none
    :reopen(who) => @open = one_of(@people, who).number
    :rename(who, name) => {
      was = one_of(@people, who).number
      if was != name.number and @people.any(it => it.number == name.number) {
        fail Refusal.participant_taken
      }

      @people[position(@people, who)].number = name.number
      if @open == was { @open = name.number }
    }
    :remove_session(who) => {
      removed = @people.remove(position(@people, who))
      if @open == removed.number { @open = none }
    }
    :write(_, _) => for edit person in @people {
      if @open == person.number { person.notes.push(words) }
    }
    :reword(who, note) | :remove_note(who, note) => {
      edit notes = @people[position(@people, who)].notes
      notes.remove(position(notes, note))
      if change is :reword(_, _) { notes.push(words) }
    }
  }
}

// Each step's words sort after those before it, so this is the order that the register keeps.
fn notes_of(session: Session) -> List<Entry> {
  session.entries.filter(it => it.event == :note).sorted_by(it => it.text[..])
}

fn register_of(study: Study) -> Register {
  Register {
    people: study.sessions.map(it => Person {
      number: number_of(it),
      notes: notes_of(it).map(note => note.text),
    }),
    open: study.live_session().map(number_of),
  }
}

fn number_of(session: Session) -> Int {
  session.participant.cut(' ').1?.to_int() else panic("a name ends with its number")
}

fn make_listed(edit study: Study, change: Listed, words: Str, now: Moment) {
  seen = copy study
  match change {
    :begin(name) => recording.begin_session(edit study, name.typed(), now)
    :end => recording.end_session(edit study, now)
    :reopen(who) => recording.open_session(edit study, one_of(seen.sessions, who).id, now)
    :rename(who, name) =>
      participants.rename_participant(edit study, one_of(seen.sessions, who).id, name.typed())
    :remove_session(who) => participants.remove_session(edit study, one_of(seen.sessions, who).id)
    :write(at, topic) => {
      problem = if topic is some(pick) { seen.problems.get(pick)?.id } else { none }
      recording.write(edit study, Note { text: words, at, problem })
    }
    :reword(who, note) => {
      session = one_of(seen.sessions, who)
      corrections.reword_and_file(
        edit study,
        session.id,
        one_of(notes_of(session), note).id,
        words,
        "",
      )
    }
    :remove_note(who, note) => {
      session = one_of(seen.sessions, who)
      corrections.remove_entry(edit study, session.id, one_of(notes_of(session), note).id)
    }
  }
}

fn form(title: Int, screen: Int) -> TaskForm {
  TaskForm { title: "Task {title}", route: [:named("Screen {screen}")] }
}

fn to_end<K>(take id: K) -> Move<K> {
  Move { id, from: Place { list: 0, index: 0 }, to: Place { list: 0, index: 3 }, before: none }
}

fn make_unlisted(edit study: Study, change: Unlisted, now: Moment) {
  Study { tasks, screens, problems, sessions, .. } = copy study
  match change {
    :start(task) => recording.tap(edit study, :start(one_of(tasks, task).id), now)
    :start_over(task) => recording.tap(edit study, :start_over(one_of(tasks, task).id), now)
    :hint(task) => recording.tap(edit study, :hint(one_of(tasks, task).id), now)
    :finish(task, outcome) =>
      recording.tap(edit study, :finish(one_of(tasks, task).id, outcome), now)
    :visit(screen) => recording.tap(edit study, :visit(one_of(screens, screen).id), now)
    :meet(pick) => {
      problem = one_of(problems, pick)
      recording.meet_problem(edit study, problem.id, one_of(problem.screens, pick), now)
    }
    :name_problem(title, screen, at) =>
      recording.name_problem(edit study, "Problem {title}", one_of(screens, screen).id, at)
    :pause => recording.pause(edit study, now)
    :resume => recording.resume(edit study, now)
    :file(who, row, title) => {
      session = one_of(sessions, who)
      entry = one_of(session.entries.filter(it => it.event.can_be_filed()), row)
      corrections.reword_and_file(edit study, session.id, entry.id, entry.text, "problem {title}")
    }
    :remove_tap(who, row) => {
      session = one_of(sessions, who)
      entry = one_of(session.entries.filter(it => it.event != :note), row)
      corrections.remove_entry(edit study, session.id, entry.id)
    }
    :move_hint(who, row, task) => {
      session = one_of(sessions, who)
      entry = one_of(session.entries.filter(it => it.event is :hint(_)), row)
      edits = Edits { task: one_of(tasks, task).id }
      corrections.correct_time_and_event(edit study, session.id, entry.id, none, edits)
    }
    :correct(who, row, at, pick) => {
      session = one_of(sessions, who)
      edits = Edits { task: tasks.get(pick)?.id, screen: screens.get(pick)?.id }
      time: Seconds? = if at is some(seconds) { seconds } else { none }
      corrections.correct_time_and_event(
        edit study,
        session.id,
        one_of(session.entries, row).id,
        time,
        edits,
      )
    }
    :put_back(who, row) => {
      session = one_of(sessions, who)
      entry = one_of(session.entries.filter(it => it.mark is some(:corrected(_))), row)
      expect corrections.put_back(edit study, session.id, entry.id) succeeds
    }
    :add_hint(who, at, task, title) => {
      logged = Logged { at, event: :hint(one_of(tasks, task).id) }
      add_entry(edit study, one_of(sessions, who).id, logged, "", "Problem {title}")
    }
    :add_meeting(who, at, title, screen) => {
      (owner, place) = (one_of(sessions, who).id, one_of(screens, screen).id)
      add_meeting(edit study, owner, at, "Problem {title}", place, "")
    }
    :revise_problem(problem, title, screen) => {
      id = one_of(problems, problem).id
      revise_problem(edit study, id, "PROBLEM {title}", [:named("Screen {screen}")])
    }
    :remove_problem(problem) => remove_problem(edit study, one_of(problems, problem).id)
    :merge(kept, absorbed) => merge(edit study, one_of(problems, kept), one_of(problems, absorbed))
    :add_task(title, screen) => plan.add_task(edit study, form(title, screen))
    :revise_task(task, title, screen) =>
      plan.revise_task(edit study, one_of(tasks, task).id, form(title, screen))
    :move_task(task) => plan.move_task(edit study, to_end(one_of(tasks, task).id))
    :remove_task(task) => plan.remove_task(edit study, one_of(tasks, task).id)
    :rename_screen(screen, name) =>
      plan.rename_screen(edit study, one_of(screens, screen).id, "Screen {name}")
    :move_screen(screen) => plan.move_screen(edit study, to_end(one_of(screens, screen).id))
    :remove_screen(screen) => plan.remove_screen(edit study, one_of(screens, screen).id)
  }
}

// Keeps versions as the page's desk does, where a refused change leaves the study as it was.
type Desk { study: Study, register: Register }

fn Desk.make(edit self, change: Listed, words: Str, now: Moment) {
  var made = copy self, expected: Refusal? = none, refused: Refusal? = none
  made.register.follow(change, words) catch refusal { expected = refusal }
  make_listed(edit made.study, change, words, now) catch refusal { refused = refusal }
  expect refused == expected
  if refused is none { self = made }
}

fn Desk.attempt(edit self, change: Unlisted, now: Moment) {
  var made = copy @study
  make_unlisted(edit made, change, now) catch _ { return }
  @study = made
}

// One session is underway, with enough in its log that most steps have something to change.
fn busy_desk(now: Moment) -> Desk {
  var desk = Desk { study: Study { title: "Shop" }, register: Register { people: [], open: none } }
  desk.make(:begin(Name { number: 3, is_careless: false }), "", now)
  opening: List<Unlisted> = [
    :add_task(0, 0), :add_task(1, 1), :start(0), :visit(0), :name_problem(0, 0, 0), :hint(0),
    :name_problem(1, 0, 0),
  ]
  for change in opening { make_unlisted(edit desk.study, change, now) }
  desk.make(:write(0, 1), "Note", now)
  desk
}

test "no run of changes loses a note, counts someone twice or spoils the backup" (
  steps: [(Step, Jump); 30],
) {
  var now = Moment.epoch() + 12h
  var desk = busy_desk(now), history = History<Desk>.new(max_steps: 100)
  for i, (step, jump) in steps {
    now += 1s * jump
    present = copy desk
    if step is :listed(_) | :unlisted(_) { history.record(present) }
    match step {
      :listed(change) => desk.make(change, "Note {i.zero_pad(2)}", now)
      :unlisted(changes) => for change in changes { desk.attempt(change, now) }
      :undo | :redo => {
        has_moved = if step == :undo { history.undo(edit desk) } else { history.redo(edit desk) }
        if has_moved { desk.study = with_clocks_of(desk.study, present.study, now) }
      }
    }

    expect register_of(desk.study) == desk.register
    expect backup.passes_checks(desk.study)
  }

  expect backup.read_back(backup.write(desk.study)) == desk.study
}
