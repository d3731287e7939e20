// Plays generated studies, and compares their figures with a plain tally that keeps no log.
import ./backup
import ./completion { unaided_rate }
import ./detours { common_detours }
import ./merging { merge }
import ./participants { suggested_name }
import ./plan { TaskForm }
import ./problems { problem_named, remove_problem }
import ./ranking { evidence, evidence_count, place_of, ranked, rate_of }
import ./recording { Note }
import ./session { Outcome }
import ./timing { median_time, time_on_task }

// There are only three of each thing, so that steps often name the same one.
type Pick = Int where 0 <= it <= 2

// A few seconds, so that entries often tie.
type Gap = Int where 0 <= it <= 9

// Meeting a problem comes with a note, which was begun `typing` seconds earlier.
type Tap =
  | start(Pick)
  | start_over(Pick)
  | hint(Pick)
  | finish(Pick, Outcome)
  | visit(Pick)
  | meet(problem: Pick, screen: Pick, typing: Gap)
  | pause

type Tidying = merge(kept: Pick, absorbed: Pick) | remove(Pick)

// Each tap is followed by a wait.
type Round { taps: List<(Tap, Gap)>, afterward: Tidying? }

type Remark { problem: Int, at: Int, words: Text }

// What someone with a clipboard and a stopwatch would keep for one participant. `strayed` has a
// task and a screen for each detour. What follows an outcome is penciled in, and only counts if the
// latest task gets another before any task starts.
type Tally {
  tried: Set<Int> = Set(),
  started: Set<Int> = Set(),
  hinted: Set<Int> = Set(),
  completed: Set<Int> = Set(),
  reached: Set<Int> = Set(),
  strayed: Set<(Int, Int)> = Set(),
  remarks: List<Remark> = [],
  spent: List<Int> = [0, 0, 0],
  last_taps: Map<Int, Tap> = Map(),
  latest: Int? = none,
  underway: Int? = none,
  penciled_screens: List<Int> = [],
  penciled_seconds: Int = 0,
  screen: Int? = none,
  clock: Int = 0,
}

// `places` has a problem and a screen, for each screen that a problem is known on. `named` has the
// problems in the order that they were named.
type Clipboard { people: List<Tally> = [], places: List<(Int, Int)> = [], named: List<Int> = [] }

const noon = Moment.epoch() + 12h

// Each task expects only the screen that has its own number.
fn Tally.move_to(edit self, screen: Int) {
  if @screen == screen { return }
  if @underway is some(task) and task != screen { @strayed.add((task, screen)) }
  if @underway is none { @penciled_screens.push(screen) }
  @reached.add(screen)
  @last_taps = Map()
  @screen = screen
}

fn Tally.rub_out(edit self) {
  @penciled_screens = []
  @penciled_seconds = 0
}

fn Tally.ink_in(edit self, task: Int) {
  @spent[task] += @penciled_seconds
  for screen in @penciled_screens {
    if task != screen { @strayed.add((task, screen)) }
  }

  @rub_out()
}

fn Tally.begin(edit self, task: Int) {
  @started.add(task)
  @latest = task
  @underway = task
  @screen = none
  @rub_out()
}

// Everything about the task is struck out, except that there was a hint.
fn Tally.wipe(edit self, task: Int) {
  @spent[task] = 0
  @completed.swap_remove(task)
  for screen in 0..3 { @strayed.swap_remove((task, screen)) }
}

fn Tally.follow(edit self, tap: Tap, words: Str) {
  if tap is :start(task) | :start_over(task) | :hint(task) | :finish(task, _) { @tried.add(task) }
  if tap is :finish(task, _) and @underway == task { @underway = none }

  // An outcome that the task has just had, with no screen since, is a repeat and isn't written
  // down.
  if tap is :finish(task, _) and @latest == task and @last_taps.get(task) != tap { @ink_in(task) }
  if tap is :start(task) | :start_over(task) | :hint(task) | :finish(task, _) {
    @last_taps[task] = tap
  }

  match tap {
    :start(task) => @begin(task)
    :start_over(task) => {
      @wipe(task)
      @begin(task)
    }
    :hint(task) => @hinted.add(task)
    :finish(task, :completed) => @completed.add(task)
    :finish(task, :gave_up) => @completed.swap_remove(task)
    :visit(screen) => @move_to(screen)
    :meet(problem, screen, typing) => {
      if not @reached.has(screen) { @move_to(screen) }
      @remarks.push(Remark { problem, at: @clock, words: "" })
      @remarks.push(Remark { problem, at: max(0, @clock - typing), words })
    }
    :pause => {}
  }
}

fn Tally.wait(edit self, seconds: Int) {
  @clock += seconds
  if @underway is some(task) { @spent[task] += seconds } else { @penciled_seconds += seconds }
}

fn Tally.remarks_on(self, problem: Int) -> List<Remark> {
  @remarks.filter(it => it.problem == problem).sorted_by(it => it.at)
}

fn Clipboard.follow(edit self, round: Round) {
  var tally = Tally {}
  for i, (tap, gap) in round.taps {
    tally.follow(tap, "Note {i}")
    if tap != :pause { tally.wait(gap) }
    if tap is :meet(problem, screen, _) {
      @places.push((problem, screen))
      if not @named.has(problem) { @named.push(problem) }
    }
  }

  @people.push(tally)
  match round.afterward {
    some(:merge(kept, absorbed)) if kept != absorbed and @named.has(kept) =>
      @renumber(absorbed, kept)
    some(:remove(problem)) => @renumber(problem, -1)
    else => {}
  }
}

fn Clipboard.renumber(edit self, from: Int, to: Int) {
  @named.retain(problem => problem != from)
  @places = @places.map(((problem, screen)) => (if problem == from { to } else { problem }, screen))
  for edit tally in @people {
    for edit remark in tally.remarks {
      if remark.problem == from { remark.problem = to }
    }
  }
}

fn Clipboard.met(self, problem: Int) -> Int {
  @people.count(it => not it.remarks_on(problem).is_empty())
}

fn Clipboard.reached(self, problem: Int) -> Int {
  @people.count(it => it.reached.any(screen => @places.has((problem, screen))))
}

fn Clipboard.ranking(self) -> List<Text> {
  order = @named.sorted_by(it => (-@met(it), -1_000_000 * @met(it) / @reached(it)))
  var lines = List<Text>(), place = 0, above = ""
  for i, problem in order {
    figures = "{@met(problem)} of {@reached(problem)}"
    if figures != above { place = i + 1 }
    lines.push("{place}. Problem {problem}, {figures}")
    above = figures
  }

  lines
}

fn Clipboard.detours(self) -> List<Text> {
  var found = List<(Int, Int, Text)>()
  for task in 0..3 {
    for screen in 0..3 {
      went = @people.count(it => it.strayed.has((task, screen)))
      tried = @people.count(it => it.tried.has(task))
      if went > 0 {
        found.push((-went, tried, "Task {task}, Screen {screen}, {went} of {tried}"))
      }
    }
  }

  found.sorted().map(it => it.2)
}

// Strikes off the quickest and the slowest until one or two are left.
fn Clipboard.median(self, task: Int) -> Int? {
  timed = @people.filter(it => it.started.has(task) and it.completed.has(task))
  var times = timed.map(it => it.spent[task]).sorted()
  while times.size > 2 { times = times[1..times.size - 1] }
  if times.is_empty() { none } else { times.sum() / times.size }
}

fn numbered(study: Study, problem: Int) -> Problem? {
  study.problems.first_where(it => it.title == "Problem {problem}")
}

fn play(edit study: Study, round: Round, edit now: Moment) {
  (tasks, screens) = (study.tasks.map(it => it.id), study.screens.map(it => it.id))
  name = suggested_name(study)
  recording.begin_session(edit study, name, now)
  for i, (tap, gap) in round.taps {
    match tap {
      :start(task) => recording.tap(edit study, :start(tasks[task]), now)
      :start_over(task) => recording.tap(edit study, :start_over(tasks[task]), now)
      :hint(task) => recording.tap(edit study, :hint(tasks[task]), now)
      :finish(task, outcome) => recording.tap(edit study, :finish(tasks[task], outcome), now)
      :visit(screen) => recording.tap(edit study, :visit(screens[screen]), now)
      :meet(number, screen, typing) => {
        problem = problem_named(edit study, "Problem {number}", screens[screen])
        recording.meet_problem(edit study, problem, screens[screen], now)
        elapsed = study.live_session()?.elapsed(now) else panic("a session is open")
        recording.write(edit study, Note {
          text: "Note {i}",
          at: max(0, elapsed - typing),
          problem,
        })
      }
      :pause => recording.pause(edit study, now)
    }

    now += 1s * gap
  }

  recording.end_session(edit study, now)
  if round.afterward is some(tidying) { tidy(edit study, tidying) }
}

fn tidy(edit study: Study, tidying: Tidying) {
  match tidying {
    :merge(a, b) => {
      (some(kept), some(absorbed)) = (numbered(study, a), numbered(study, b)) else return
      if a != b { merge(edit study, kept, absorbed) }
    }
    :remove(number) => {
      problem = numbered(study, number) else return
      remove_problem(edit study, problem.id)
    }
  }
}

fn compare_tasks(study: Study, clipboard: Clipboard) {
  for i, task in study.tasks {
    tried = clipboard.people.filter(it => it.tried.has(i))
    unaided = tried.count(it => it.completed.has(i) and not it.hinted.has(i))
    expect unaided_rate(study.sessions, task.id).text() == "{unaided} of {tried.size}"
    expect study.sessions.map(it => time_on_task(it, task.id, it.length()))
      == clipboard.people.map(it => if it.started.has(i) { some(it.spent[i]) } else { none })
    expect median_time(study.sessions, task.id) == clipboard.median(i)
  }

  expect common_detours(study).map(it => "{it.task.title}, {it.screen.name}, {it.rate.text()}")
    == clipboard.detours()
}

fn compare_problems(study: Study, clipboard: Clipboard) {
  for i in 0..3 {
    expect (numbered(study, i) is none) == (clipboard.met(i) == 0)
    problem = numbered(study, i) else continue
    expect rate_of(study.sessions, problem).text() == "{clipboard.met(i)} of {clipboard.reached(i)}"
    expect evidence_count(study.sessions, problem)
      == clipboard.people.sum(it => it.remarks_on(i).size)
    for who, tally in clipboard.people {
      expect evidence(study.sessions[who], problem).map(it => "{it.entry.at} {it.entry.text}")
        == tally.remarks_on(i).map(it => "{it.at} {it.words}")
    }
  }

  findings = ranked(study)
  expect findings.map(it => "{place_of(findings, it)}. {it.problem.title}, {it.rate.text()}")
    == clipboard.ranking()
}

test "a study's figures match a clipboard's, and its backup reads back" (rounds: List<Round>) {
  var study = Study { title: "Shop" }, clipboard = Clipboard {}, now = noon
  for i in 0..3 {
    plan.add_task(edit study, TaskForm { title: "Task {i}", route: [:named("Screen {i}")] })
  }

  for round in rounds {
    play(edit study, round, edit now)
    clipboard.follow(round)
  }

  compare_tasks(study, clipboard)
  compare_problems(study, clipboard)
  expect backup.read_back(backup.write(study)) == study
}
