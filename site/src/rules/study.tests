// Plays generated studies, and compares their figures with a plain tally that keeps no log.
import ./backup
import ./completion { unaided_rate }
import ./corrections
import ./merging { merge }
import ./plan { TaskForm }
import ./ranking { evidence_count, rate_of }
import ./recording { Note }
import ./session { Outcome }

// There are only three of each thing, so that steps often name the same one.
type Pick = Int where 0 <= it <= 2

type Tap =
  | start(Pick)
  | hint(Pick)
  | finish(Pick, Outcome)
  | visit(Pick)
  | meet(problem: Pick, screen: Pick)

type Tidying = merge(kept: Pick, absorbed: Pick) | remove(Pick)
type Round { taps: List<Tap>, afterward: Tidying? }

// What someone with a clipboard would keep for one participant.
type Tally {
  tried: Set<Int> = Set(),
  hinted: Set<Int> = Set(),
  completed: Set<Int> = Set(),
  reached: Set<Int> = Set(),
  met: List<Int> = [],
}

// `places` has a problem and a screen, for each screen that a problem is known on.
type Clipboard { people: List<Tally> = [], places: List<(Int, Int)> = [] }

const noon = Moment.epoch() + 12h

fn Clipboard.follow(edit self, round: Round) {
  var tally = Tally {}
  for tap in round.taps {
    if tap is :start(task) | :hint(task) | :finish(task, _) { tally.tried.add(task) }
    match tap {
      :start(_) => {}
      :hint(task) => tally.hinted.add(task)
      :finish(task, :completed) => tally.completed.add(task)
      :finish(task, :gave_up) => tally.completed.swap_remove(task)
      :visit(screen) => tally.reached.add(screen)
      :meet(problem, screen) => {
        tally.reached.add(screen)
        tally.met.push(problem)
        @places.push((problem, screen))
      }
    }
  }

  @people.push(tally)
  match round.afterward {
    some(:merge(kept, absorbed)) if @places.any(place => place.0 == kept) =>
      @renumber(absorbed, kept)
    some(:remove(problem)) => @renumber(problem, -1)
    else => {}
  }
}

fn Clipboard.renumber(edit self, from: Int, to: Int) {
  @places = @places.map(((problem, screen)) => (if problem == from { to } else { problem }, screen))
  for edit tally in @people {
    tally.met = tally.met.map(it => if it == from { to } else { it })
  }
}

fn numbered(study: Study, problem: Int) -> Problem? {
  study.problems.first_where(it => it.title == "Problem {problem}")
}

fn play(edit study: Study, round: Round) {
  (tasks, screens) = (study.tasks.map(it => it.id), study.screens.map(it => it.id))
  name = recording.suggested_name(study)
  recording.begin_session(edit study, name, noon)
  for tap in round.taps {
    match tap {
      :start(task) => recording.tap(edit study, :start(tasks[task]), noon)
      :hint(task) => recording.tap(edit study, :hint(tasks[task]), noon)
      :finish(task, outcome) => recording.tap(edit study, :finish(tasks[task], outcome), noon)
      :visit(screen) => recording.tap(edit study, :visit(screens[screen]), noon)
      :meet(number, screen) => {
        problem = recording.problem_named(edit study, "Problem {number}", screens[screen])
        recording.meet_problem(edit study, problem, screens[screen], noon)
        recording.write(edit study, Note { text: "Oh", at: 0, problem })
      }
    }
  }

  recording.end_session(edit study, noon)
  if round.afterward is some(tidying) { tidy(edit study, tidying) }
}

fn tidy(edit study: Study, tidying: Tidying) {
  match tidying {
    :merge(a, b) => {
      (some(kept), some(absorbed)) = (numbered(study, a), numbered(study, b)) else return
      if a != b { merge(edit study, kept, absorbed) }
    }
    :remove(number) => {
      problem = numbered(study, number) else return
      corrections.remove_problem(edit study, problem.id)
    }
  }
}

test "a study's figures match a clipboard's, and its backup reads back" (rounds: List<Round>) {
  var study = Study { title: "Shop" }, clipboard = Clipboard {}
  for i in 0..3 {
    plan.add_task(edit study, TaskForm { title: "Task {i}", route: ["Screen {i}"] })
  }

  for round in rounds {
    play(edit study, round)
    clipboard.follow(round)
  }

  for i, task in study.tasks {
    tried = clipboard.people.filter(it => it.tried.has(i))
    unaided = tried.count(it => it.completed.has(i) and not it.hinted.has(i))
    expect unaided_rate(study.sessions, task.id).text() == "{unaided} of {tried.size}"
  }

  for i in 0..3 {
    met = clipboard.people.count(it => it.met.has(i))
    reached =
      clipboard.people.count(it => it.reached.any(screen => clipboard.places.has((i, screen))))
    expect (numbered(study, i) is none) == (met == 0)
    problem = numbered(study, i) else continue
    expect rate_of(study.sessions, problem).text() == "{met} of {reached}"
    expect evidence_count(study.sessions, problem)
      == 2 * clipboard.people.sum(it => it.met.count(n => n == i))
  }

  expect backup.read_back(backup.write(study)) == study
}
