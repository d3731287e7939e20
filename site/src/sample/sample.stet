// A made-up study of a bike hire app. Its sessions are played through the console's own rules.
import ../rules/plan { TaskForm }
import ../rules/position { latest_position }
import ../rules/problems { problem_named }
import ../rules/recording { Note }
import ../rules/session { Sign }
import ../rules/soundness { is_sound }
import ../rules/study { Study }

// Each paragraph is a participant's name, and then a line for each tap.
const script: Str = embed "sessions.txt"

const tasks = [
  TaskForm {
    title: "Find a bike nearby",
    prompt: "You're outside the library and late for lunch. Find the closest bike you could take.",
    route: [:named("Map"), :named("Station")],
  },
  TaskForm {
    title: "Buy a day pass",
    prompt: "You'll make a few trips today. Pay in whatever way seems best.",
    route: [:named("Map"), :named("Passes"), :named("Payment")],
  },
  TaskForm {
    title: "Unlock the bike",
    prompt: "You're standing at the bike. Get it ready to ride.",
    route: [:named("Station"), :named("Unlock"), :named("Ride")],
  },
  TaskForm {
    title: "Get a receipt for the ride",
    prompt: "That trip was for work. Get something you could send to your boss.",
    route: [:named("Map"), :named("Account"), :named("Receipts")],
  },
]

pub fn sample_study(now: Moment) -> Study {
  claim is_sound(result)

  build(now) catch refusal { panic("the sample was refused: {refusal.message}") }
}

fn build(now: Moment) -> Study {
  claim if succeeds { is_sound(result) }

  var study = Study { title: "Pedal bike hire (sample)" }
  for task in tasks { plan.add_task(edit study, task) }

  var began = now - 30h
  for paragraph in script.split_text("\n\n") {
    lines = paragraph.lines()
    recording.begin_session(edit study, lines[0], began)
    for line in lines[1..] { play(edit study, read_cue(line), began) }
    began += 90m
  }

  study
}

data Cue { at: Int, verb: Text, words: Text }

fn read_cue(line: Str) -> Cue {
  parts = line.split(' ').list()
  time =
    parts[0].split(':').list().map(part => part.to_int() else panic("a cue starts with a time"))
  Cue { at: time[0] * 60 + time[1], verb: parts[1], words: parts[2..].join(" ") }
}

fn play(edit study: Study, cue: Cue, began: Moment) {
  claim if succeeds and is_sound(old study) { is_sound(study) }

  now = began + 1s * cue.at
  session = copy (study.live_session() else panic("a cue comes before its session's end"))
  position = latest_position(session)

  match (cue.verb[..], position.task, position.screen) {
    ("start", _, _) => {
      task = study.tasks.first_where(it => it.title == cue.words)?.id else panic("no such task")
      recording.tap(edit study, :start(task), now)
    }
    ("visit", _, _) => {
      screen = plan.screen_named(edit study, cue.words)
      recording.tap(edit study, :visit(screen), now)
    }
    ("problem", _, some(screen)) => {
      problem = problem_named(edit study, cue.words, screen)
      recording.meet_problem(edit study, problem, screen, now)
    }
    ("stumble", _, _) => {
      sign = Sign.from_name(cue.words) else panic("no such sign")
      recording.tap(edit study, :stumble(sign), now)
    }
    ("note" | "quote", _, _) => {
      (is_quote, problem) = (cue.verb == "quote", session.entries.last()?.problem)
      recording.write(edit study, Note { text: cue.words, is_quote, at: cue.at, problem })
    }
    ("hint", some(task), _) => recording.tap(edit study, :hint(task), now, text: cue.words)
    ("completed", some(task), _) => recording.tap(edit study, :finish(task, :completed), now)
    ("gave_up", some(task), _) => recording.tap(edit study, :finish(task, :gave_up), now)
    ("end", _, _) => recording.end_session(edit study, now)
    else => panic("a cue can't be played")
  }
}

test "the whole script plays" {
  study = sample_study(Moment.epoch() + 48h)
  expect study.sessions.map(it => it.participant) == ["Amara", "Ben", "Chloe", "Dev", "Elif"]
  expect study.problems.size == 6 and study.screens.size == 9 and study.open_session is none
}
