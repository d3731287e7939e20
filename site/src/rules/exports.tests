import ./fixtures { session_of, visitor }
import ./ids { ProblemId, ScreenId, TaskId }
import ./session { Session }
import ./study { Problem, Screen, Task }

test "the Markdown marks a note that isn't counted, and gives an untried task no rate" {
  home = Screen { id: ScreenId(1), name: "Home" }
  menu = Problem { id: ProblemId(2), title: "Menu", screens: [home.id] }
  study = Study {
    title: "Shop",
    screens: [home],
    tasks: [Task { id: TaskId(3), title: "Pay" }],
    problems: [menu],
    sessions: [
      visitor([home.id], [menu.id]),
      Session { ..visitor([], [menu.id]), participant: "Bo" },
    ],
  }

  markdown = report_markdown(study)
  expect markdown.contains("- Pay: 0 of 0 (–)")
  expect markdown.ends_with(
    "Met by 1 of 1 (100%) who reached Home.\n\n- Ann, 10:00: Note 0\n- Bo (not counted), 10:00: Note 0\n"
  )
}

// A study that has these words in every place where someone can type.
fn study_of(words: Str) -> Study {
  (home, task, problem) = (ScreenId(1), TaskId(2), ProblemId(3))
  var session = session_of([:start(task), :visit(home), :hint(task), :note, :quote])
  session.participant = words
  for edit entry in session.entries {
    if entry.event.can_be_filed() { entry = Entry { ..entry, text: words, problem } }
  }

  Study {
    title: words,
    screens: [Screen { id: home, name: words }, Screen { id: ScreenId(4), name: "Basket" }],
    tasks: [Task { id: task, title: words, route: [ScreenId(4)] }],
    problems: [Problem { id: problem, title: words, screens: [home] }],
    sessions: [session],
  }
}

test "a note's brackets and stars aren't taken for markup" {
  markdown = report_markdown(study_of("Hits <Back>, types *123*"))
  expect markdown.contains(`0:30: Hits \<Back\>, types \*123\*`)
}
