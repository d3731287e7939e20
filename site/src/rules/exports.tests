import ./fixtures { session_of, visitor }
import ./ids { ProblemId, ScreenId, TaskId }
import ./session { Logged, Session }
import ./study { Problem, Screen, Task }

test "the Markdown marks a note that isn't counted, and gives an untried task no rate" {
  home = Screen { id: ScreenId(1), name: "Home" }
  menu = Problem { id: ProblemId(2), title: "Menu", screens: [home.id] }
  study = Study {
    title: "Shop",
    screens: [home],
    tasks: [Task { id: TaskId(3), title: "Pay" }],
    problems: [menu],
    sessions: [
      visitor([home.id], [menu.id]),
      Session { ..visitor([], [menu.id]), participant: "Bo" },
    ],
  }

  markdown = report_markdown(study)
  expect markdown.contains("- Pay: 0 of 0 (–)")
  expect markdown.ends_with(
    "Met by 1 of 1 (100%) who reached Home.\n\n- Ann, 10:00: Note 0\n- Bo (not counted), 10:00: Note 0\n"
  )
}

// A study that has these words in every place where someone can type.
fn study_of(words: Str) -> Study {
  (home, task, problem) = (ScreenId(1), TaskId(2), ProblemId(3))
  var session = session_of([:start(task), :visit(home), :hint(task), :note, :quote])
  session.participant = words
  for edit entry in session.entries {
    if entry.event.can_be_filed() { entry = Entry { ..entry, text: words, problem } }
  }

  Study {
    title: words,
    screens: [Screen { id: home, name: words }, Screen { id: ScreenId(4), name: "Basket" }],
    tasks: [Task { id: task, title: words, route: [ScreenId(4)] }],
    problems: [Problem { id: problem, title: words, screens: [home] }],
    sessions: [session],
  }
}

test "a note's brackets and stars aren't taken for markup" {
  markdown = report_markdown(study_of("Hits <Back>, types *123*"))
  expect markdown.contains(`0:30: Hits \<Back\>, types \*123\*`)
}

// What a reader is left with, if every mark that may be markup is taken for it.
fn as_read(line: Str) -> Text {
  (first, rest) = line.cut(' ')
  if first is "-" | "+" | "1." | "1)" and rest is some(item) { return as_read(item) }

  var shown = "", is_escaped = false
  for c in line.chars {
    if is_escaped or not "\\`*_[]<>&~#$".contains("{c}") { shown.push_char(c) }
    is_escaped = c == '\\' and not is_escaped
  }

  shown
}

const pieces: List<Text> = [
  "\\", "`", "*", "_", "[", "]", "<", ">", "&", "~", "#", "$", "- a", "+ a", "1. a", "1) a", "é",
]

test "whatever is typed anywhere reads in the Markdown as it was typed" (picks: [u8; 3]) {
  words = picks.map(pick => pieces[Int(pick) % pieces.size]).join("")
  expect report_markdown(study_of(words)).lines().map(as_read)
    == report_markdown(study_of("WORDS")).lines().map(line => as_read(line).replace("WORDS", words))
}

test "the Markdown says when its figures include a session in progress" {
  study = study_of("Ann")
  markdown = report_markdown(Study { ..study, open_session: study.sessions[0].id })
  expect markdown.contains("Ann is still in session")
  expect not report_markdown(study).contains("in session")
}

test "marks follow the time in the Markdown, and are the spreadsheet's last column" {
  var study = study_of("Ann")
  study.sessions[0].entries[3].mark = :added_later
  study.sessions[0].entries[4].mark = :corrected(Logged { at: 35, event: :quote })
  expect report_markdown(study).ends_with(
    "- Ann, 0:20: Hint: Ann. Ann\n- Ann, 0:30 (added later): Ann\n- Ann, 0:40 (corrected): “Ann”\n"
  )
  expect log_csv(study).lines().map(line => line.cut_last(',').1 else "no column")
    == ["Mark", "", "", "", "added later", "corrected"]
}
