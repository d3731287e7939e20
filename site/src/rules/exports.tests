import ./fixtures { visitor }
import ./ids { ProblemId, ScreenId, TaskId }
import ./session { Session }
import ./study { Problem, Screen, Task }

test "the Markdown marks a note that isn't counted, and gives an untried task no rate" {
  home = Screen { id: ScreenId(1), name: "Home" }
  menu = Problem { id: ProblemId(2), title: "Menu", screens: [home.id] }
  study = Study {
    title: "Shop",
    screens: [home],
    tasks: [Task { id: TaskId(3), title: "Pay" }],
    problems: [menu],
    sessions: [
      visitor([home.id], [menu.id]),
      Session { ..visitor([], [menu.id]), participant: "Bo" },
    ],
  }

  markdown = report_markdown(study)
  expect markdown.contains("- Pay: 0 of 0 (–)")
  expect markdown.ends_with(
    "Met by 1 of 1 (100%) who reached Home.\n\n- Ann, 10:00: Note 0\n- Bo (not counted), 10:00: Note 0\n"
  )
}
