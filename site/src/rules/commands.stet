// Each of the console's buttons is a command, which has a name for the finder and may have a key.
import widgets/shortcuts { Command, Keys }
import ./ids { ProblemId, ScreenId, TaskId }
import ./session { Outcome, Sign }
import ./study { Screen, Study }

pub type Action =
  | start(TaskId)
  | start_over
  | hint
  | finish(Outcome)
  | visit(ScreenId)
  | stumble(Sign)
  | meet(ProblemId, ScreenId)
  | write_note
  | name_problem
  | open(Overlay)
  | undo
  | redo

pub type Overlay = finder | help

pub const everywhere: List<Command<Action>> = [
  Command { id: Action.undo, label: "Undo", keys: "mod+z" },
  Command { id: Action.redo, label: "Redo", keys: "mod+shift+z" },
]

const in_every_session: List<Command<Action>> = [
  Command { id: Action.start_over, label: "Start over" },
  Command { id: Action.hint, label: "Hint given", keys: "h" },
  Command { id: Action.finish(:completed), label: "Completed", keys: "c" },
  Command { id: Action.finish(:gave_up), label: "Gave up", keys: "g" },
  Command { id: Action.stumble(:trouble), label: "Had trouble", keys: "t" },
  Command { id: Action.write_note, label: "Type a note or a quote", keys: "n" },
  Command { id: Action.name_problem, label: "Name a new problem", keys: "p" },
  Command { id: Action.open(:finder), label: "Find a screen or a problem", keys: "/" },
  Command { id: Action.open(:help), label: "Show the keys", keys: "?" },
]

const digits: List<Keys> = ["1", "2", "3", "4", "5", "6", "7", "8", "9"]

pub fn console_commands(study: Study) -> List<Command<Action>> {
  var found = List<Command<Action>>()
  for index, task in study.tasks {
    keys: Keys = digits.get(index) else ""
    found.push(Command { id: Action.start(task.id), label: "Start: {task.title}", keys })
  }

  for screen in study.screens {
    found.push(visit_command(screen))
    for problem in study.problems.filter(it => it.screens.has(screen.id)) {
      label = "{problem.title}, on {screen.name}"
      found.push(Command { id: Action.meet(problem.id, screen.id), label })
    }
  }

  signs = Sign.all.filter(sign => sign != :trouble)
  found
    + signs.map(sign => Command { id: Action.stumble(sign), label: sign.label })
    + in_every_session
}

pub fn visit_command(screen: Screen) -> Command<Action> {
  Command { id: Action.visit(screen.id), label: "Reached {screen.name}" }
}
