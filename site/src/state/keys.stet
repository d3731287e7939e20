// Keyboard shortcuts. Each of the console's buttons is a command, which can also be found by name.
import browser
import text_search
import widgets/shortcuts { Command, Keys, Listener }
import ../rules/ids { ProblemId, ScreenId, TaskId }
import ../rules/names { find_name, is_whole_name }
import ../rules/session { Outcome, Sign }
import ../rules/study { Screen, Study }
import ./address
import ./console
import ./desk

pub type Action =
  | start(TaskId)
  | start_over
  | hint
  | finish(Outcome)
  | visit(ScreenId)
  | stumble(Sign)
  | meet(ProblemId, ScreenId)
  | write_note
  | name_problem
  | open(Overlay)
  | undo
  | redo

pub type Overlay = palette | help

pub var overlay: Overlay? = none
var listener = Listener()

// Whether the cursor is in the field for a note or a problem because its key was pressed.
var came_by_key = false

live is_recording = address.section == :console and console.current is not none

pub live commands = if @is_recording {
  console_commands(desk.study) + everywhere
} else {
  everywhere
}

const everywhere: List<Command<Action>> = [
  Command { id: Action.undo, label: "Undo", keys: "mod+z" },
  Command { id: Action.redo, label: "Redo", keys: "mod+shift+z" },
]

const in_every_session: List<Command<Action>> = [
  Command { id: Action.start_over, label: "Start over" },
  Command { id: Action.hint, label: "Hint given", keys: "h" },
  Command { id: Action.finish(:completed), label: "Completed", keys: "c" },
  Command { id: Action.finish(:gave_up), label: "Gave up", keys: "g" },
  Command { id: Action.stumble(:trouble), label: "Had trouble", keys: "t" },
  Command { id: Action.write_note, label: "Type a note or a quote", keys: "n" },
  Command { id: Action.name_problem, label: "Name a new problem", keys: "p" },
  Command { id: Action.open(:palette), label: "Find a screen or a problem", keys: "/" },
  Command { id: Action.open(:help), label: "Show the keys", keys: "?" },
]

const digits: List<Keys> = ["1", "2", "3", "4", "5", "6", "7", "8", "9"]

fn console_commands(study: Study) -> List<Command<Action>> {
  var found = List<Command<Action>>()
  for index, task in study.tasks {
    keys: Keys = digits.get(index) else ""
    found.push(Command { id: Action.start(task.id), label: "Start: {task.title}", keys })
  }

  for screen in study.screens {
    found.push(visit_command(screen))
    for problem in study.problems.filter(it => it.screens.has(screen.id)) {
      label = "{problem.title}, on {screen.name}"
      found.push(Command { id: Action.meet(problem.id, screen.id), label })
    }
  }

  signs = Sign.all.filter(sign => sign != :trouble)
  found
    + signs.map(sign => Command { id: Action.stumble(sign), label: sign.label })
    + in_every_session
}

fn visit_command(screen: Screen) -> Command<Action> {
  Command { id: Action.visit(screen.id), label: "Reached {screen.name}" }
}

// What the finder lists. Enter runs the first.
pub fn search(offered: [Command<Action>], screens: [Screen], typed: Str) -> List<Command<Action>> {
  claim if screens.any(it => is_whole_name(it.name, typed)) {
    screens.any(it => is_whole_name(it.name, typed) and result.first()?.id == Action.visit(it.id))
  }

  claim every command in offered {
    if text_search.contains(command.label, typed) { result.any(it => it.id == command.id) }
  }

  found = offered.filter(it => text_search.contains(it.label, typed))
  index = find_name(screens.map(it => it.name), typed) else return found
  named = visit_command(screens[index])
  [named] + found.filter(it => it.id != named.id)
}

pub fn press(key: KeyEvent) {
  // A key that's held down would fill the log with one hint.
  if @listener.press(key, @commands) is some(wanted) and not key.repeat {
    if wanted is :write_note | :name_problem { @came_by_key = true }
    run(wanted)
  }
}

// For when Enter has saved what was in a field.
pub fn hand_back() {
  if @came_by_key { Window.focus("console") }
}

// Going to another window blurs a field too, though the cursor is still in it.
pub fn hear_blur(field: Str) {
  if document.active_element?.id != field { @came_by_key = false }
}

// A field that's removed hears no blur.
task forget_field {
  restart on @is_recording, address.open_key, console.current?.id

  @came_by_key = false
}

pub fn close_overlay() { @overlay = none }

pub fn run(wanted: Action) {
  match wanted {
    :start(task) => console.start(task)
    :start_over => console.start_over()
    :hint => console.hint()
    :finish(outcome) => console.finish(outcome)
    :visit(screen) => console.visit(screen)
    :stumble(sign) => console.stumble(sign)
    :meet(problem, screen) => console.meet(problem, screen)
    :write_note => Window.focus("note")
    :name_problem => Window.focus("new-problem")
    :open(shown) => @overlay = shown
    :undo => desk.undo()
    :redo => desk.redo()
  }
}
