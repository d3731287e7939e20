// The keyboard's shortcuts, and what each command does.
import widgets/shortcuts { Listener }
import ../rules/commands { Action, Overlay, console_commands, everywhere }
import ./console
import ./cursor
import ./desk

pub var overlay: Overlay? = none
var listener = Listener()

pub live offered = if console.is_on_show {
  console_commands(desk.study) + everywhere
} else {
  everywhere
}

pub fn press(key: KeyEvent) {
  // A key that's held down would fill the log with one hint.
  if @listener.press(key, @offered) is some(wanted) and not key.repeat {
    if wanted is :write_note | :name_problem { cursor.hear_field_key() }
    run(wanted)
  }
}

pub fn close_overlay() { @overlay = none }

pub fn run(wanted: Action) {
  match wanted {
    :start(task) => console.start(task)
    :start_over => console.start_over()
    :hint => console.hint()
    :finish(outcome) => console.finish(outcome)
    :visit(screen) => console.visit(screen)
    :stumble(sign) => console.stumble(sign)
    :meet(problem, screen) => console.meet(problem, screen)
    :write_note => cursor.go_to(:note)
    :name_problem => cursor.go_to(:new_problem)
    :open(shown) => @overlay = shown
    :undo => desk.undo()
    :redo => desk.redo()
  }
}
