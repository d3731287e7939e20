// The keyboard's shortcuts, and what each command does.
import browser
import widgets/shortcuts { Listener }
import ../rules/commands { Action, Overlay, console_commands, everywhere }
import ./address
import ./console
import ./desk

pub var overlay: Overlay? = none
var listener = Listener()

// Whether the cursor is in the field for a note or a problem because its key was pressed.
var came_by_key = false

live is_recording = address.section == :console and console.current is not none

pub live offered = if @is_recording {
  console_commands(desk.study) + everywhere
} else {
  everywhere
}

pub fn press(key: KeyEvent) {
  // A key that's held down would fill the log with one hint.
  if @listener.press(key, @offered) is some(wanted) and not key.repeat {
    if wanted is :write_note | :name_problem { @came_by_key = true }
    run(wanted)
  }
}

// For when Enter has saved what was in a field.
pub fn hand_back() {
  if @came_by_key { Window.focus("console") }
}

// Going to another window blurs a field too, though the cursor is still in it.
pub fn hear_blur(field: Str) {
  if document.active_element?.id != field { @came_by_key = false }
}

// A field that's removed hears no blur.
task forget_field {
  restart on @is_recording, address.open_key, console.current?.id

  @came_by_key = false
}

pub fn close_overlay() { @overlay = none }

pub fn run(wanted: Action) {
  match wanted {
    :start(task) => console.start(task)
    :start_over => console.start_over()
    :hint => console.hint()
    :finish(outcome) => console.finish(outcome)
    :visit(screen) => console.visit(screen)
    :stumble(sign) => console.stumble(sign)
    :meet(problem, screen) => console.meet(problem, screen)
    :write_note => Window.focus("note")
    :name_problem => Window.focus("new-problem")
    :open(shown) => @overlay = shown
    :undo => desk.undo()
    :redo => desk.redo()
  }
}
