// Where the cursor is on the console. In a field, letters are typed, and elsewhere they're keys.
import browser
import ./address
import ./console

// Each is an element of the console's markup, which has this id.
pub table Spot | id: HtmlName {
  console      | "console"
  note         | "note"
  new_problem  | "new-problem"
}

// Whether the cursor is in the field for a note or a problem because its key was pressed.
var came_by_key = false

pub fn go_to(spot: Spot) { Window.focus(spot.id) }

// For a press of n or p. The finder has the same two commands, but doesn't call this.
pub fn hear_field_key() { @came_by_key = true }

// For when Enter has saved what was in a field.
pub fn hand_keys_back() {
  if @came_by_key { go_to(:console) }
}

// Going to another window blurs a field too, though the cursor is still in it.
pub fn hear_blur(field: Spot) {
  if document.active_element?.id != field.id { @came_by_key = false }
}

// A field that's removed hears no blur.
task forget_field {
  restart on console.is_on_show, address.open_key, console.current?.id

  @came_by_key = false
}
