// What the finder, which `/` opens, lists for the text that's typed in it.
import text_search
import unicode
import widgets/shortcuts { Command }
import ./commands { Action, visit_command }
import ./names { is_same_name, single_spaced }
import ./study { Screen }

// Enter runs the first.
pub fn search(offered: [Command<Action>], screens: [Screen], typed: Str) -> List<Command<Action>> {
  claim if screens.any(it => is_whole_name(it.name, typed)) {
    screens.any(it => is_whole_name(it.name, typed) and result.first()?.id == Action.visit(it.id))
  }

  claim every command in offered {
    if text_search.contains(command.label, typed) { result.any(it => it.id == command.id) }
  }

  found = offered.filter(it => text_search.contains(it.label, typed))
  index = name_meant(screens.map(it => it.name), typed) else return found
  named = visit_command(screens[index])
  [named] + found.filter(it => it.id != named.id)
}

// Whether all of a name was typed, whatever its case or stray spaces. The name may have those too,
// if it came from a backup that was edited by hand.
fn is_whole_name(name: Str, typed: Str) -> Bool {
  is_same_name(single_spaced(name), single_spaced(typed))
}

// The name that was typed whole, or else one that has the same capitals. So IŞIK finds the Turkish
// Işık, which `is_same_name` takes for another name, unless there's an IŞIK too.
fn name_meant(names: [Text], typed: Str) -> Size? {
  claim if result is some(index) { index < names.size }
  claim if names.any(name => is_whole_name(name, typed)) {
    result is some(index) and is_whole_name(names[index], typed)
  }

  names.find_where(name => is_whole_name(name, typed))
    else names.find_where(name => text_search.equals_no_case(capitals(name), capitals(typed)))
}

fn capitals(name: Str) -> Text { unicode.upper(single_spaced(name)) }

expect name_meant(["Işık", "IŞIK"], "işik") == 1
expect name_meant(["Bilet ayarı"], "BİLET AYARI") == 0
expect name_meant(["Résumé", "Payment"], each("resume", "pay", " ")) is none
