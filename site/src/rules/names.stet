// Names that people type are tidied of stray spaces, and then compared without regard to case.
import unicode
import ./refusal { Refusal }

// Whether two tidy names are one person, problem, task or screen. This decides what counts as a
// duplicate. The finder, which stores nothing, is more forgiving (finder.stet).
pub fn is_same_name(a: Str, b: Str) -> Bool { unicode.name_key(a) == unicode.name_key(b) }

pub fn single_spaced(typed: Str) -> Text { unicode.words(typed).join(" ") }

pub fn tidy_name(typed: Str) -> Text {
  name = single_spaced(typed)
  if name.is_empty() { fail Refusal.blank_name }
  name
}

fn is_short(name: Str) -> Bool { unicode.grapheme_count(name) <= 3 }

// A label for each participant that no other has. A code such as P12 is shown whole. A longer name
// gives its first two characters, and if those are taken, the lowest number from 2 that frees them.
pub fn short_labels(names: [Text]) -> List<Text> {
  var taken = Set.of(names.filter(it => is_short(it)).map(it => unicode.name_key(it)))
  var last_numbers = Map<Text, Int>()
  names.map(name => {
    if is_short(name) { return name }
    stem: Text = unicode.first_graphemes(unicode.words(name).join(""), 2)
    edit number = last_numbers.get_or_insert(stem, 1)
    var label = stem
    while taken.has(unicode.name_key(label)) {
      number += 1
      label = "{stem}{number}"
    }

    taken.add(unicode.name_key(label))
    label
  })
}

expect is_same_name(tidy_name(" ÉMILE  B"), "émile b")
expect not is_same_name("P1", "P10")
expect tidy_name("\u{a0} ") fails :blank_name
