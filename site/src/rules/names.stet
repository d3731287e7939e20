// Names that people type are tidied of stray spaces, and then compared without regard to case.
import unicode
import ./refusal { Refusal }

pub fn is_same_name(a: Str, b: Str) -> Bool { unicode.name_key(a) == unicode.name_key(b) }

pub fn tidy_name(typed: Str) -> Text {
  name = unicode.words(typed).join(" ")
  if name.is_empty() { fail Refusal.blank_name }
  name
}

pub fn short_labels(names: [Text]) -> List<Text> { names.map(name => "{short_name(name)}") }

// A code such as P12 is shown whole.
fn short_name(name: Str) -> Str {
  if unicode.grapheme_count(name) <= 3 { name } else { unicode.first_graphemes(name, 2) }
}

expect is_same_name(tidy_name(" ÉMILE  B"), "émile b")
expect not is_same_name("P1", "P10")
expect tidy_name("\u{a0} ") fails :blank_name
