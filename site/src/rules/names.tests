// These make names that begin alike, and short ones that look like a longer one's label.
const pieces: List<Text> = ["", "", "P", "Pa", "pa", "a", "2", "3", " ", "e\u{301}", "Participant "]

test "everyone has a short label of their own, and a short name is its own label" (
  picks: [[u8; 3]; 25],
) {
  var names = List<Text>()
  for parts in picks {
    typed = parts.map(pick => pieces[Int(pick) % pieces.size]).join("")
    name = tidy_name(typed) catch _ { continue }
    if not names.any(other => is_same_name(other, name)) { names.push(name) }
  }

  labels = short_labels(names)
  expect labels.size == names.size
  for i, label in labels {
    expect not labels[..i].any(other => is_same_name(other.trim(), label.trim()))
    expect unicode.grapheme_count(label) <= 4
    expect label.starts_with(unicode.first_graphemes(names[i], 1))
    if unicode.grapheme_count(names[i]) <= 3 { expect label == names[i] }
  }
}

expect short_labels(["Amara", "amelia", "Amir", "Am3", "J Smith", "J"])
  == ["Am", "am2", "Am4", "Am3", "JS", "J"]
