// A study has few participants, so a rate keeps both of its numbers, and the page shows them.
pub data Rate { count: Int, out_of: Int } where 0 <= count <= out_of

pub fn Rate.text(self) -> Text { "{@count} of {@out_of}" }

pub fn Rate.fraction(self) -> F64? {
  if @out_of > 0 { F64(@count) / F64(@out_of) } else { none }
}

// The nearest whole percentage, or a dash if there was nobody to count.
pub fn Rate.percent(self) -> Text {
  if @out_of == 0 { return "–" }
  "{(@count * 200 + @out_of) / (@out_of * 2)}%"
}

expect Rate { count: 0, out_of: 0 }.percent() == "–"
expect Rate { count: 1, out_of: 3 }.percent() == "33%"
expect Rate { count: 2, out_of: 3 }.percent() == "67%"
expect Rate { count: 1, out_of: 8 }.percent() == "13%"
