// What the console guesses about a note while it's being typed.
import unicode
import ./ids { ProblemId }
import ./session { Entry, Session }

fn is_quote_mark(c: Char) -> Bool { c is '"' | '“' | '”' }

// Returns the words, if the whole text is one quotation. Its closing mark may be left off.
pub fn quoted_words(typed: Str) -> Str? {
  (marks, rest) = unicode.split_prefix_where(unicode.trim(typed), is_quote_mark)
  words = unicode.trim_where(rest, is_quote_mark)
  has_inner_marks = unicode.split_where(words, is_quote_mark).size > 1
  if marks.is_empty() or has_inner_marks { none } else { words }
}

fn sets_topic(entry: Entry) -> Bool {
  entry.event.is_start() or entry.event is :finish(_, _) | :visit(_) | :stumble(_)
}

// The problem that a note begun at this time is likely to be about. That's the one that had just
// been tapped, or else the one that was tapped next.
pub fn likely_topic(session: Session, begun: Int) -> ProblemId? {
  before = session.entries.last_where(entry => entry.at <= begun and sets_topic(entry))
  after = session.entries.first_where(entry => entry.at > begun and sets_topic(entry))
  if before?.problem is some(problem) { problem } else { after?.problem }
}
