// What the note taker is typing. People type more slowly than things happen, so a note or a new
// problem belongs to the time and the screen of its first letter.
import unicode
import ../rules/drafts { likely_topic, quoted_words }
import ../rules/ids { ProblemId, ScreenId }
import ../rules/recording { Note }
import ../rules/refusal { Refusal }
import ./address
import ./console
import ./desk
import ./sheets { Jotting, Sheet, Topic }

pub live note: Jotting = sheets.current.note
pub live new_problem: Jotting = sheets.current.new_problem

pub live is_quotation = quoted_words(@note.text) is not none
live words: Text = unicode.trim(quoted_words(@note.text) else @note.text)
pub live has_note = not @words.is_empty()

// A note under a problem counts as meeting it, so only those that were met are offered.
pub live topics =
  desk.study.problems.filter(it => console.current?.has_evidence_of(it.id) else false)

pub live topic: ProblemId? = match sheets.current.topic {
  :chosen(wanted) => @topics.first_where(problem => wanted == problem.id)?.id
  :unfiled => none
  :guessed => guess_topic()
}

// The first letter's screen is given up if the tap that reached it has been undone.
pub live problem_screen: ScreenId? = match (@new_problem.screen, console.current) {
  (some(screen), some(session)) if session.has_reached(screen) => screen
  else => console.place.screen
}

fn guess_topic() -> ProblemId? {
  likely_topic(try console.current, if @note.is_begun() { @note.at } else { console.elapsed })
}

fn retyped(jotting: Jotting, text: Str) -> Jotting {
  if unicode.trim(text).is_empty() { return Jotting { text } }
  if jotting.is_begun() { return Jotting { ..jotting, text } }
  Jotting { text, at: console.current?.elapsed(Clock.now()) else 0, screen: console.place.screen }
}

pub fn type_note(text: Str) {
  console.hear_typing()
  sheets.keep(Sheet { ..sheets.current, note: retyped(@note, text) })
}

pub fn type_problem(text: Str) {
  console.hear_typing()
  sheets.keep(Sheet { ..sheets.current, new_problem: retyped(@new_problem, text) })
}

pub fn choose_topic(problem: ProblemId?) {
  sheets.keep(Sheet { ..sheets.current, topic: problem.map(id => Topic.chosen(id)) else :unfiled })
}

pub fn save_note(is_quote: Bool) -> ignorable Bool {
  if not @has_note { return false }
  written = Note { text: @words, is_quote, at: @note.at, problem: @topic }
  is_saved = console.change("write a note", it => recording.write(edit it, written))
  if is_saved { sheets.keep(Sheet { new_problem: @new_problem }) }
  is_saved
}

pub fn save_problem() -> Bool {
  if not @new_problem.is_begun() { return false }

  is_saved = console.change("name a problem", it => {
    screen = @problem_screen else fail Refusal.no_screen
    recording.name_problem(edit it, @new_problem.text, screen, @new_problem.at)
  })

  if is_saved { type_problem("") }
  is_saved
}

// Whatever is half typed goes in the log first.
pub fn end_session() {
  if @new_problem.is_begun() and not save_problem() { return }
  save_note(@is_quotation)
  console.end()
  address.show(:sessions)
}
