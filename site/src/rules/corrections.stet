// Putting right what was logged in a hurry.
import unicode
import ./ids { EntryId, ProblemId, ScreenId, SessionId }
import ./names { is_same_name, tidy_name }
import ./position { steps }
import ./recording { problem_named }
import ./refusal { Refusal }
import ./study { Study }

// Rewrites an entry's words, and files it under the problem with this title, or none if that's
// blank.
pub fn revise_entry(edit study: Study, owner: SessionId, id: EntryId, typed: Str, title: Str) {
  logged = steps(study.session(owner) else fail Refusal.gone)
  index = logged.find_where(step => step.entry.id == id) else fail Refusal.gone
  step = logged[index]
  text = unicode.trim(typed)
  if text.is_empty() and step.entry.event is :note | :quote { fail Refusal.blank_note }

  problem = problem_to_file_under(edit study, title, step.position.screen)
  edit session = study.session(owner) else fail Refusal.gone
  session.entries[index].text = text
  session.entries[index].problem = problem
}

// A known problem keeps its screens, since people often talk about one after they've moved on.
fn problem_to_file_under(edit study: Study, typed: Str, screen: ScreenId?) -> ProblemId? {
  if unicode.trim(typed).is_empty() { return none }
  title = tidy_name(typed)
  if study.problems.first_where(it => is_same_name(it.title, title)) is some(known) {
    return known.id
  }

  problem_named(edit study, title, screen else fail Refusal.before_any_screen)
}

pub fn remove_entry(edit study: Study, owner: SessionId, id: EntryId) {
  edit session = study.session(owner) else fail Refusal.gone
  session.entries.retain(entry => entry.id != id)
}
