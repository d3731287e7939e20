// A whole study as a file, to keep or to move to another browser.
import json
import unicode
import ./session { Session }
import ./study { Study }

pub fn write(study: Study) -> Text { json.encode(study) }

// A file may have been edited by hand, and the figures are only right for a sound study.
pub fn read_back(text: Str) -> Study? {
  study = json.decode_strict<Study>(text) catch _ { return none }
  if is_sound(study) { study } else { none }
}

// Every study that the page can make is sound.
pub fn is_sound(study: Study) -> Bool {
  screens = Set.of(study.screens.map(screen => screen.id))
  has_unique_ids(study)
    and are_distinct(study.sessions.map(session => unicode.name_key(session.participant)))
    and are_distinct(study.problems.map(problem => unicode.name_key(problem.title)))
    and study.tasks.all(task => screens.has_all(Set.of(task.route)))
    and study.problems.all(it => not it.screens.is_empty() and screens.has_all(Set.of(it.screens)))
    and study.sessions.all(session => has_sound_log(study, session))
    and (study.open_session is none or study.live_session() is not none)
}

fn are_distinct<T: Key + Copy>(items: [T]) -> Bool { Set.of(items).size == items.size }

fn has_unique_ids(study: Study) -> Bool {
  ids = study.screens.map(it => Int(it.id))
    + study.tasks.map(it => Int(it.id))
    + study.problems.map(it => Int(it.id))
    + study.sessions.map(it => Int(it.id))
    + study.sessions.flat_map(session => session.entries.map(it => Int(it.id)))
  are_distinct(ids) and ids.all(id => id < study.next_id)
}

fn has_sound_log(study: Study, session: Session) -> Bool {
  times = session.entries.map(entry => entry.at)
  times == times.sorted()
    and session.entries.all(entry => study.knows(entry.event, entry.problem))
    and (study.open_session == session.id or not session.watch.is_running())
}
