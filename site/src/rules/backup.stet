// A whole study as a file, to keep or to move to another browser.
import json
import unicode
import ./session { Entry, Session, is_in_order }
import ./soundness { is_sound, uses_of }
import ./study { Study }

pub fn write(study: Study) -> Text { json.encode(study) }

// A file may have been edited by hand, and the figures are only right for a sound study.
pub fn read_back(text: Str) -> Study? {
  claim if result is some(study) { is_sound(study) }

  study = json.decode_strict<Study>(text) catch _ { return none }
  if passes_checks(study) and has_plausible_numbers(study) { study } else { none }
}

// As seconds, this is thirty million years. Only damage gives more, which could overflow a sum.
const largest_number = 1_000_000_000_000_000

fn has_plausible_numbers(study: Study) -> Bool {
  study.next_id <= largest_number and study.sessions.all(session => {
    session.length() <= largest_number
      and session.entries.all(it => (it.first_logged()?.at else 0) <= largest_number)
  })
}

// A sound study's own backup is never refused, and loses nothing.
pub proof fn reads_back(study: Study) {
  require is_sound(study) and study.next_id <= 1_000_000_000_000_000
  require every session in study.sessions { session.length() <= 1_000_000_000_000_000 }
  require every session in study.sessions {
    every entry in session.entries { (entry.first_logged()?.at else 0) <= 1_000_000_000_000_000 }
  }

  claim read_back(write(study)) == study
}

pub fn passes_checks(study: Study) -> Bool {
  claim result == is_sound(study)

  has_unique_names(study)
    and has_unique_ids(study)
    and has_sound_plan(study)
    and has_sound_logs(study)
    and has_sound_clocks(study)
}

fn are_distinct<T: Key + Copy>(items: [T]) -> Bool {
  claim result == items.all_distinct(item => item)

  Set.of(items).size == items.size
}

fn has_unique_names(study: Study) -> Bool {
  claim result == soundness.has_unique_names(study)

  are_distinct(study.sessions.map(session => unicode.name_key(session.participant)))
    and are_distinct(study.problems.map(problem => unicode.name_key(problem.title)))
}

fn has_unique_ids(study: Study) -> Bool {
  claim result == soundness.has_unique_ids(study)

  ids = all_ids(study)
  proof distinct_by_counts(ids)
  are_distinct(ids) and ids.all(id => id < study.next_id)
}

fn all_ids(study: Study) -> List<Int> {
  claim every id: Int { result.count(it => it == id) == uses_of(study, id) }

  study.screens.map(it => Int(it.id))
    + study.tasks.map(it => Int(it.id))
    + study.problems.map(it => Int(it.id))
    + study.sessions.map(it => Int(it.id))
    + entry_ids(study.sessions)
}

fn entry_ids(sessions: [Session]) -> List<Int> {
  claim every id: Int {
    result.count(it => it == id)
      == sessions.sum(session => session.entries.count(it => Int(it.id) == id))
  }

  var ids = List<Int>()
  for session in sessions { ids += session.entries.map(it => Int(it.id)) }

  ids
}

proof fn distinct_by_counts(ids: [Int]) {
  claim ids.all_distinct(id => id) == every id in ids { ids.count(it => it == id) <= 1 }
}

fn has_sound_plan(study: Study) -> Bool {
  claim result == soundness.has_sound_plan(study)

  study.tasks.all(task => task.route.all(id => study.has_screen(id)))
    and study.problems.all(
      it => not it.screens.is_empty() and it.screens.all(id => study.has_screen(id))
    )
}

fn has_sound_logs(study: Study) -> Bool {
  claim result == soundness.has_sound_logs(study)

  study.sessions.all(session => {
    runs_forward(session.entries)
      and session.entries.all(it => study.knows(it.event, it.problem) and has_sound_mark(study, it))
  })
}

fn has_sound_mark(study: Study, entry: Entry) -> Bool {
  claim result == soundness.has_sound_mark(study, entry)

  some(:corrected(first)) = entry.mark else return true
  first != entry.logged() and study.knows(first.event, none)
}

fn runs_forward(entries: [Entry]) -> Bool {
  claim result == is_in_order(entries)

  every i in 1..entries.size { entries[i - 1].at <= entries[i].at }
}

fn has_sound_clocks(study: Study) -> Bool {
  claim result == soundness.has_sound_clocks(study)

  (study.open_session is none or study.live_session() is not none)
    and study.sessions.all(it => study.open_session == it.id or not it.watch.is_running())
}
