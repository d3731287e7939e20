// Who is in a study. Each participant has one session, which recording.stet begins.
import ./ids { SessionId }
import ./keeping { has_same_logs }
import ./names { is_same_name, tidy_name }
import ./refusal { Refusal }
import ./soundness { ids_tell_apart, is_sound }
import ./study { Study }

pub fn has_participant(study: Study, name: Str) -> Bool {
  study.sessions.any(session => is_same_name(session.participant, name))
}

pub fn suggested_name(study: Study) -> Text {
  var number = study.sessions.size + 1
  while has_participant(study, "P{number}") { number += 1 }
  "P{number}"
}

pub fn rename_participant(edit study: Study, id: SessionId, typed: Str) {
  claim if succeeds and is_sound(old study) { is_sound(study) }
  claim study == Study { ..old study, sessions: study.sessions }
  claim has_same_logs(old study.sessions, study.sessions)
  claim every i, other in old study.sessions { other.id == id or study.sessions[i] == other }

  proof if is_sound(study) { ids_tell_apart(study) }
  name = tidy_name(typed)
  if study.sessions.any(other => other.id != id and is_same_name(other.participant, name)) {
    fail Refusal.participant_taken
  }

  edit session = study.session(id) else fail Refusal.gone
  session.participant = name
}

pub fn remove_session(edit study: Study, id: SessionId) {
  claim if is_sound(old study) { is_sound(study) }
  claim study.problems == old study.problems
  claim study.sessions == (old study).sessions.filter(session => session.id != id)

  study.sessions.retain(session => session.id != id)
  if study.open_session == id { study.open_session = none }
}
