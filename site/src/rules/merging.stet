// Merging two problems that turn out to be the same.
import ./ids { ProblemId }
import ./ranking { is_affected, rate_of, reached_its_screen }
import ./refusal { Refusal }
import ./session { Entry, Session }
import ./soundness { ids_tell_apart, is_sound, lists_problem, uses_of }
import ./study { Problem, Study }

// `after` is `before` with the same entries in the same order, each with its time and its words.
// All that differs is that those which were filed under `from` are now under `to`.
pub spec fn is_refiled(before: Session, after: Session, from: ProblemId, to: ProblemId?) -> Bool {
  after == Session { ..before, entries: after.entries }
    and after.entries.size == before.entries.size
    and every i, entry in before.entries {
      after.entries[i] == if entry.problem == from { Entry { ..entry, problem: to } } else { entry }
    }
}

pub fn refile(edit sessions: List<Session>, from: ProblemId, to: ProblemId?) {
  claim sessions.size == old sessions.size
  claim every i, before in old sessions { is_refiled(before, sessions[i], from, to) }

  for edit session in sessions {
    session.entries = session.entries.map(entry => {
      if entry.problem == from { Entry { ..entry, problem: to } } else { entry }
    })
  }
}

// The merged problem has the id and the title of the one that's kept, and the screens of both.
pub spec fn is_union(merged: Problem, kept: Problem, absorbed: Problem) -> Bool {
  merged.id == kept.id
    and merged.title == kept.title
    and kept.screens.all(it => merged.screens.has(it))
    and absorbed.screens.all(it => merged.screens.has(it))
    and merged.screens.all(it => kept.screens.has(it) or absorbed.screens.has(it))
}

fn union(kept: Problem, absorbed: Problem) -> Problem {
  claim is_union(result, kept, absorbed)

  Problem {
    ..kept,
    screens: kept.screens + absorbed.screens.filter(it => not kept.screens.has(it)),
  }
}

// A participant has evidence of either problem, and reached a screen of either.
pub spec fn met_either(session: Session, a: Problem, b: Problem) -> Bool {
  (reached_its_screen(session, a) or reached_its_screen(session, b))
    and any entry in session.entries { entry.problem == a.id or entry.problem == b.id }
}

// Makes two of a study's problems into one, and returns it.
pub fn merge(edit study: Study, kept: Problem, absorbed: Problem) -> ignorable Problem {
  spec before = old study
  spec are_known = before.problems.has(kept) and before.problems.has(absorbed)
  claim if succeeds and is_sound(old study) { is_sound(study) }
  claim succeeds == (before.open_session is none and kept.id != absorbed.id and are_known)
  claim if fails { study == before }

  // The title and the plan are left alone.
  claim study == Study { ..before, problems: study.problems, sessions: study.sessions }

  // Every note is kept.
  claim study.sessions.size == before.sessions.size
  claim if succeeds {
    every i, session in before.sessions {
      is_refiled(session, study.sessions[i], absorbed.id, kept.id)
    }
  }

  // One problem takes the place of the two, and the rest stay.
  claim if succeeds {
    is_union(result, kept, absorbed) and study.problems.has(result)
  }

  claim if succeeds {
    every problem in study.problems { problem.id != absorbed.id }
  }

  claim every other in before.problems {
    other.id == kept.id or other.id == absorbed.id or study.problems.has(other)
  }

  // No problem is added, moved or listed twice.
  spec rest = before.problems.filter(problem => problem.id != absorbed.id)
  claim if succeeds {
    study.problems == rest.map(problem => if problem.id == kept.id { result } else { problem })
  }

  // No other problem gains or loses a participant.
  claim every other in before.problems {
    other.id == kept.id
      or other.id == absorbed.id
      or rate_of(study.sessions, other) == rate_of(before.sessions, other)
  }

  // Someone who met both is counted once, and nobody who was counted for either is lost.
  claim if succeeds {
    rate_of(study.sessions, result).count
      == before.sessions.count(it => met_either(it, kept, absorbed))
  }

  claim if succeeds {
    every i, session in before.sessions {
      if is_affected(session, kept) or is_affected(session, absorbed) {
        is_affected(study.sessions[i], result)
      }
    }
  }

  if study.open_session is not none { fail Refusal.session_open }
  if kept.id == absorbed.id { fail Refusal.same_problem }
  if not (study.problems.has(kept) and study.problems.has(absorbed)) { fail Refusal.gone }

  proof if is_sound(study) { ids_tell_apart(study) }
  merged = union(kept, absorbed)
  study.problems.retain(problem => problem.id != absorbed.id)
  for edit problem in study.problems {
    if problem.id == kept.id { problem = merged }
  }

  refile(edit study.sessions, absorbed.id, kept.id)
  prove every i, session in before.sessions {
    is_affected(study.sessions[i], merged) == met_either(session, kept, absorbed)
  }

  // Refiling touches no visit, and no entry that's under another problem.
  prove every other in before.problems {
    if other.id != kept.id and other.id != absorbed.id {
      rate_of(study.sessions, other) == rate_of(before.sessions, other)
    }
  } by {
    prove every i, session in before.sessions {
      reached_its_screen(study.sessions[i], other) == reached_its_screen(session, other)
        and is_affected(study.sessions[i], other) == is_affected(session, other)
    }
  }

  // The study stays sound, since no id gains a use and only the absorbed problem goes.
  prove every id: Int { uses_of(study, id) <= uses_of(before, id) } by {
    prove every i, session in before.sessions {
      study.sessions[i].entries.count(it => Int(it.id) == id)
        == session.entries.count(it => Int(it.id) == id)
    }
  }

  prove every it in before.problems { it.id == absorbed.id or lists_problem(study.problems, it.id) }
  merged
}
