// What a change to a study leaves alone in its logs. These definitions are for claims, and never
// run.
import ./ids { EntryId, SessionId }
import ./session { Entry, Session }
import ./study { Study }

pub spec fn log_of(study: Study, owner: SessionId) -> [Entry] {
  study.session(owner)?.entries else []
}

pub spec fn live_log(study: Study) -> [Entry] { study.live_session()?.entries else [] }

// Of all the sessions, only this one's log may differ.
pub spec fn changes_only_log_of(before: Study, after: Study, owner: SessionId) -> Bool {
  after.sessions.size == before.sessions.size and every i, session in before.sessions {
    later = after.sessions[i]
    later
      == if session.id == owner { Session { ..session, entries: later.entries } } else { session }
  }
}

// Of all the sessions, only the open one's log and clock may differ.
pub spec fn changes_only_live_log_and_clock(before: Study, after: Study) -> Bool {
  after.open_session == before.open_session
    and after.sessions.size == before.sessions.size
    and every i, session in before.sessions {
      later = after.sessions[i]
      later
        == if before.open_session == session.id {
          Session { ..session, watch: later.watch, entries: later.entries }
        } else {
          session
        }
    }
}

// The same sessions have the same entries, though their names and clocks may differ.
pub spec fn has_same_logs(before: [Session], after: [Session]) -> Bool {
  after.size == before.size and every i, session in before {
    after[i].id == session.id and after[i].entries == session.entries
  }
}

// The owner's log has this entry with its time, event, words and mark, however it's filed.
pub spec fn still_has(sessions: [Session], owner: SessionId, entry: Entry) -> Bool {
  any session in sessions {
    session.id == owner
      and any it in session.entries { it == Entry { ..entry, problem: it.problem } }
  }
}

pub spec fn keeps_entries(before: [Session], after: [Session]) -> Bool {
  every session in before {
    every entry in session.entries { still_has(after, session.id, entry) }
  }
}

pub spec fn keeps_all_but(
  before: [Session],
  after: [Session],
  owner: SessionId,
  id: EntryId,
) -> Bool {
  every session in before {
    every entry in session.entries {
      still_has(after, session.id, entry) or (session.id == owner and entry.id == id)
    }
  }
}

// The owner's log has this entry and what was first logged for it, whatever it says now.
pub spec fn still_has_origin(sessions: [Session], owner: SessionId, entry: Entry) -> Bool {
  any session in sessions {
    session.id == owner and any it in session.entries {
      it.id == entry.id and it.first_logged() == entry.first_logged()
    }
  }
}

pub spec fn keeps_origins(before: [Session], after: [Session]) -> Bool {
  every session in before {
    every entry in session.entries { still_has_origin(after, session.id, entry) }
  }
}
