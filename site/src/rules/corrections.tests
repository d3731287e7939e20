import ./fixtures { session_of }
import ./recording
import ./stopwatch { Stopwatch, clock_text }

const noon = Moment.epoch() + 12h

test "a time is from 0:00 to the length of a session that has ended" {
  session = Session { ..session_of([:note]), watch: Stopwatch { banked: 385 } }
  expect time_within(session, "0:00", noon, 0) == 0
  expect time_within(session, " 6:25 ", noon, 9999) == 385
  expect time_within(session, "6:26", noon, 9999) fails :too_late
  expect time_within(session, "385", noon, 0) fails :not_a_time
}

test "in the open session a time can be as late as a tap's, and no later" {
  silence = each(0s, 45s, 3610s, 3611s, 3700s, 20h)
  typed_at: Seconds = each(0, 40)
  session = Session { ..session_of([:note, :note]), watch: Stopwatch { running_since: noon } }
  var study = Study { title: "Shop", sessions: [session], open_session: session.id }
  now = noon + silence
  recording.break_silence(edit study, now, typed_at)
  recording.tap(edit study, :stumble(:confused), now)

  tapped = study.sessions[0].entries[2].at
  expect time_within(session, clock_text(tapped), now, typed_at) == tapped
  expect time_within(session, clock_text(tapped + 1), now, typed_at) fails :too_late
}
