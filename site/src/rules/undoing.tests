import ./fixtures { noon, pay, shop_in_session }
import ./recording { end_session, open_session, pause, resume, tap }

test "undoing and redoing the end of a session doesn't count the time between" {
  running = shop_in_session()
  var ended = running
  end_session(edit ended, noon + 60s)
  undone = with_clocks_of(running, ended, noon + 1h)
  expect undone.sessions[0].elapsed(noon + 1h + 5s) == 65
  redone = with_clocks_of(ended, undone, noon + 1h + 10s)
  expect redone.sessions[0].elapsed(noon + 2h) == 70
}

test "undoing a tap leaves a paused clock paused" {
  before = shop_in_session()
  var present = copy before
  tap(edit present, :start(pay), noon + 5s)
  pause(edit present, noon + 20s)
  expect with_clocks_of(before, present, noon + 10m).sessions[0].elapsed(noon + 1h) == 20
}

test "undoing a reopening on the next day doesn't add the night to the session" {
  var ended = shop_in_session()
  end_session(edit ended, noon + 60s)
  var reopened = copy ended
  open_session(edit reopened, ended.sessions[0].id, noon + 1h)
  expect with_clocks_of(ended, reopened, noon + 21h).sessions[0].length() == 60
}

test "undoing the end of a paused session leaves it paused" {
  var paused = shop_in_session()
  pause(edit paused, noon + 60s)
  var ended = copy paused
  end_session(edit ended, noon + 2m)
  expect with_clocks_of(paused, ended, noon + 3m).sessions[0].elapsed(noon + 20m) == 60
}

test "Undo and Redo end and reopen a session with the clock that the buttons would give it" (
  minutes: [u8; 3],
  is_paused: Bool,
) {
  (before, between, after) = (1m * Int(minutes[0]), 1m * Int(minutes[1]), 1m * Int(minutes[2]))
  var first = shop_in_session()
  if is_paused { pause(edit first, noon + before) }
  var ended = copy first
  end_session(edit ended, noon + before)

  now = noon + before + between
  var by_hand = copy ended
  open_session(edit by_hand, ended.sessions[0].id, now)
  if is_paused { pause(edit by_hand, now) }
  undone = with_clocks_of(first, ended, now)
  expect undone.sessions[0].watch == by_hand.sessions[0].watch

  end_session(edit by_hand, now + after)
  expect with_clocks_of(ended, undone, now + after) == by_hand
}

test "the clock runs on from an entry that Redo puts back in a dropped silence" {
  var undone = shop_in_session()
  var tapped = copy undone
  tap(edit tapped, :hint(pay), noon + 50m)
  resume(edit undone, noon + 61m)
  expect with_clocks_of(tapped, undone, noon + 61m).sessions[0].elapsed(noon + 62m) == 51 * 60
}
