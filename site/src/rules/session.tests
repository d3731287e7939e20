import ./fixtures { session_of }

test "an entry goes in by its time, after any at the same second" {
  var session = session_of([:note, :note, :note])
  session.add(Entry { id: EntryId(7), at: 10, event: :quote })
  session.add(Entry { id: EntryId(8), at: 99, event: :quote })
  expect session.entries.map(entry => Int(entry.id)) == [0, 1, 7, 2, 8]
}

test "time doesn't run back past the last entry when the device's clock does" {
  var session = session_of([:note, :note])
  session.watch.start(Moment.epoch() + 1h)
  expect session.elapsed(Moment.epoch()) == 10
}
