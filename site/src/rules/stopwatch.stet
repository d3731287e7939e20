// A session's clock. It keeps the moment when it started, and so runs on through a reload.
import json { Json }

pub type Seconds = Int where it >= 0

pub data Stopwatch is Json { banked: Seconds = 0, running_since: Moment? = none }

pub fn Stopwatch.is_running(self) -> Bool { @running_since is not none }

pub fn Stopwatch.reading(self, now: Moment) -> Seconds {
  since = @running_since else return @banked

  // The device's clock may have been set back.
  @banked + max(0, (now - since).ms() / 1000)
}

pub fn Stopwatch.start(edit self, now: Moment) {
  if not @is_running() { @running_since = now }
}

// Moves time that has run into the bank, until that holds `seconds`. The reading stays the same.
pub fn Stopwatch.bank(edit self, seconds: Seconds) {
  require seconds >= @banked

  if @running_since is some(since) { @running_since = since + 1s * (seconds - @banked) }
  @banked = seconds
}

// Writes a time as a video player does, so that a note is easy to find in a recording.
pub fn clock_text(seconds: Int) -> Text {
  (hours, minutes, rest) = (seconds / 3600, seconds / 60 % 60, (seconds % 60).zero_pad(2))
  if hours > 0 { "{hours}:{minutes.zero_pad(2)}:{rest}" } else { "{minutes}:{rest}" }
}

// Reads m:ss or h:mm:ss. The first number may have any digits, as in 04:05 and 75:00.
pub fn read_clock(text: Str) -> Seconds? {
  parts = text.split(':').list()
  if parts.size != 2 and parts.size != 3 { return none }

  var time = try parts[0].parse_digits(10)
  for part in parts[1..] {
    sixtieths = try part.parse_digits(10)
    if part.size != 2 or sixtieths > 59 { return none }
    time = try (try time.checked_mul(60)).checked_add(sixtieths)
  }

  time
}

expect clock_text(0) == "0:00"
expect clock_text(3599) == "59:59"
expect clock_text(3725) == "1:02:05"

test read_clock {
  "04:05"   => 245
  "75:00"   => 4500
  "0:06:25" => 385
  "1:59:59" => 7199
}

test "nothing else is read as a time" {
  expect read_clock(
    each(
      "",
      "90",
      "1:60",
      "-0:05",
      "+0:05",
      "0:-5",
      "1:5",
      "1:005",
      ":30",
      "1:",
      "1:5:00",
      "0:60:00",
      "1:00:00:00",
      "1.5:00",
      "1: 05",
      "999999999999999999:00",
    )
  ) is none
}

test "a time reads back as it's written" (seconds: Seconds) {
  expect read_clock(clock_text(seconds)) == seconds
}

test "starting a running stopwatch loses no time" {
  var watch = Stopwatch { banked: 5 }
  watch.start(Moment.epoch())
  watch.start(Moment.epoch() + 10s)
  expect watch.reading(Moment.epoch() + 30s) == 35
}
