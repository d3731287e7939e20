// A session's clock. It keeps the moment when it started, and so runs on through a reload.
import json { Json }

pub type Seconds = Int where it >= 0

pub data Stopwatch is Json { banked: Seconds = 0, running_since: Moment? = none }

pub fn Stopwatch.is_running(self) -> Bool { @running_since is not none }

pub fn Stopwatch.reading(self, now: Moment) -> Seconds {
  since = @running_since else return @banked

  // The device's clock may have been set back.
  @banked + max(0, (now - since).ms() / 1000)
}

pub fn Stopwatch.start(edit self, now: Moment) {
  if not @is_running() { @running_since = now }
}

// Writes a time as a video player does, so that a note is easy to find in a recording.
pub fn clock_text(seconds: Int) -> Text {
  (hours, minutes, rest) = (seconds / 3600, seconds / 60 % 60, (seconds % 60).zero_pad(2))
  if hours > 0 { "{hours}:{minutes.zero_pad(2)}:{rest}" } else { "{minutes}:{rest}" }
}

expect clock_text(0) == "0:00"
expect clock_text(3599) == "59:59"
expect clock_text(3725) == "1:02:05"

test "starting a running stopwatch loses no time" {
  var watch = Stopwatch { banked: 5 }
  watch.start(Moment.epoch())
  watch.start(Moment.epoch() + 10s)
  expect watch.reading(Moment.epoch() + 30s) == 35
}
