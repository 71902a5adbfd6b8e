// The time by which turns are measured. While the server runs it passes steadily, however the
// machine's clock is set, so it may come to differ from the date.

// The meeting's time, and the machine's date at that moment.
pub data Reading { time: Moment, date: Moment }

// The meeting's time at another date, going by the machine's clock. It never runs backward.
pub fn Reading.time_at(self, date: Moment) -> Moment { @time + max(date - @date, 0s) }

// The margin allows for the time and the date not being read at quite the same moment.
pub fn Reading.was_clock_set_since(self, earlier: Reading) -> Bool {
  ((@date - earlier.date) - (@time - earlier.time)).abs() > 100ms
}

pub type MeetingClock { start: Moment, started: MonotonicTime }

pub fn MeetingClock.new(start: Moment) -> MeetingClock {
  MeetingClock { start, started: Clock.monotonic() }
}

// It's in whole milliseconds, which `whole_seconds` relies on.
pub fn MeetingClock.now(self) -> Moment {
  claim Clock.now never called

  (@start + (Clock.monotonic() - @started)).round_down(1ms)
}

pub fn MeetingClock.read(self) -> Reading { Reading { time: @now(), date: Clock.now() } }
