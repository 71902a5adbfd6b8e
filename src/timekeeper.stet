// Ends each turn when its time is up. Words that come late are refused whether or not this has run.
// It also saves a new reading if the machine's clock is set during a turn, or the next start would
// take the difference for time that the server had been down.
import tasks
import server/rules
import ./meeting { Meeting, database }
import ./meeting_clock { MeetingClock }

const poll_interval = 200ms
const pause_after_failure = 5s

pub fn run(clock: MeetingClock) {
  while tasks.sleep(poll_interval) is :woke {
    keep_time(clock) catch e {
      Log.line("can't save the time of a turn: {e}")
      _ = tasks.sleep(pause_after_failure)
    }
  }

  // The clock may have been set just before the server was stopped.
  as_cleanup(() => keep_time(clock)) catch e { Log.line("can't save the time of a turn: {e}") }
}

fn keep_time(clock: MeetingClock) {
  if not database.state().needs_timekeeper(clock.read()) { return }
  database.change(rules.no_caller(), (meeting, _) => {
    claim before Meeting.end_overdue_turn(current, given) {
      last MeetingClock.now returned time and given == time and current.last_reading.time == time
    }

    now = meeting.note_time(clock.read())
    meeting.end_overdue_turn(now)
  })
}
