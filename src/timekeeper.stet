// Ends each turn when its time is up. Words that come late are refused whether or not this has run.
import tasks
import server/rules
import ./meeting { database }

// Deadlines are saved as dates, so polling also copes with a restart or a change to the clock.
const poll_interval = 200ms
const pause_after_failure = 5s

pub fn run() {
  while tasks.sleep(poll_interval) is :woke {
    if not database.state().is_turn_overdue(Clock.now()) { continue }
    database.change(rules.no_caller(), (meeting, tx) => meeting.end_overdue_turn(tx.now)) catch e {
      Log.line("can't end a turn whose time is up: {e}")
      _ = tasks.sleep(pause_after_failure)
    }
  }
}
