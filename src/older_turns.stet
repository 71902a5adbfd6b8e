// All the allowances for a turn that an older build saved. Those builds measured turns by the
// machine's date, so if that was set back, a turn could have more time than its rules allow. None
// of this changes a turn that began under the meeting's clock.
import ./debate { Debate, PausedSpeech }
import ./debate_rules { Rules }
import ./meeting_clock { Reading }

// They saved no reading. With this one in its place, the meeting's time starts out as the date.
pub const first_reading = Reading { time: Moment.epoch(), date: Moment.epoch() }

// A running turn may seem not to have begun by this time. If so, returns the moment that it begins.
pub fn catch_up_with_turn(time: Moment, debate: Debate) -> Moment {
  match debate.floor {
    :free => time
    :speech(turn) => max(time, turn.until - debate.rules.speech_time())
    :point(turn, _) => max(time, turn.until - debate.rules.point_time())
  }
}

// A paused speech may have been noted with more than a whole speech left.
pub fn time_owed(paused: PausedSpeech, rules: Rules) -> Duration {
  min(paused.time_left, rules.speech_time())
}
