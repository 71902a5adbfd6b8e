// Proves that a turn never has more time left than its rules allow. `starting_time` claims that of
// the server's start, and from there the meeting's time only moves forward.
// Nothing calls this code.
part of meeting

spec fn Meeting.is_within_time_limits(self, id: ItemId, now: Moment) -> Bool {
  debate = @open_debate(id) else return true
  match debate.floor {
    :free => true
    :speech(turn) => turn.until - now <= Duration.from_seconds(debate.rules.speech_seconds)
    :point(turn, _) => turn.until - now <= Duration.from_seconds(debate.rules.point_seconds)
  }
}

pub fn commands_keep_time_limits(
  edit meeting: Meeting,
  sender: Person,
  command: Command,
  id: ItemId,
  earlier: Moment,
  now: Moment,
) {
  claim if succeeds and earlier <= now and (old meeting).is_within_time_limits(id, earlier) {
    meeting.is_within_time_limits(id, now)
  }

  _ = meeting.run(sender, command, now)
}

pub fn timer_keeps_time_limits(edit meeting: Meeting, id: ItemId, earlier: Moment, now: Moment) {
  claim if earlier <= now and (old meeting).is_within_time_limits(id, earlier) {
    meeting.is_within_time_limits(id, now)
  }

  meeting.end_overdue_turn(now)
}
