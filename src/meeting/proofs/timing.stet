// Proves that a turn never has more time left than its rules allow. `starting_time` claims that of
// the server's start, and from there the meeting's time only moves forward.
// Nothing calls this code.
part of meeting

pub proof fn waiting_keeps_time_limits(meeting: Meeting, id: ItemId, earlier: Moment, now: Moment) {
  require earlier <= now, meeting.is_within_time_limits(id, earlier)

  claim meeting.is_within_time_limits(id, now)
}

pub fn commands_keep_time_limits(
  edit meeting: Meeting,
  sender: Person,
  command: Command,
  id: ItemId,
  now: Moment,
) {
  claim if succeeds and (old meeting).is_within_time_limits(id, now) {
    meeting.is_within_time_limits(id, now)
  }

  _ = meeting.run(sender, command, now)
}

pub fn timer_keeps_time_limits(edit meeting: Meeting, id: ItemId, now: Moment) {
  claim if (old meeting).is_within_time_limits(id, now) { meeting.is_within_time_limits(id, now) }

  meeting.end_overdue_turn(now)
}
