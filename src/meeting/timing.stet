// Keeps the meeting's time, and ends a turn when its time is up.
part of meeting

// Every change begins with this, since the saved rules judge it by the time that's noted.
pub fn Meeting.note_time(edit self, reading: Reading) -> Moment {
  @last_reading = reading
  reading.time
}

// The meeting's time when the server starts at this date.
pub fn Meeting.starting_time(self, date: Moment) -> Moment {
  claim if @open_item is some(id) { @is_within_time_limits(id, result) }

  time = @last_reading.time_at(date)
  debate = @current_debate() else return time
  older_turns.catch_up_with_turn(time, debate)
}

// Whether a turn's time is up, or the machine's clock has been set during it.
pub fn Meeting.needs_timekeeper(self, reading: Reading) -> Bool {
  debate = @current_debate() else return false
  debate.is_turn_overdue(reading.time)
    or (debate.floor is not :free and reading.was_clock_set_since(@last_reading))
}

fn Meeting.current_debate(self) -> Debate? {
  some(:open(debate)) = @items.get(try @open_item)?.stage else return none
  debate
}

pub fn Meeting.end_overdue_turn(edit self, now: Moment) {
  claim @chair == old @chair and @debate_rules == old @debate_rules
  claim every person: Person, id: ItemId {
    @is_in_audience(person, id) == (old self).is_in_audience(person, id)
  }

  id = @open_item else return
  var item = @items.get(id) else panic("the open item is on the agenda")
  events = item.end_overdue_turn(now)
  @items.put(id, item)
  @transcribe(id, events)
}
