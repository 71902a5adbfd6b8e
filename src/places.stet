// Checks that the meeting is still where a command's sender last saw it.
part of meeting

// `line` is the last that the sender has seen of the item, or 0.
pub data Place { item: ItemId, line: Int }

// A command that acts on the open item without naming it.
pub type OpenItemCommand = Command where it is :act(_) | :close_item | :abandon_item

// Whether the event changes the question, the turn, or whether a vote is open.
fn moves_on(event: Event) -> Bool {
  match event {
    :floor(_, _) | :point(_, _) | :ended(_, _) | :moved(_) | :decided(_) => true
    :division(_) | :inquorate => true
    :said(_, _) | :interest(_) | :queued(_) | :unqueued(_) | :resumed(_) | :abandoned(_) => false
    :voted(_, _) | :votes(_, _) | :casting(_, _) => false
  }
}

spec fn Meeting.has_landmark_after(self, place: Place) -> Bool {
  any line: Line {
    @has_line(line)
      and line.item == place.item
      and line.number > place.line
      and line.event.is_landmark()
  }
}

// Whether the item is open and has that line, and nothing since has moved its debate on.
pub spec fn Meeting.is_at(self, place: Place) -> Bool {
  @open_item == place.item
    and (place.line == 0 or @has_line_numbered(place.item, place.line))
    and not @has_landmark_after(place)
}

// Call this in the same change as the command, so that nothing can come between them.
pub fn Meeting.check_place(self, person: Person, place: Place) {
  claim if @items.row(place.item) is none {
    fails Refusal.no_such_item
  } else if not @is_in_audience(person, place.item) {
    fails Refusal.excluded
  } else if not @is_at(place) {
    fails Refusal.moved_on
  } else {
    succeeds
  }

  _ = @item_for(person, place.item)
  is_reached = place.line == 0 or @find_line(place.item, place.line) is not none
  if @open_item != place.item or not is_reached or @has_moved_past(place) { fail Refusal.moved_on }
}

fn Meeting.has_moved_past(self, place: Place) -> Bool {
  claim result == @has_landmark_after(place)

  entries = @record.all_by(it => it.moving_on).after((place.item, place.line)).limit(1).values()
  entries.first() is some(:line(line)) and line.item == place.item
}

// ## What the check is worth
// Nothing calls this code.

// A command that passes the check changes no other item, and adds no line to one.
pub fn placed_command_stays_in_its_item(
  edit meeting: Meeting,
  sender: Person,
  place: Place,
  command: OpenItemCommand,
  now: Moment,
) {
  claim every id: ItemId {
    if succeeds and id != place.item {
      identical(meeting.items.row(id), (old meeting).items.row(id))
    }
  }

  claim every line: Line {
    if succeeds and meeting.has_line(line) and not (old meeting).has_line(line) {
      line.item == place.item
    }
  }

  meeting.check_place(sender, place)
  _ = meeting.run(sender, command, now)
}

// An item that opens or closes is left out, since `is_at` sees that without any line.
spec fn Meeting.has_stood_still(self, before: Meeting, id: ItemId) -> Bool {
  (some(was), some(debate)) = (before.open_debate(id), @open_debate(id)) else return true
  debate.has_stood_still(was)
}

spec fn Meeting.has_landmark_at(self, position: Int, id: ItemId) -> Bool {
  @entry_at(position) is some(:line(line)) and line.item == id and line.event.is_landmark()
}

spec fn Meeting.has_new_landmark(self, before: Meeting, id: ItemId) -> Bool {
  any position in before.record.size() + 1..=@record.size() { @has_landmark_at(position, id) }
}

// The list leaves nothing out: no command moves a debate on without recording such a line.
pub fn commands_move_on_openly(
  edit meeting: Meeting,
  sender: Person,
  command: Command,
  id: ItemId,
  now: Moment,
) {
  claim if succeeds {
    meeting.has_stood_still(old meeting, id) or meeting.has_new_landmark(old meeting, id)
  }

  _ = meeting.run(sender, command, now)
}

pub fn timer_moves_on_openly(edit meeting: Meeting, id: ItemId, now: Moment) {
  claim meeting.has_stood_still(old meeting, id) or meeting.has_new_landmark(old meeting, id)

  meeting.end_overdue_turn(now)
}
