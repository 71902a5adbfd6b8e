// Proves that a command sent with `AT` lands only where it was meant to. Nothing calls this code.
part of meeting

// A command that passes the check changes no other item, and adds no line to one.
pub fn bookmarked_command_stays_in_its_item(
  edit meeting: Meeting,
  sender: Person,
  bookmark: Bookmark,
  command: OpenItemCommand,
  now: Moment,
) {
  claim every id: ItemId {
    if succeeds and id != bookmark.item {
      identical(meeting.items.row(id), (old meeting).items.row(id))
    }
  }

  claim every line: Line {
    if succeeds and meeting.has_line(line) and not (old meeting).has_line(line) {
      line.item == bookmark.item
    }
  }

  meeting.check_bookmark(sender, bookmark)
  _ = meeting.run(sender, command, now)
}

// An item that opens or closes is left out, since `is_at` sees that without any line.
spec fn Meeting.has_stood_still(self, before: Meeting, id: ItemId) -> Bool {
  (some(was), some(debate)) = (before.open_debate(id), @open_debate(id)) else return true
  debate.has_stood_still(was)
}

// The list of landmarks leaves nothing out: a debate stands still unless one is recorded.
pub fn commands_record_landmarks(
  edit meeting: Meeting,
  sender: Person,
  command: Command,
  id: ItemId,
  now: Moment,
) {
  claim if succeeds {
    meeting.has_stood_still(old meeting, id) or meeting.has_new_landmark(old meeting, id)
  }

  _ = meeting.run(sender, command, now)
}

pub fn timer_records_landmarks(edit meeting: Meeting, id: ItemId, now: Moment) {
  claim meeting.has_stood_still(old meeting, id) or meeting.has_new_landmark(old meeting, id)

  meeting.end_overdue_turn(now)
}
