// The terms in which claims speak of the record.
part of meeting

spec fn Meeting.entry_at(self, position: Int) -> Entry? {
  if 1 <= position <= Int.max_value() { @record.row(Position(position)) } else { none }
}

// What the person may hear of the record after one position and through another, in order.
spec fn Meeting.audible(self, person: Person, after: Int, through: Int) -> [Entry] {
  decreases through - after

  if through <= after { return [] }
  earlier = @audible(person, after, through - 1)
  entry = @entry_at(through) else return earlier
  if @is_entitled(person, entry) { earlier + [entry] } else { earlier }
}

// Whether these events, and nothing else, have been added to the end of the record.
spec fn Meeting.has_transcribed(self, before: Meeting, id: ItemId, events: [Event]) -> Bool {
  start = before.record.size()
  @record.size() == start + events.size and every position: Position {
    at = Int(position) - start - 1
    if 0 <= at < events.size {
      @record.row(position) is some(:line(line))
        and line.item == id
        and line.event == events[at]
        and before.record.row(position) is none
    } else {
      identical(@record.row(position), before.record.row(position))
    }
  }
}

// ## Lines

spec fn Meeting.has_line(self, line: Line) -> Bool {
  any position: Position { @record.row(position) == some(:line(line)) }
}

// Whether the record has this line, and no other with its item and number.
spec fn Meeting.has_just(self, line: Line) -> Bool {
  @has_line(line) and every other: Line {
    if @has_line(other) and other.item == line.item and other.number == line.number {
      other == line
    }
  }
}

spec fn Meeting.has_line_numbered(self, id: ItemId, number: Int) -> Bool {
  any position: Position {
    @record.row(position) is some(:line(line)) and line.item == id and line.number == number
  }
}

// ## Landmarks

spec fn Meeting.has_landmark_at(self, position: Int, id: ItemId) -> Bool {
  @entry_at(position) is some(:line(line)) and line.item == id and line.event.is_landmark()
}

spec fn Meeting.has_new_landmark(self, before: Meeting, id: ItemId) -> Bool {
  any position in before.record.size() + 1..=@record.size() { @has_landmark_at(position, id) }
}

spec fn Meeting.has_landmark_after(self, bookmark: Bookmark) -> Bool {
  any line: Line {
    @has_line(line)
      and line.item == bookmark.item
      and line.number > bookmark.line
      and line.event.is_landmark()
  }
}

// Whether the item is open and has that line, and no landmark since.
pub spec fn Meeting.is_at(self, bookmark: Bookmark) -> Bool {
  @open_item == bookmark.item
    and (bookmark.line == 0 or @has_line_numbered(bookmark.item, bookmark.line))
    and not @has_landmark_after(bookmark)
}
