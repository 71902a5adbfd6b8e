// Adds to the record of all that was broadcast, and finds lines in it.
part of meeting

// Where an entry is in the whole record, counting from 1. It's never shown to a client.
pub type Position = distinct Int

// How far a client has read in one item's transcript. `line` is the last that they've seen, or 0.
pub data Bookmark { item: ItemId, line: Int }

// Each finds lines by their item and number. They're built at each start, and aren't saved.
data RecordIndexes {
  line: store.Index<(ItemId, Int)>,
  decided: store.Index<(ItemId, Int)>,
  moved_or_decided: store.Index<(ItemId, Int)>,
  landmark: store.Index<(ItemId, Int)>,
}

RecordIndexes is store.Indexes<Position, Entry> {
  fn add_keys(edit self, _position: Position, entry: Entry) {
    :line(line) = entry else return
    key = (line.item, line.number)
    @line.add_unique(key)
    if line.event is :decided(_) { @decided.add(key) }
    if line.event is :moved(_) | :decided(_) { @moved_or_decided.add(key) }
    if counts_as_landmark(line.event) { @landmark.add(key) }
  }
}

fn Meeting.announce(edit self, notice: Notice) { @append(:notice(notice)) }

fn Meeting.transcribe(edit self, id: ItemId, events: [Event]) {
  claim @has_transcribed(old self, id, events)
  claim if events.any(event => event.is_landmark()) { @has_new_landmark(old self, id) }

  for done, event in events {
    invariant @has_transcribed(old self, id, events[..done])

    number = @record.all_by(it => it.line).under(id).count() + 1
    @append(:line(Line { item: id, number, event }))
  }

  prove every at, event in events {
    if event.is_landmark() { @has_landmark_at(old @record.size() + at + 1, id) }
  }
}

fn Meeting.append(edit self, take entry: Entry) {
  @record.insert(Position(@record.size() + 1), entry)
}

pub fn Meeting.last_position(self) -> Position { Position(@record.size()) }

fn Meeting.find_line(self, id: ItemId, number: Int) -> Line? {
  claim if result is some(line) {
    line.item == id and line.number == number and @has_just(line)
  } else {
    not @has_line_numbered(id, number)
  }

  (_, entry) = try @record.find(it => it.line, (id, number))
  :line(line) = entry else panic("only lines are indexed")
  line
}
