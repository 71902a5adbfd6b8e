// Checks that the meeting is still where a command's sender last saw it.
part of meeting

// `line` is the last that the sender has seen of the item, or 0.
pub data Place { item: ItemId, line: Int }

// A command that acts on the open item without naming it.
pub type OpenItemCommand = Command where it is :act(_) | :close_item | :abandon_item

// Whether the event changes the question, the turn, or whether a vote is open.
fn moves_on(event: Event) -> Bool {
  match event {
    :floor(_, _) | :point(_, _) | :ended(_, _) | :moved(_) | :decided(_) => true
    :division(_) | :inquorate => true
    :said(_, _) | :interest(_) | :queued(_) | :unqueued(_) | :resumed(_) | :abandoned(_) => false
    :voted(_, _) | :votes(_, _) | :casting(_, _) => false
  }
}

// Call this in the same change as the command, so that nothing can come between them.
pub fn Meeting.check_place(self, person: Person, place: Place) {
  claim if @items.row(place.item) is none {
    fails Refusal.no_such_item
  } else if not @is_in_audience(person, place.item) {
    fails Refusal.excluded
  } else if not @is_at(place) {
    fails Refusal.moved_on
  } else {
    succeeds
  }

  _ = @item_for(person, place.item)
  is_reached = place.line == 0 or @find_line(place.item, place.line) is not none
  if @open_item != place.item or not is_reached or @has_moved_past(place) { fail Refusal.moved_on }
}

fn Meeting.has_moved_past(self, place: Place) -> Bool {
  claim result == @has_landmark_after(place)

  entries = @record.all_by(it => it.moving_on).after((place.item, place.line)).limit(1).values()
  entries.first() is some(:line(line)) and line.item == place.item
}
