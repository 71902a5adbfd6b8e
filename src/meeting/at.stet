// Checks a command's `AT`: that the meeting is still where its sender last saw it.
part of meeting

// A command that acts on the open item without naming it.
pub type OpenItemCommand = Command where it is :act(_) | :close_item | :abandon_item

// A landmark is a line that changes the question, the turn, or whether a vote is open. The claims
// have their own list in `is_landmark`, so that one slip can't change both.
fn counts_as_landmark(event: Event) -> Bool {
  match event {
    :floor(_, _) | :point(_, _) | :ended(_, _) | :moved(_) | :decided(_) => true
    :division(_) | :inquorate => true
    :said(_, _) | :interest(_) | :queued(_) | :unqueued(_) | :resumed(_) | :abandoned(_) => false
    :voted(_, _) | :votes(_, _) | :casting(_, _) => false
  }
}

// Call this in the same change as the command, so that nothing can come between them.
pub fn Meeting.check_bookmark(self, person: Person, bookmark: Bookmark) {
  claim if @items.row(bookmark.item) is none {
    fails Refusal.no_such_item
  } else if not @is_in_audience(person, bookmark.item) {
    fails Refusal.excluded
  } else if not @is_at(bookmark) {
    fails Refusal.moved_on
  } else {
    succeeds
  }

  _ = @item_for(person, bookmark.item)
  is_reached = bookmark.line == 0 or @find_line(bookmark.item, bookmark.line) is not none
  if @open_item != bookmark.item or not is_reached or @finds_landmark_after(bookmark) {
    fail Refusal.moved_on
  }
}

fn Meeting.finds_landmark_after(self, bookmark: Bookmark) -> Bool {
  claim result == @has_landmark_after(bookmark)

  entries =
    @record.all_by(it => it.landmark).after((bookmark.item, bookmark.line)).limit(1).values()
  entries.first() is some(:line(line)) and line.item == bookmark.item
}
