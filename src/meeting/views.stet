// What a person may see of the meeting.
part of meeting

const page_size = 50

fn Meeting.may_receive(self, person: Person, entry: Entry) -> Bool {
  match entry {
    :notice(_) => true
    :line(line) => @items.get(line.item) is some(item) and item.admits(person)
  }
}

pub fn Meeting.has_news(self, after: Position) -> Bool { @record.has(Position(Int(after) + 1)) }

// The part of the record that a person is to be sent next. `through` is where it ends.
pub data News { entries: List<Entry>, through: Position }

// Only what the person may hear counts toward a page. A connection answers one request between
// pages, so otherwise they could count an item's hidden lines by the replies that precede a notice.
pub fn Meeting.news(self, person: Person, after: Position) -> News {
  require Int(after) >= 0

  // Nobody is sent a line of an item that they're excluded from.
  claim every entry in result.entries { @is_entitled(person, entry) }

  // Each entry that they're entitled to comes once, and in the order of the record.
  claim result.entries == @audible(person, Int(after), Int(result.through))

  // The feed moves on by a full page, or else to the end of the record.
  claim after <= result.through <= max(after, Position(@record.size()))
  claim result.entries.size == 50
    or (result.entries.size < 50 and Int(result.through) >= @record.size())

  var entries = List<Entry>(), through = after
  while entries.size < page_size and through < @last_position() {
    through = Position(Int(through) + 1)
    entry = @record.get(through) else panic("the record has no gaps")
    if @may_receive(person, entry) { entries.push(entry) }
  }

  News { entries, through }
}

// Returns a page of an item's transcript, which begins with the line after the bookmark.
pub fn Meeting.history(self, person: Person, after: Bookmark) -> List<Line> {
  // History is given to all of the item's audience, and has no line that the person may not hear.
  claim succeeds == @is_in_audience(person, after.item)
  claim if succeeds {
    every line in result { @is_in_audience(person, line.item) }
  }

  // It has just that item's recorded lines, with no gap or repeat in their numbers.
  claim if succeeds {
    every i, line in result {
      line.item == after.item and line.number == after.line + i + 1 and @has_just(line)
    }
  }

  // A page is short only if there's no next line.
  claim if succeeds {
    result.size == 50
      or (result.size < 50 and not @has_line_numbered(after.item, after.line + result.size + 1))
  }

  _ = @item_for(person, after.item)
  var lines = List<Line>()
  while lines.size < page_size and after.line < Int.max_value() - lines.size {
    lines.push(@find_line(after.item, after.line + lines.size + 1) else break)
  }

  lines
}

// An item as the agenda shows it. There's no title for a person who is excluded from the item.
pub data Listing { id: ItemId, access: Access, stage: Text, title: Words? }

pub fn Meeting.agenda(self, person: Person, after: ItemId) -> List<Listing> {
  claim every listing in result {
    (listing.title is not none) == @is_in_audience(person, listing.id)
  }

  // It lists the next items in order, and a page is short only if there's no next item.
  claim every i, listing in result {
    Int(listing.id) == Int(after) + i + 1 and @is_listed(person, listing)
  }

  claim result.size == 50
    or (result.size < 50 and not @has_item_numbered(Int(after) + result.size + 1))

  var listings = List<Listing>()
  while listings.size < page_size and Int(after) < Int.max_value() - listings.size {
    id = ItemId(Int(after) + listings.size + 1)
    listings.push(listing_for(person, id, @items.get(id) else break))
  }

  listings
}

fn listing_for(person: Person, id: ItemId, item: Item) -> Listing {
  title: Words? = if item.admits(person) { item.title } else { none }
  Listing { id, access: item.access, stage: item.stage.label(), title }
}

// Where the meeting stands. There's no debate for a person who is excluded from the open item.
pub data Status { chair: Name?, rules: Rules?, item: Listing? = none, debate: Debate? = none }

pub fn Meeting.status(self, person: Person) -> Status {
  claim if result.debate is not none or result.item?.title is not none {
    @open_item is some(id) and @is_in_audience(person, id)
  }

  // The open item's audience is shown its debate as it stands.
  claim if @open_item is some(id) and @is_in_audience(person, id) {
    @items.row(id)?.stage is some(:open(debate)) and identical(result.debate, some(debate))
  }

  var status = Status { chair: @chair, rules: @debate_rules }
  id = @open_item else return status
  item = @items.get(id) else panic("the open item is on the agenda")
  :open(debate) = item.stage else panic("the open item has a debate")
  status.rules = debate.rules
  status.item = listing_for(person, id, item)
  if item.admits(person) { status.debate = debate }

  status
}
