// The terms in which claims speak of the items.
part of meeting

// ## The debate

spec fn Meeting.is_open(self, id: ItemId) -> Bool { @items.row(id)?.stage is some(:open(_)) }

spec fn Meeting.open_debate(self, id: ItemId) -> Debate? {
  some(:open(debate)) = @items.row(id)?.stage else return none
  debate
}

// Whether the member in the chair has declared an interest in the item.
spec fn Meeting.lacks_chair(self, id: ItemId) -> Bool {
  @items.row(id) is some(item) and any member in item.interested { @chair == member }
}

spec fn Meeting.is_within_time_limits(self, id: ItemId, now: Moment) -> Bool {
  debate = @open_debate(id) else return true
  debate.is_within_time_limits(now)
}

// ## The audience

spec fn Meeting.is_in_audience(self, person: Person, id: ItemId) -> Bool {
  @items.row(id) is some(item) and not item.excludes(person)
}

spec fn Meeting.is_closed_to_public(self, id: ItemId) -> Bool {
  every person: Person {
    if person.role is :public { not @is_in_audience(person, id) }
  }
}

spec fn Meeting.is_entitled(self, person: Person, entry: Entry) -> Bool {
  if entry is :line(line) { @is_in_audience(person, line.item) } else { true }
}

pub spec fn Meeting.has_interest_of(self, name: Name) -> Bool {
  any id: ItemId { @items.row(id) is some(item) and item.interested.has(name) }
}

// ## The agenda

spec fn Meeting.is_listed(self, person: Person, listing: Listing) -> Bool {
  @items.row(listing.id) is some(item) and listing == listing_for(person, listing.id, item)
}

spec fn Meeting.has_item_numbered(self, number: Int) -> Bool {
  Int.min_value() <= number <= Int.max_value() and @items.row(ItemId(number)) is not none
}
