// The saved state of the meeting. Its tables are private, so other modules get an item's words only
// from a method that asks who they're for.
import server/saved_state
import server/store
import ./debate { Action, Actor, Debate }
import ./debate_rules { Rules }
import ./events { Entry, Event, Line, Notice }
import ./item { Access, Item, ItemId }
import ./people { Name, Person }
import ./refusal { Refusal }
import ./words { Words }

const page_size = 50

// A place in the record, which is never shown to a client. The first entry is at 1.
pub type Position = distinct Int

data RecordIndexes { line: store.Index<(ItemId, Int)> }

RecordIndexes is store.Indexes<Position, Entry> {
  fn add_keys(edit self, _position: Position, entry: Entry) {
    if entry is :line(line) { @line.add_unique((line.item, line.number)) }
  }
}

pub type Meeting {
  chair: Name? = none,
  debate_rules: Rules? = none,
  open_item: ItemId? = none,
  items: store.Table<ItemId, Item> = store.Table(),
  // All that was ever broadcast, in order. Each connection reads it at its own pace.
  record: store.Table<Position, Entry, store.InMemory, RecordIndexes> = store.Table(),
}

pub Meeting is store.Tables

pub const database = saved_state.Database<Meeting>.new()

pub fn Meeting.new() -> Meeting { Meeting {} }

pub Meeting is saved_state.Stored {
  // This runs after every change, and nothing is saved or broadcast if a rule is broken.
  fn rules(before: Meeting, after: Meeting, edit tx: saved_state.Tx) {
    record_is_fixed = after.record.all_old_rows(before.record, _ => false)
    kept_record = tx.keeps_rule("the record is never rewritten", record_is_fixed)
    proved require kept_record

    exclusions_stand = after.items.all_changes(before.items, (_, earlier, later) => {
      was = earlier else return true
      later is some(item) and keeps_exclusions(was, item)
    })

    kept_exclusions = tx.keeps_rule("nobody who was excluded is let back in", exclusions_stand)
    proved require kept_exclusions

    speakers_were_entitled = after.record.all_changes(before.record, (_, _, entry) => {
      some(:line(line)) = entry else return true
      author = line.event.author() else return true
      before.lets_speak(author, line.item, tx.now)
    })

    kept_speakers = tx.keeps_rule(
      "only the chair and the member holding the floor are broadcast",
      speakers_were_entitled,
    )
    proved require kept_speakers
  }
}

// These two say what the rules mean in their own words, and call none of the commands' checks.
fn keeps_exclusions(earlier: Item, later: Item) -> Bool {
  (earlier.access is :public or later.access is :private)
    and earlier.interested.all(member => later.interested.has(member))
}

fn Meeting.lets_speak(self, name: Name, id: ItemId, now: Moment) -> Bool {
  item = @items.get(id) else return false
  :open(debate) = item.stage else return false
  holds_floor = match debate.floor {
    :free => false
    :speech(turn) | :point(turn, _) => turn.member == name and now < turn.until
  }

  (@chair == name or holds_floor) and not item.interested.has(name)
}

// ## Changes

pub type Command =
  | appoint_chair(Name)
  | set_rules(Rules)
  | add_item(Access, title: Words)
  | open_item(ItemId)
  | close_item
  | make_private(ItemId)
  | declare_interest(ItemId)
  | act(Action)

// Returns the item's number if the command added one. If it fails, discard the Meeting.
pub fn Meeting.run(edit self, person: Person, command: Command, now: Moment) -> ItemId? {
  match command {
    :appoint_chair(name) => @appoint_chair(person, name)
    :set_rules(rules) => @set_rules(person, rules)
    :add_item(access, title) => return @add_item(person, access, title)
    :open_item(id) => @open(person, id)
    :close_item => @close(person)
    :make_private(id) => @make_private(person, id)
    :declare_interest(id) => @declare_interest(person, id, now)
    :act(action) => @act(person, action, now)
  }

  none
}

fn Meeting.is_chair(self, person: Person) -> Bool {
  person.role is :member and @chair == person.name
}

fn Meeting.appoint_chair(edit self, person: Person, name: Name) {
  if person.role is not :clerk { fail Refusal.not_clerk }
  @chair = name
  @announce(:chair(name))
}

fn Meeting.set_rules(edit self, person: Person, rules: Rules) {
  if person.role is not :clerk { fail Refusal.not_clerk }
  @debate_rules = rules
  @announce(:rules(rules))
}

fn Meeting.add_item(edit self, person: Person, access: Access, title: Words) -> ItemId {
  if person.role is not :clerk { fail Refusal.not_clerk }
  id = ItemId(@items.size() + 1)
  @items.insert(id, Item(title, access))
  id
}

fn Meeting.open(edit self, person: Person, id: ItemId) {
  if not @is_chair(person) { fail Refusal.not_chair }
  if @open_item is not none { fail Refusal.item_open }
  var item = @item_for(person, id)
  item.open(@debate_rules else fail Refusal.no_rules)
  @items.put(id, item)
  @open_item = id
  @announce(:opened(id))
}

fn Meeting.close(edit self, person: Person) {
  if not @is_chair(person) { fail Refusal.not_chair }
  id = @open_item else fail Refusal.no_open_item
  var item = @item_for(person, id)
  item.close()
  @items.put(id, item)
  @open_item = none
  @announce(:closed(id))
}

fn Meeting.make_private(edit self, person: Person, id: ItemId) {
  claim if succeeds {
    every other: Person {
      if other.role is :public { not @is_in_audience(other, id) }
    }
  }

  if person.role is not :clerk and not @is_chair(person) { fail Refusal.not_chair }
  var item = @item_for(person, id)
  if item.access is :private { return }
  item.make_private()
  @items.put(id, item)
  @announce(:private(id))
}

fn Meeting.declare_interest(edit self, person: Person, id: ItemId, now: Moment) {
  // Any member of an item's audience may declare an interest, and then is no longer in it.
  claim succeeds == (person.role is :member and (old self).is_in_audience(person, id))
  claim if succeeds { not @is_in_audience(person, id) }

  if person.role is not :member { fail Refusal.not_member }
  var item = @item_for(person, id)
  events = item.declare_interest(person.name, now)
  @items.put(id, item)
  @transcribe(id, events)
}

fn Meeting.act(edit self, person: Person, action: Action, now: Moment) {
  if person.role is not :member { fail Refusal.not_member }
  id = @open_item else fail Refusal.no_open_item
  var item = @item_for(person, id)
  events = item.act(Actor { name: person.name, is_chair: @is_chair(person) }, action, now)
  @items.put(id, item)
  @transcribe(id, events)
}

pub fn Meeting.is_turn_overdue(self, now: Moment) -> Bool {
  id = @open_item else return false
  @items.get(id)?.stage is some(:open(debate)) and debate.is_turn_overdue(now)
}

pub fn Meeting.end_overdue_turn(edit self, now: Moment) {
  id = @open_item else return
  var item = @items.get(id) else panic("the open item is on the agenda")
  events = item.end_overdue_turn(now)
  @items.put(id, item)
  @transcribe(id, events)
}

fn Meeting.announce(edit self, notice: Notice) { @append(:notice(notice)) }

fn Meeting.transcribe(edit self, id: ItemId, events: [Event]) {
  for event in events {
    number = @record.all_by(it => it.line).under(id).count() + 1
    @append(:line(Line { item: id, number, event }))
  }
}

fn Meeting.append(edit self, take entry: Entry) {
  @record.insert(Position(@record.size() + 1), entry)
}

// ## What a person may see

spec fn Meeting.is_in_audience(self, person: Person, id: ItemId) -> Bool {
  @items.row(id) is some(item) and not item.excludes(person)
}

spec fn Meeting.is_entitled(self, person: Person, entry: Entry) -> Bool {
  if entry is :line(line) { @is_in_audience(person, line.item) } else { true }
}

fn Meeting.item_for(self, person: Person, id: ItemId) -> Item {
  item = @items.get(id) else fail Refusal.no_such_item
  if not item.admits(person) { fail Refusal.excluded }
  item
}

// What the person may hear of the record after one position and through another, in order.
spec fn Meeting.audible(self, person: Person, after: Int, through: Int) -> [Entry] {
  decreases through - after

  if through <= after { return [] }
  earlier = @audible(person, after, through - 1)
  entry = @entry_at(through) else return earlier
  if @is_entitled(person, entry) { earlier + [entry] } else { earlier }
}

spec fn Meeting.entry_at(self, position: Int) -> Entry? {
  if 1 <= position <= Int.max_value() { @record.row(Position(position)) } else { none }
}

fn Meeting.may_receive(self, person: Person, entry: Entry) -> Bool {
  match entry {
    :notice(_) => true
    :line(line) => @items.get(line.item) is some(item) and item.admits(person)
  }
}

pub fn Meeting.last_position(self) -> Position { Position(@record.size()) }

pub fn Meeting.has_news(self, after: Position) -> Bool { @record.has(Position(Int(after) + 1)) }

// The part of the record that a person is to be sent next. `through` is where it ends.
pub data News { entries: List<Entry>, through: Position }

// Only what the person may hear counts toward a page. A connection answers one request between
// pages, so otherwise they could count an item's hidden lines by the replies that precede a notice.
pub fn Meeting.news(self, person: Person, after: Position) -> News {
  require Int(after) >= 0

  // Nobody is sent a line of an item that they're excluded from.
  claim every entry in result.entries { @is_entitled(person, entry) }

  // Nothing that they're entitled to is passed over.
  claim every position: Position {
    if after < position <= result.through and @record.row(position) is some(entry) {
      if @is_entitled(person, entry) { result.entries.has(entry) }
    }
  }

  // Each entry comes once, and in the order of the record.
  claim result.entries == @audible(person, Int(after), Int(result.through))

  // The feed moves on by a full page, or else to the end of the record.
  claim after <= result.through <= max(after, Position(@record.size()))
  claim result.entries.size == 50
    or (result.entries.size < 50 and Int(result.through) >= @record.size())

  var entries = List<Entry>(), through = after
  while entries.size < page_size and through < @last_position() {
    invariant entries == @audible(person, Int(after), Int(through))

    through = Position(Int(through) + 1)
    entry = @record.get(through) else panic("the record has no gaps")
    if @may_receive(person, entry) { entries.push(entry) }
  }

  News { entries, through }
}

// Returns a page of an item's transcript, which begins with the line after the numbered one.
pub fn Meeting.history(self, person: Person, id: ItemId, after: Int) -> List<Line> {
  // History is given to all of the item's audience, and has no line that the person may not hear.
  claim succeeds == @is_in_audience(person, id)
  claim if succeeds {
    every line in result { @is_in_audience(person, line.item) }
  }

  // It has just that item's recorded lines, with no gap or repeat in their numbers.
  claim if succeeds {
    every i, line in result {
      line.item == id and line.number == after + i + 1 and @has_line(line)
    }
  }

  // A page is short only if there's no next line.
  claim if succeeds {
    result.size == 50 or (result.size < 50 and not @has_line_numbered(id, after + result.size + 1))
  }

  _ = @item_for(person, id)
  var lines = List<Line>()
  while lines.size < page_size and after < Int.max_value() - lines.size {
    invariant every i, line in lines {
      line.item == id and line.number == after + i + 1 and @has_line(line)
    }

    lines.push(@find_line(id, after + lines.size + 1) else break)
  }

  lines
}

spec fn Meeting.has_line(self, line: Line) -> Bool {
  any position: Position { @record.row(position) == some(:line(line)) }
}

spec fn Meeting.has_line_numbered(self, id: ItemId, number: Int) -> Bool {
  any position: Position {
    @record.row(position) is some(:line(line)) and line.item == id and line.number == number
  }
}

fn Meeting.find_line(self, id: ItemId, number: Int) -> Line? {
  claim if result is some(line) {
    line.item == id and line.number == number and @has_line(line)
  } else {
    not @has_line_numbered(id, number)
  }

  (_, entry) = try @record.find(it => it.line, (id, number))
  :line(line) = entry else panic("only lines are indexed")
  line
}

// An item as the agenda shows it. There's no title for a person who is excluded from the item.
pub data Listing { id: ItemId, access: Access, stage: Text, title: Words? }

pub fn Meeting.agenda(self, person: Person, after: ItemId) -> List<Listing> {
  claim every listing in result {
    (listing.title is not none) == @is_in_audience(person, listing.id)
  }

  rows = @items.all().after(after).limit(page_size).to_list()
  rows.map(((id, item)) => listing_for(person, id, item))
}

fn listing_for(person: Person, id: ItemId, item: Item) -> Listing {
  title: Words? = if item.admits(person) { item.title } else { none }
  Listing { id, access: item.access, stage: item.stage.label(), title }
}

// Where the meeting stands. There's no debate for a person who is excluded from the open item.
pub data Status { chair: Name?, rules: Rules?, item: Listing? = none, debate: Debate? = none }

pub fn Meeting.status(self, person: Person) -> Status {
  claim if result.debate is not none or result.item?.title is not none {
    @open_item is some(id) and @is_in_audience(person, id)
  }

  var status = Status { chair: @chair, rules: @debate_rules }
  id = @open_item else return status
  item = @items.get(id) else panic("the open item is on the agenda")
  :open(debate) = item.stage else panic("the open item has a debate")
  status.rules = debate.rules
  status.item = listing_for(person, id, item)
  if item.admits(person) { status.debate = debate }

  status
}
