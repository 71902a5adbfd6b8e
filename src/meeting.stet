// The saved state of the meeting, and the commands that change it. Its tables are private, so other
// modules get an item's words only from a method that asks who they're for.

// These parts run.
part meeting/at, meeting/decisions, meeting/interests, meeting/record, meeting/saved_rules
part meeting/timing, meeting/views

// These define the terms that claims use.
part meeting/specs/commands, meeting/specs/decisions, meeting/specs/items, meeting/specs/record

// These only prove things about the rest.
part meeting/proofs/at, meeting/proofs/endings, meeting/proofs/pages, meeting/proofs/privacy
part meeting/proofs/timing, meeting/proofs/voting

import server/saved_state
import server/store
import ./debate { Action, Actor, Debate }
import ./debate_rules { Rules }
import ./division { Division }
import ./events { Choice, Entry, Event, Line, Notice, Outcome, Proposal, Side }
import ./item_rules
import ./item { Access, Item, ItemId }
import ./meeting_clock { Reading }
import ./older_turns
import ./people { Name, Person }
import ./refusal { Refusal }
import ./words { Words }

pub type Meeting {
  chair: Name? = none,
  debate_rules: Rules? = none,
  open_item: ItemId? = none,
  // When the latest change was made.
  pub readonly last_reading: Reading = older_turns.first_reading,
  items: store.Table<ItemId, Item> = store.Table(),
  // All that was ever broadcast, in order. Each connection reads it at its own pace.
  record: store.Table<Position, Entry, store.InMemory, RecordIndexes> = store.Table(),
}

pub Meeting is store.Tables

pub const database = saved_state.Database<Meeting>.new()

pub fn Meeting.new() -> Meeting { Meeting {} }

pub type Command =
  | appoint_chair(Name)
  | set_rules(Rules)
  | add_item(Access, title: Words)
  | open_item(ItemId)
  | close_item
  | abandon_item
  | make_private(ItemId)
  | declare_interest(ItemId)
  | act(Action)

// Returns the item's number if the command added one. If it fails, discard the Meeting.
pub fn Meeting.run(edit self, person: Person, command: Command, now: Moment) -> ItemId? {
  spec is_clerk = person.role is :clerk
  spec subject = (old self).subject(command)

  claim if succeeds { (old self).may_give(person, command) }

  // A clerk can always appoint the chair and set the rules, and nothing else changes them.
  claim if is_clerk and command is :appoint_chair(name) {
    succeeds and @chair == name
  } else {
    @chair == old @chair
  }

  claim if is_clerk and command is :set_rules(rules) {
    succeeds and @debate_rules == rules
  } else {
    @debate_rules == old @debate_rules
  }

  // Someone who is excluded from an item can do nothing in it.
  claim if succeeds and subject is some(id) { (old self).is_in_audience(person, id) }

  // The commands that exclude people do so.
  claim if succeeds {
    match command {
      :add_item(:private, _) => result is some(id) and @is_closed_to_public(id)
      :make_private(id) => @is_closed_to_public(id)
      :declare_interest(id) => not @is_in_audience(person, id)
      else => true
    }
  }

  // Nobody else is excluded, from a new item or from one whose audience they were in.
  claim if succeeds and command is :add_item(access, _) {
    result is some(id) and every other: Person {
      if access is :public or other.role is not :public { @is_in_audience(other, id) }
    }
  }

  claim every other: Person, id: ItemId {
    if succeeds and (old self).is_in_audience(other, id) and not @is_in_audience(other, id) {
      (command == :make_private(id) and other.role is :public)
        or (command == :declare_interest(id) and other.name == person.name)
    }
  }

  // An item is debated under the clerk's rules, as they stood when it opened.
  claim if succeeds and command is :open_item(id) {
    @items.row(id)?.stage is some(:open(debate)) and old @debate_rules == debate.rules
  }

  // A clerk in the item's audience can abandon it just when its chair has an interest in it,
  // whoever has the floor and whatever is pending.
  claim if command is :abandon_item and subject is some(id) and (old self).is_open(id) {
    succeeds == (is_clerk and (old self).is_in_audience(person, id) and (old self).lacks_chair(id))
      and if succeeds {
        @open_item is none and @items.row(id)?.stage is some(:closed)
      }
  }

  // Outside the debate, a command records its notice and nothing else, apart from this one line.
  claim if succeeds and command is :abandon_item {
    subject is some(id)
      and @record.size() == old @record.size() + 2
      and @entry_at(@record.size() - 1) is some(:line(line))
      and line.item == id
      and line.event == :abandoned(person.name)
      and @entry_at(@record.size()) == :notice(:closed(id))
  }

  claim if succeeds and command is not (:act(_) | :declare_interest(_) | :abandon_item) {
    if (old self).notice_of(command) is some(notice) {
      @record.size() == old @record.size() + 1 and @entry_at(@record.size()) == :notice(notice)
    } else {
      identical(@record, old @record)
    }
  }

  // The debate is told truly who is acting, and whether they're the chair.
  claim before Debate.act(_, actor, action, at) {
    actor.name == person.name
      and actor.is_chair == (old @chair == person.name)
      and command == :act(action)
      and at == now
  }

  // The chair and the member holding the floor can always speak, and just their words are recorded.
  claim if command is :act(:say(words)) and subject is some(id) {
    succeeds == (person.role is :member and (old self).lets_speak(person.name, id, now))
      and if succeeds { @has_transcribed(old self, id, [:said(person.name, words)]) }
  }

  match command {
    :appoint_chair(name) => @appoint_chair(person, name)
    :set_rules(rules) => @set_rules(person, rules)
    :add_item(access, title) => return @add_item(person, access, title)
    :open_item(id) => @open(person, id)
    :close_item => @close(person)
    :abandon_item => @abandon(person)
    :make_private(id) => @make_private(person, id)
    :declare_interest(id) => @declare_interest(person, id, now)
    :act(action) => @act(person, action, now)
  }

  none
}

fn Meeting.is_chair(self, person: Person) -> Bool {
  person.role is :member and @chair == person.name
}

// Commands get their item from here, so that nobody acts in one that they're excluded from.
fn Meeting.item_for(self, person: Person, id: ItemId) -> Item {
  item = @items.get(id) else fail Refusal.no_such_item
  if not item.admits(person) { fail Refusal.excluded }
  item
}

fn Meeting.appoint_chair(edit self, person: Person, name: Name) {
  if person.role is not :clerk { fail Refusal.not_clerk }
  @chair = name
  @announce(:chair(name))
}

fn Meeting.set_rules(edit self, person: Person, rules: Rules) {
  if person.role is not :clerk { fail Refusal.not_clerk }
  @debate_rules = rules
  @announce(:rules(rules))
}

fn Meeting.add_item(edit self, person: Person, access: Access, title: Words) -> ItemId {
  if person.role is not :clerk { fail Refusal.not_clerk }
  id = ItemId(@items.size() + 1)
  @items.insert(id, Item(title, access))
  id
}

fn Meeting.open(edit self, person: Person, id: ItemId) {
  if not @is_chair(person) { fail Refusal.not_chair }
  if @open_item is not none { fail Refusal.item_open }
  var item = @item_for(person, id)
  item.open(@debate_rules else fail Refusal.no_rules)
  @items.put(id, item)
  @open_item = id
  @announce(:opened(id))
}

fn Meeting.close(edit self, person: Person) {
  if not @is_chair(person) { fail Refusal.not_chair }
  id = @open_item else fail Refusal.no_open_item
  var item = @item_for(person, id)
  item.close()
  @items.put(id, item)
  @open_item = none
  @announce(:closed(id))
}

fn Meeting.abandon(edit self, person: Person) {
  if person.role is not :clerk { fail Refusal.not_clerk }
  id = @open_item else fail Refusal.no_open_item
  var item = @item_for(person, id)
  if not (@chair is some(chair) and item.interested.has(chair)) { fail Refusal.has_chair }
  item.abandon()
  @items.put(id, item)
  @open_item = none
  @transcribe(id, [:abandoned(person.name)])
  @announce(:closed(id))
}

fn Meeting.make_private(edit self, person: Person, id: ItemId) {
  claim if succeeds { @is_closed_to_public(id) }

  if person.role is not :clerk and not @is_chair(person) { fail Refusal.not_chair }
  var item = @item_for(person, id)
  if item.access is :private { return }
  item.make_private()
  @items.put(id, item)
  @announce(:private(id))
}

fn Meeting.declare_interest(edit self, person: Person, id: ItemId, now: Moment) {
  // Any member of an item's audience may declare an interest, and then is no longer in it.
  claim succeeds == (person.role is :member and (old self).is_in_audience(person, id))
  claim if succeeds { not @is_in_audience(person, id) }

  if person.role is not :member { fail Refusal.not_member }
  var item = @item_for(person, id)
  events = item.declare_interest(person.name, now)
  @items.put(id, item)
  @transcribe(id, events)
}

fn Meeting.act(edit self, person: Person, action: Action, now: Moment) {
  if person.role is not :member { fail Refusal.not_member }
  id = @open_item else fail Refusal.no_open_item
  var item = @item_for(person, id)
  events = item.act(Actor { name: person.name, is_chair: @is_chair(person) }, action, now)
  @items.put(id, item)
  @transcribe(id, events)
}
