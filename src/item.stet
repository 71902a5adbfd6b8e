// One item of the agenda, and who may hear it.
import server/store
import ./debate { Action, Actor, Debate }
import ./debate_rules { Rules }
import ./events { Event }
import ./item_rules
import ./people { Name, Person }
import ./refusal { Refusal }
import ./words { Words }

pub type ItemId = distinct Int  // Items are numbered from 1.
pub type Access = public | private
pub type Stage = listed | open(Debate) | closed

pub type Item {
  pub readonly title: Words,
  pub readonly access: Access,
  pub readonly interested: List<Name> = [],  // the members who have declared an interest
  pub readonly stage: Stage = :listed,
}
  // A member who has declared an interest is in no queue, has no vote, and can't have the floor or
  // get it back.
  claim if @stage is :open(debate) {
    every member in @interested { not debate.involves(member) }
  }

  // Nobody who has been excluded is let back in.
  claim every method {
    every person: Person {
      if (old self).excludes(person) { @excludes(person) }
    }
  }

  // An open item's rules never change.
  claim every method {
    if old @stage is :open(was) and @stage is :open(debate) { debate.rules == was.rules }
  }

  // Nobody jumps the queue.
  claim every method { item_rules.keeps_queue_order(old self, self) }

  // A suspended queue resumes as it was, unless the item ends. The saved rules say when it may.
  claim every method {
    @stage is :closed or item_rules.keeps_suspended_queues(old self, self)
  }

pub Item is store.Row

pub fn Item.new(title: Words, access: Access) -> Item { Item { title, access } }

// This is the spec's rule, which the claims about who hears what all use.
pub spec fn Item.excludes(self, person: Person) -> Bool {
  @interested.has(person.name) or (@access is :private and person.role is :public)
}

pub fn Item.admits(self, person: Person) -> Bool {
  claim result == not @excludes(person)

  if @interested.has(person.name) { return false }
  match person.role {
    :public => @access is :public
    :member | :clerk => true
  }
}

pub fn Item.make_private(edit self) {
  claim @access is :private

  @access = :private
}

pub fn Item.declare_interest(edit self, member: Name, now: Moment) -> List<Event> {
  claim @interested == old @interested + [member]
  claim result.all(event => event is not (:abandoned(_) | :decided(_)))
  claim item_rules.tells_of_resuming(old self, self, result)
  claim item_rules.keeps_speaking_time(old self, self, now)

  @interested.push(member)
  var events: List<Event> = [:interest(member)]
  if edit @stage is :open(debate) { events.append(debate.remove(member, now)) }

  proof item_rules.leaving_is_fair(old self, self, member)
  events
}

// The item keeps these rules until it closes.
pub fn Item.open(edit self, rules: Rules) {
  match @stage {
    :listed => @stage = :open(Debate(rules))
    :open(_) => fail Refusal.item_open
    :closed => fail Refusal.item_closed
  }
}

pub fn Item.close(edit self) {
  :open(debate) = @stage else fail Refusal.no_open_item
  debate.check_finished()
  @stage = :closed
}

// Whatever is pending lapses with the debate.
pub fn Item.abandon(edit self) {
  if @stage is not :open(_) { fail Refusal.no_open_item }
  @stage = :closed
}

pub fn Item.act(edit self, actor: Actor, action: Action, now: Moment) -> List<Event> {
  claim if succeeds { item_rules.tells_of_resuming(old self, self, result) }
  claim if succeeds { item_rules.tells_true_outcomes(old self, actor, result) }
  claim if succeeds { result.all(event => event is not :abandoned(_)) }
  claim item_rules.keeps_speaking_time(old self, self, now)

  if @interested.has(actor.name) { fail Refusal.excluded }
  if edit @stage is :open(debate) { return debate.act(actor, action, now) }
  fail Refusal.no_open_item
}

pub fn Item.end_overdue_turn(edit self, now: Moment) -> List<Event> {
  claim item_rules.tells_of_resuming(old self, self, result)
  claim item_rules.keeps_speaking_time(old self, self, now)

  if edit @stage is :open(debate) { debate.end_overdue_turn(now) } else { [] }
}

pub fn Stage.label(self) -> Text {
  match self {
    :listed => "listed"
    :open(_) => "open"
    :closed => "closed"
  }
}
