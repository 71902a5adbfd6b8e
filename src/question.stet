// One question before the council, with its speaking queue.
import server/store
import ./debate_rules { Rules }
import ./events { Proposal }
import ./people { Name }
import ./refusal { Refusal }

pub type Question {
  pub readonly proposal: Proposal? = none,  // There's none in the discussion of the item itself.
  pub readonly queue: List<Name> = [],
  speeches: Map<Name, Int> = Map(),  // how many each member has begun
  points: Map<Name, Int> = Map(),    // how many points of order each has raised
}

pub Question is store.Row

pub fn Question.discussion() -> Question { Question {} }

// The mover goes on speaking, so that's their first speech on the new question.
pub fn Question.moved(proposal: Proposal) -> Question {
  var question = Question { proposal }
  question.speeches[proposal.mover] = 1
  question
}

pub fn Question.join(edit self, member: Name, rules: Rules) {
  // A member joins at the back, and never has two places.
  claim @queue == if succeeds { old @queue + [member] } else { old @queue }
  claim if (old @queue).has(member) { fails }

  if @queue.has(member) { fail Refusal.already_queued }
  if (@speeches.get(member) else 0) >= rules.speeches { fail Refusal.no_speeches_left }
  @queue.push(member)
}

pub fn Question.remove(edit self, member: Name) {
  claim @queue == (old @queue).filter(name => name != member)

  @queue.retain(name => name != member)
}

pub fn Question.take_next(edit self) -> Name {
  // The next speaker is whoever has waited longest.
  claim succeeds == not (old @queue).is_empty()
  claim if succeeds { old @queue == [result] + @queue } else { @queue == old @queue }

  if @queue.is_empty() { fail Refusal.queue_empty }
  member = @queue.remove(0)
  @speeches.increment(member)
  member
}

pub fn Question.count_point(edit self, member: Name, rules: Rules) {
  if (@points.get(member) else 0) >= rules.points { fail Refusal.no_points_left }
  @points.increment(member)
}
