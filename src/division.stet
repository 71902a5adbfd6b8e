// A recorded vote that is still open.
import server/store
import ./debate_rules { Quorum }
import ./events { Choice, Event, Outcome, Side }
import ./people { Name }
import ./refusal { Refusal }

pub type Division {
  pub readonly votes: Map<Name, Choice> = Map(),  // the vote that stands, for each who has one
}

pub Division is store.Row

pub fn Division.new() -> Division { Division {} }

pub fn Division.cast(edit self, member: Name, choice: Choice) { @votes[member] = choice }

pub fn Division.strike_out(edit self, member: Name) { @votes.swap_remove(member) }

// Whether the list has each member whose standing vote is this one, once, and nobody else.
pub spec fn Division.is_roll_call(self, choice: Choice, names: [Name]) -> Bool {
  names.size == @votes.count((_, vote) => vote == choice)
    and (every name: Name { names.has(name) == (@votes.get(name) == choice) })
    and every i in 0..names.size, j in 0..i { names[i] != names[j] }
}

// The members whose standing vote is this one, in byte order.
pub fn Division.voters(self, choice: Choice) -> List<Name> {
  claim @is_roll_call(choice, result)

  @votes.filter((_, vote) => vote == choice).keys().sorted()
}

pub fn Division.totals(self) -> List<Event> {
  [
    :votes(:for, @voters(:for)),
    :votes(:against, @voters(:against)),
    :votes(:abstain, @voters(:abstain)),
  ]
}

// Returns none if too few votes stand to decide anything.
pub fn Division.outcome(self, quorum: Quorum?, casting: Side?) -> Outcome? {
  is_quorate = @votes.size >= (quorum else 1)
  lead = @votes.count((_, vote) => vote is :for) - @votes.count((_, vote) => vote is :against)
  if is_quorate and lead == 0 {
    side = casting else fail Refusal.tied
    return if side is :for { :carried } else { :lost }
  }

  if casting is not none { fail Refusal.not_tied }
  if not is_quorate { return none }
  if lead > 0 { :carried } else { :lost }
}
