// What the broker broadcasts and records.
import ./debate_rules { Rules }
import ./item { ItemId }
import ./people { Name }
import ./words { Words }

// Something that happened within an item. It goes only to that item's audience.
pub type Event =
  | said(speaker: Name, words: Words)
  | interest(member: Name)
  | queued(member: Name)
  | unqueued(member: Name)
  | floor(member: Name, seconds: Int)
  | point(member: Name, seconds: Int)
  | ended(member: Name, ending: Ending)
  | moved(Proposal)
  | decided(Outcome)
  | resumed(queue: List<Name>)
  | abandoned(clerk: Name)
  | division(chair: Name)
  | voted(member: Name, choice: Choice)
  | votes(choice: Choice, members: List<Name>)
  | casting(chair: Name, side: Side)
  | inquorate

pub type ProposalKind = motion | amendment
pub data Proposal { kind: ProposalKind, mover: Name, words: Words }
pub type Outcome = carried | lost | withdrawn
pub type Choice = for | against | abstain
pub type Side = Choice where it is not :abstain  // A casting vote has to break the tie.

// Why a member's turn ended.
pub type Ending = yielded | stopped | time_up | left

// News of the meeting itself. It goes to everyone, so it must never hold anybody's words.
pub type Notice = chair(Name) | rules(Rules) | opened(ItemId) | closed(ItemId) | private(ItemId)

// A line of an item's transcript. Each item numbers its own from 1, so that the numbers say nothing
// about any other item.
pub data Line { item: ItemId, number: Int, event: Event }

pub type Entry = notice(Notice) | line(Line)

// Returns whose words the event carries, if it carries any. The saved rule on who is broadcast
// works that out for itself, so that one slip can't empty both it and the claims.
pub spec fn Event.author(self) -> Name? {
  match self {
    :said(speaker, _) => speaker
    :moved(proposal) => proposal.mover
    :interest(_) | :queued(_) | :unqueued(_) | :floor(_, _) | :point(_, _) | :ended(_, _) => none
    :decided(_) | :resumed(_) | :abandoned(_) => none
    :division(_) | :voted(_, _) | :votes(_, _) | :casting(_, _) | :inquorate => none
  }
}

// Whether it's one of the lines that README.md says `AT` looks for. The code has its own list in
// `counts_as_landmark`, so that one slip can't change both it and the claims.
pub spec fn Event.is_landmark(self) -> Bool {
  self is :floor(_, _) | :point(_, _) | :ended(_, _) | :moved(_) | :decided(_)
    or self is :division(_) | :inquorate
}
