// Proves that the votes which stand are the ones that members gave, and that a count reports them
// truly. Nothing calls this code.
part of meeting

spec fn Meeting.open_vote(self, id: ItemId) -> Division? { (try @open_debate(id)).division }

// ## The standing votes

// A vote starts from nothing, and only a count ends it. Meanwhile it stays a vote on the same
// motion or amendment, and each member's standing vote is the latest that they gave.
pub fn latest_votes_stand(
  edit meeting: Meeting,
  sender: Person,
  action: Action,
  id: ItemId,
  now: Moment,
) {
  proved require meeting.open_item == id

  spec earlier = (old meeting).open_vote(id)
  claim if succeeds {
    match action {
      :divide => earlier is none and meeting.open_vote(id) is some(vote) and vote.votes.is_empty()
      :vote(choice) => earlier is some(was)
        and meeting.open_vote(id) is some(vote)
        and every name: Name {
          vote.votes.get(name)
            == if name == sender.name { some(choice) } else { was.votes.get(name) }
        }
      :count(_) => meeting.open_vote(id) is none
      else => identical(meeting.open_vote(id), earlier)
    }
  }

  claim if succeeds and meeting.open_vote(id) is not none {
    meeting.has_same_question(old meeting, id)
  }

  _ = meeting.run(sender, :act(action), now)
}

spec fn Meeting.has_same_question(self, before: Meeting, id: ItemId) -> Bool {
  before.open_debate(id) is some(was)
    and @open_debate(id) is some(debate)
    and debate.question.proposal == was.question.proposal
    and debate.suspended.size == was.suspended.size
}

pub fn interest_strikes_out_one_vote(
  edit meeting: Meeting,
  member: Person,
  id: ItemId,
  now: Moment,
) {
  claim if succeeds and (old meeting).open_vote(id) is some(was) {
    meeting.has_same_question(old meeting, id)
      and meeting.open_vote(id) is some(vote)
      and every name: Name {
        vote.votes.get(name) == if name == member.name { none } else { was.votes.get(name) }
      }
  } else if succeeds {
    meeting.open_vote(id) is none
  }

  _ = meeting.run(member, :declare_interest(id), now)
}

// No other command touches a vote, unless it abandons the item.
pub fn other_commands_leave_votes(
  edit meeting: Meeting,
  sender: Person,
  command: Command,
  id: ItemId,
  now: Moment,
) {
  spec may_touch = (old meeting).subject(command) == id
    and command is :act(_) | :declare_interest(_) | :abandon_item
  claim if succeeds and not may_touch {
    identical(meeting.open_vote(id), (old meeting).open_vote(id))
  }

  _ = meeting.run(sender, command, now)
}

pub fn timer_leaves_votes(edit meeting: Meeting, id: ItemId, now: Moment) {
  claim identical(meeting.open_vote(id), (old meeting).open_vote(id))

  meeting.end_overdue_turn(now)
}

// While a vote is open, any member without an interest can vote, whoever has the floor.
pub fn members_can_vote(
  edit meeting: Meeting,
  person: Person,
  choice: Choice,
  id: ItemId,
  now: Moment,
) {
  proved require meeting.open_item == id

  spec may_vote = person.role is :member and (old meeting).is_in_audience(person, id)
  claim succeeds == (may_vote and (old meeting).open_vote(id) is not none)
  claim if succeeds {
    meeting.has_transcribed(old meeting, id, [:voted(person.name, choice)])
  }

  _ = meeting.run(person, :act(:vote(choice)), now)
}

// ## The count

// Whether the entry is a line of the item that lists just those whose standing vote is this one,
// each of them once, and nobody who has declared an interest.
spec fn Meeting.is_total(self, entry: Entry?, id: ItemId, choice: Choice) -> Bool {
  some(:line(line)) = entry else return false
  :votes(listed_choice, names) = line.event else return false
  division = @open_vote(id) else return false
  item = @items.row(id) else return false
  line.item == id
    and listed_choice == choice
    and division.is_roll_call(choice, names)
    and every name in names { not item.interested.has(name) }
}

// A count begins with the three totals, and ends the vote. It decides the question just when enough
// votes stand. The saved rules say what the outcome has to be.
pub fn count_is_true(
  edit meeting: Meeting,
  chair: Person,
  casting: Side?,
  id: ItemId,
  now: Moment,
) {
  proved require meeting.open_item == id

  spec start = (old meeting).record.size()
  claim if succeeds {
    (old meeting).is_total(meeting.entry_at(start + 1), id, :for)
      and (old meeting).is_total(meeting.entry_at(start + 2), id, :against)
      and (old meeting).is_total(meeting.entry_at(start + 3), id, :abstain)
  }

  claim if succeeds {
    (old meeting).open_debate(id) is some(was)
      and was.division is some(division)
      and meeting.open_debate(id) is some(debate)
      and debate.division is none
      and if division.votes.size >= (was.rules.quorum else 1) {
        meeting.entry_at(meeting.record.size() - 1) is some(:line(line))
          and line.event is :decided(_)
      } else {
        meeting.record.size() == start + 4
          and meeting.entry_at(start + 4) is some(:line(line))
          and line.event is :inquorate
          and identical(debate.question, was.question)
          and identical(debate.suspended, was.suspended)
      }
  }

  // A casting vote is recorded as the chair gave it, straight after the totals.
  claim if succeeds and casting is some(side) {
    meeting.record.size() == start + 6
      and meeting.entry_at(start + 4) is some(:line(line))
      and line.event == :casting(chair.name, side)
  }

  _ = meeting.run(chair, :act(:count(casting)), now)
}
