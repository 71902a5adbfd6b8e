// Proves that the meeting can always get past an item, and that a clerk can't abuse the way out.
// Nothing calls this code.
part of meeting

// No command of a clerk's touches a debate whose chair can act, or records a decision.
pub fn clerks_decide_nothing(edit meeting: Meeting, clerk: Person, command: Command, now: Moment) {
  proved require clerk.role is :clerk

  claim every id: ItemId {
    if succeeds and (old meeting).is_open(id) and not (old meeting).lacks_chair(id) {
      identical(meeting.items.row(id)?.stage, (old meeting).items.row(id)?.stage)
    }
  }

  claim every line: Line {
    if succeeds and meeting.has_line(line) and not (old meeting).has_line(line) {
      line.event is :abandoned(_)
    }
  }

  _ = meeting.run(clerk, command, now)
}

// The clerk puts any member in the chair. If they have an interest, the clerk abandons the item.
// Otherwise they count any vote, wind up the debate and close it. No step is refused.
pub fn open_item_can_be_ended(
  edit meeting: Meeting,
  clerk: Person,
  member: Person,
  id: ItemId,
  now: Moment,
) {
  proved require clerk.role is :clerk and member.role is :member
  proved require meeting.open_item == id and meeting.is_open(id)
  proved require meeting.is_in_audience(clerk, id)

  claim succeeds and meeting.open_item is none

  _ = meeting.run(clerk, :appoint_chair(member.name), now)
  if meeting.items.get(id) is some(item) and item.interested.has(member.name) {
    _ = meeting.run(clerk, :abandon_item, now)
  } else {
    wind_up(edit meeting, member, id, now)
  }
}

spec fn Meeting.is_run_by(self, chair: Person, id: ItemId) -> Bool {
  chair.role is :member
    and @chair == chair.name
    and @open_item == id
    and @is_open(id)
    and @is_in_audience(chair, id)
}

fn wind_up(edit meeting: Meeting, chair: Person, id: ItemId, now: Moment) {
  proved require meeting.is_run_by(chair, id)

  claim succeeds and meeting.open_item is none

  stop: Command = :act(:stop_speaker)
  if meeting.debate_on(id).floor is :point(_, _) { _ = meeting.run(chair, stop, now) }
  if meeting.debate_on(id).floor is :speech(_) { _ = meeting.run(chair, stop, now) }

  count_any_vote(edit meeting, chair, id, now)

  pending = meeting.debate_on(id).suspended.size
  for decided in 0..pending {
    invariant meeting.is_run_by(chair, id) and meeting.debate_on(id).floor is :free
    invariant meeting.debate_on(id).division is none
    invariant meeting.debate_on(id).suspended.size == pending - decided

    _ = meeting.run(chair, :act(:decide(:withdrawn)), now)
  }

  _ = meeting.run(chair, :close_item, now)
}

// However the votes stand, the chair can end a vote once the floor is free.
fn count_any_vote(edit meeting: Meeting, chair: Person, id: ItemId, now: Moment) {
  proved require meeting.is_run_by(chair, id) and meeting.debate_on(id).floor is :free

  claim succeeds and meeting.is_run_by(chair, id)
  claim meeting.debate_on(id).floor is :free and meeting.debate_on(id).division is none

  debate = meeting.debate_on(id)
  division = debate.division else return
  casting: Side? = if is_tied(division, debate.rules) { :against } else { none }
  _ = meeting.run(chair, :act(:count(casting)), now)
}

fn is_tied(division: Division, rules: Rules) -> Bool {
  _ = division.outcome(rules.quorum, none) catch _ { return true }
  false
}

fn Meeting.debate_on(self, id: ItemId) -> Debate {
  some(:open(debate)) = @items.get(id)?.stage else panic("the item is open")
  debate
}

// With no item open, the chair can open any that's still to come and that they have no interest in.
pub fn next_item_can_be_opened(edit meeting: Meeting, chair: Person, id: ItemId, now: Moment) {
  proved require chair.role is :member and meeting.chair == chair.name
  proved require meeting.open_item is none and meeting.debate_rules is not none
  proved require meeting.items.row(id)?.stage is some(:listed) and meeting.is_in_audience(chair, id)

  claim succeeds and meeting.is_run_by(chair, id)

  _ = meeting.run(chair, :open_item(id), now)
}
