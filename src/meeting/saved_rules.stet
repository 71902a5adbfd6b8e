// The rules that every saved change has to keep, whichever code made it.
part of meeting

pub Meeting is saved_state.Stored {
  // This runs after every change, and nothing is saved or broadcast if a rule is broken.
  fn rules(before: Meeting, after: Meeting, edit tx: saved_state.Tx) {
    now = after.last_reading.time  // `tx.now` is the machine's date, which can be set.

    record_is_fixed = after.record.all_old_rows(before.record, _ => false)
    kept_record = tx.keeps_rule("the record is never rewritten", record_is_fixed)
    proved require kept_record

    // History finds lines by their numbers. A proof can't follow the count that gives them those.
    numbers_follow = after.record.all_changes(before.record, (position, _, entry) => {
      some(:line(line)) = entry else return true
      previous = after.record.find(it => it.line, (line.item, line.number - 1))
      line.number == 1 or (previous is some((earlier, _)) and earlier < position)
    })

    tx.guard_rule("an item's lines are numbered in the order that they were said", numbers_follow)

    exclusions_stand = all_item_edits(before, after, item_rules.keeps_exclusions)
    kept_exclusions = tx.keeps_rule("nobody who was excluded is let back in", exclusions_stand)
    proved require kept_exclusions

    speakers_were_entitled = all_new_lines(before, after, line => match line.event {
      :said(speaker, _) => before.lets_speak(speaker, line.item, now)
      :moved(proposal) => before.lets_speak(proposal.mover, line.item, now)
      :interest(_) | :queued(_) | :unqueued(_) | :floor(_, _) | :point(_, _) | :ended(_, _) => true
      :decided(_) | :resumed(_) | :abandoned(_) => true
      :division(_) | :voted(_, _) | :votes(_, _) | :casting(_, _) | :inquorate => true
    })

    kept_speakers = tx.keeps_rule(
      "only the chair and the member holding the floor are broadcast",
      speakers_were_entitled,
    )
    proved require kept_speakers

    queues_are_fair = all_item_edits(before, after, item_rules.keeps_queue_order)
    kept_order = tx.keeps_rule("nobody jumps the queue", queues_are_fair)
    proved require kept_order

    chairs_were_absent = all_new_lines(before, after, line => {
      line.event is not :abandoned(_) or is_abandoned(before, after, line.item)
    })

    kept_chairs = tx.keeps_rule(
      "an item is abandoned only while its chair has an interest in it",
      chairs_were_absent,
    )
    proved require kept_chairs

    time_is_kept = all_edits_unless_abandoned(
      before,
      after,
      (was, item) => item_rules.keeps_speaking_time(was, item, now),
    )
    kept_time = tx.keeps_rule("an interrupted speaker gets their time back", time_is_kept)
    proved require kept_time

    queues_wait = all_edits_unless_abandoned(before, after, item_rules.keeps_suspended_queues)
    kept_suspended = tx.keeps_rule("a suspended queue resumes as it was", queues_wait)
    proved require kept_suspended

    resumptions_are_true = all_new_lines(before, after, line => {
      :resumed(queue) = line.event else return true
      item_rules.resumed_queue(before.items.get(line.item), after.items.get(line.item)) == queue
    })

    resumptions_are_told = after.items.all_changes(before.items, (id, earlier, later) => {
      queue = item_rules.resumed_queue(earlier, later) else return true
      after.record.get(after.last_position()) is some(:line(line))
        and line.item == id
        and line.event == :resumed(queue)
    })

    kept_resumptions = tx.keeps_rule(
      "the resumed line names the queue that resumes",
      resumptions_are_true and resumptions_are_told,
    )
    proved require kept_resumptions

    outcomes_are_true = after.record.all_changes(before.record, (position, _, entry) => {
      some(:line(line)) = entry else return true
      :decided(outcome) = line.event else return true
      item = before.items.get(line.item) else return false
      item_rules.allows_outcome(item, outcome, after.casting_vote_before(position, item))
    })

    kept_outcomes =
      tx.keeps_rule("an outcome is what the votes and the quorum allow", outcomes_are_true)
    proved require kept_outcomes

    if not tx.skips_proof {
      proved require if before.has_no_gaps() { after.has_no_gaps() }
    }
  }
}

// The feed goes through the record from 1 to its size, so an entry anywhere else would be lost.
spec fn Meeting.has_no_gaps(self) -> Bool {
  every position: Position {
    (@record.row(position) is not none) == (1 <= Int(position) <= @record.size())
  }
}

pub proof fn new_meeting_has_no_gaps() { claim Meeting {}.has_no_gaps() }

// An item that has been removed doesn't pass.
inline fn all_item_edits(before: Meeting, after: Meeting, rule: fn(Item, Item) -> Bool) -> Bool {
  after.items.all_changes(before.items, (_, earlier, later) => {
    was = earlier else return true
    later is some(item) and rule(was, item)
  })
}

inline fn all_edits_unless_abandoned(
  before: Meeting,
  after: Meeting,
  rule: fn(Item, Item) -> Bool,
) -> Bool {
  after.items.all_changes(before.items, (id, earlier, later) => {
    was = earlier else return true
    later is some(item) and (rule(was, item) or is_abandoned(before, after, id))
  })
}

// Whether the change closes an open item whose chair has an interest in it, and records that it was
// abandoned, the notice that it has closed, and nothing else.
fn is_abandoned(before: Meeting, after: Meeting, id: ItemId) -> Bool {
  was = before.items.get(id) else return false
  chair = before.chair else return false
  start = before.record.size()
  was.stage is :open(_)
    and was.interested.has(chair)
    and after.items.get(id)?.stage is some(:closed)
    and after.record.size() == start + 2
    and after.record.get(Position(start + 1)) is some(:line(line))
    and line.item == id
    and line.event is :abandoned(_)
    and after.record.get(Position(start + 2)) == :notice(:closed(id))
}

inline fn all_new_lines(before: Meeting, after: Meeting, rule: fn(Line) -> Bool) -> Bool {
  after.record.all_changes(before.record, (_, _, entry) => {
    some(:line(line)) = entry else return true
    rule(line)
  })
}

// The chair's casting vote, if that's the entry before this position.
fn Meeting.casting_vote_before(self, position: Position, item: Item) -> Side? {
  some(:line(line)) = @record.get(Position(Int(position) - 1)) else return none
  :casting(name, side) = line.event else return none
  if @chair == name and not item.interested.has(name) { side } else { none }
}

// This says what the rule means in its own words, and calls none of the commands' checks.
fn Meeting.lets_speak(self, name: Name, id: ItemId, now: Moment) -> Bool {
  item = @items.get(id) else return false
  :open(debate) = item.stage else return false
  holds_floor = match debate.floor {
    :free => false
    :speech(turn) | :point(turn, _) => turn.member == name and now < turn.until
  }

  (@chair == name or holds_floor) and not item.interested.has(name)
}
