// Proves that what happens in an item makes no difference to someone who is excluded from it.
// Meetings that look alike give that person the same replies and feed, and go on looking alike.
// Nothing calls this code, and it says nothing of timing or of a failing disk.
part of meeting

// Whether two meetings differ only in items that the person is excluded from, and there only in the
// title, the debate, the transcript and who has declared an interest.
spec fn look_alike(a: Meeting, b: Meeting, person: Person) -> Bool {
  agendas_look_alike(a, b, person) and every line: Line {
    if a.is_in_audience(person, line.item) { a.has_line(line) == b.has_line(line) }
  }
}

spec fn agendas_look_alike(a: Meeting, b: Meeting, person: Person) -> Bool {
  a.chair == b.chair
    and a.debate_rules == b.debate_rules
    and a.open_item == b.open_item
    and a.items.size() == b.items.size()
    and every id: ItemId { items_look_alike(a.items.row(id), b.items.row(id), person) }
}

spec fn items_look_alike(a: Item?, b: Item?, person: Person) -> Bool {
  (some(x), some(y)) = (a, b) else return a is none and b is none
  if not x.excludes(person) { return identical(x, y) }
  y.excludes(person) and x.access == y.access and match (x.stage, y.stage) {
    (:listed, :listed) | (:closed, :closed) => true
    (:open(first), :open(second)) => first.rules == second.rules
    else => false
  }
}

spec fn Meeting.hides(self, item: ItemId?, person: Person) -> Bool {
  item is some(id) and not @is_in_audience(person, id)
}

type Reply<T> = given(T) | refused(Refusal)

fn reply<T>(ask: fn() -> T fails Refusal) -> Reply<T> {
  :given(ask() catch refusal { return :refused(refusal) })
}

// ## Replies

pub fn status_reveals_nothing(a: Meeting, b: Meeting, person: Person) -> ProofOnly<Bool> {
  claim if look_alike(a, b, person) { result }

  (first, second) = (a.status(person), b.status(person))
  proof_only(identical(first, second))
}

pub fn agenda_reveals_nothing(a: Meeting, b: Meeting, person: Person, after: ItemId) -> Bool {
  claim if look_alike(a, b, person) { result }

  (first, second) = (a.agenda(person, after), b.agenda(person, after))
  prove if look_alike(a, b, person) and first.size < second.size {
    b.is_listed(person, second[first.size])
  }

  prove if look_alike(a, b, person) and second.size < first.size {
    a.is_listed(person, first[second.size])
  }

  first == second
}

pub fn history_reveals_nothing(a: Meeting, b: Meeting, person: Person, after: Bookmark) -> Bool
    fails nothing {
  claim if look_alike(a, b, person) { result }

  first = reply(() => a.history(person, after))
  second = reply(() => b.history(person, after))
  prove if look_alike(a, b, person) and (first, second) is (:given(x), :given(y)) { x == y } by {
    if (first, second) is (:given(x), :given(y)) {
      prove if x.size < y.size { a.has_line(y[x.size]) }
      prove if y.size < x.size { b.has_line(x[y.size]) }
    }
  }

  first == second
}

pub fn decisions_reveal_nothing(a: Meeting, b: Meeting, person: Person, after: Bookmark) -> Bool {
  spec are_alike = look_alike(a, b, person) and a.is_well_numbered() and b.is_well_numbered()
  claim if are_alike { result }

  (first, second) = (a.decisions(person, after), b.decisions(person, after))
  prove if are_alike { first == second } by {
    prove every decision in second { a.agrees_with(decision) } by {
      same_transcript(a, b, decision.item, decision.line - 1)
    }

    prove a.is_page(second, person, after, 50)
    pages_are_equal(a, person, after, 50, first, second, 50)
  }

  first == second
}

proof fn same_transcript(a: Meeting, b: Meeting, id: ItemId, through: Int) {
  require a.is_well_numbered()
  require every line: Line {
    if line.item == id { a.has_line(line) == b.has_line(line) }
  }

  decreases through

  claim every number: Int { a.event_on(id, number) == b.event_on(id, number) }
  claim a.pending(id, through) == b.pending(id, through)

  if through > 0 { same_transcript(a, b, id, through - 1) }
}

// This covers all of an outsider's own commands, and anyone's that aren't about a hidden item.
pub fn refusals_reveal_nothing(
  edit a: Meeting,
  edit b: Meeting,
  outsider: Person,
  sender: Person,
  command: Command,
  now: Moment,
) -> Bool fails nothing {
  spec is_hidden = (old a).hides((old a).subject(command), outsider)
  claim if look_alike(old a, old b, outsider) and (sender == outsider or not is_hidden) { result }

  reply(() => a.run(sender, command, now)) == reply(() => b.run(sender, command, now))
}

// `AT` is passed or refused alike, whichever item it names and whichever is open.
pub fn bookmarks_reveal_nothing(a: Meeting, b: Meeting, person: Person, bookmark: Bookmark) -> Bool
    fails nothing {
  claim if look_alike(a, b, person) { result }

  reply(() => a.check_bookmark(person, bookmark)) == reply(() => b.check_bookmark(person, bookmark))
}

// ## The feed

// What the person has yet to be sent.
spec fn Meeting.backlog(self, person: Person, after: Position) -> [Entry] {
  @audible(person, Int(after), @record.size())
}

// Listeners with the same backlog get the same page and are left with the same backlog, however
// many hidden lines lie among it.
pub fn feed_reveals_nothing(
  a: Meeting,
  b: Meeting,
  person: Person,
  a_after: Position,
  b_after: Position,
) -> ProofOnly<Bool> {
  require Int(a_after) >= 0, Int(b_after) >= 0
  claim if a.backlog(person, a_after) == b.backlog(person, b_after) { result }

  (first, second) = (a.news(person, a_after), b.news(person, b_after))
  proof audible_splits(a, person, Int(a_after), Int(first.through), a.record.size())
  proof audible_splits(b, person, Int(b_after), Int(second.through), b.record.size())
  proof_only(
    first.entries == second.entries
      and a.backlog(person, first.through) == b.backlog(person, second.through)
  )
}

proof fn audible_splits(meeting: Meeting, person: Person, after: Int, middle: Int, through: Int) {
  decreases through - middle
  claim if after <= middle <= through {
    meeting.audible(person, after, through)
      == meeting.audible(person, after, middle) + meeting.audible(person, middle, through)
  }

  if middle < through { audible_splits(meeting, person, after, middle, through - 1) }
}

// ## What happens in a hidden item

spec fn is_unnoticed(before: Meeting, after: Meeting, person: Person) -> Bool {
  look_alike(before, after, person) and every position: Position {
    if Int(position) >= 0 {
      before.backlog(person, position) == after.backlog(person, position)
    }
  }
}

spec fn adds_only_hidden_lines(before: Meeting, after: Meeting, person: Person) -> Bool {
  before.record.size() <= after.record.size() and every position: Position {
    if before.record.size() < Int(position) <= after.record.size() {
      before.record.row(position) is none
        and after.record.row(position) is some(entry)
        and not after.is_entitled(person, entry)
    } else {
      identical(after.record.row(position), before.record.row(position))
    }
  }
}

proof fn hidden_lines_are_unnoticed(before: Meeting, after: Meeting, person: Person) {
  require agendas_look_alike(before, after, person), adds_only_hidden_lines(before, after, person)

  claim is_unnoticed(before, after, person)

  prove every position: Position {
    if Int(position) >= 0 {
      before.backlog(person, position) == after.backlog(person, position)
    }
  } by {
    same_audible(before, after, person, Int(position), after.record.size())
  }
}

proof fn same_audible(before: Meeting, after: Meeting, person: Person, start: Int, through: Int) {
  require agendas_look_alike(before, after, person), adds_only_hidden_lines(before, after, person)
  require through <= after.record.size()
  decreases through - start

  claim after.audible(person, start, through)
    == before.audible(person, start, min(through, before.record.size()))

  if start < through { same_audible(before, after, person, start, through - 1) }
}

// A meeting looks the same to an outsider after anything is said or done in the debate.
pub fn hidden_debate_is_unnoticed(
  edit meeting: Meeting,
  outsider: Person,
  sender: Person,
  command: Command,
  now: Moment,
) -> ProofOnly<Bool> fails nothing {
  claim result

  if command is not (:act(_) | :declare_interest(_)) { return proof_only(true) }
  before = copy meeting
  _ = meeting.run(sender, command, now) catch _ { return proof_only(true) }
  spec is_hidden = before.hides(before.subject(command), outsider)
  prove if is_hidden { is_unnoticed(before, meeting, outsider) } by {
    hidden_lines_are_unnoticed(before, meeting, outsider)
  }

  proof_only(if is_hidden { is_unnoticed(before, meeting, outsider) } else { true })
}

pub fn hidden_timer_is_unnoticed(
  edit meeting: Meeting,
  outsider: Person,
  now: Moment,
) -> ProofOnly<Bool> {
  claim result

  before = copy meeting
  meeting.end_overdue_turn(now)
  spec is_hidden = before.hides(before.open_item, outsider)
  prove if is_hidden { is_unnoticed(before, meeting, outsider) } by {
    hidden_lines_are_unnoticed(before, meeting, outsider)
  }

  proof_only(if is_hidden { is_unnoticed(before, meeting, outsider) } else { true })
}

// Whether the chair closes a hidden item or a clerk abandons it, an outsider's feed gains just the
// notice.
pub fn hidden_ending_is_just_a_notice(
  edit meeting: Meeting,
  outsider: Person,
  sender: Person,
  command: Command,
  after: Position,
  now: Moment,
) -> ProofOnly<Bool> fails nothing {
  require 0 <= Int(after) <= meeting.record.size()
  claim if (old meeting).hides(old meeting.open_item, outsider) { result }

  if command is not (:close_item | :abandon_item) { return proof_only(true) }
  id = meeting.open_item else return proof_only(true)
  before = copy meeting
  _ = meeting.run(sender, command, now) catch _ { return proof_only(true) }
  proof past_is_unchanged(before, meeting, outsider, Int(after), before.record.size())
  proof_only(
    meeting.backlog(outsider, after) == before.backlog(outsider, after) + [:notice(:closed(id))]
  )
}

proof fn past_is_unchanged(
  before: Meeting,
  after: Meeting,
  person: Person,
  start: Int,
  through: Int,
) {
  require every id: ItemId {
    after.is_in_audience(person, id) == before.is_in_audience(person, id)
  }

  require every position: Position {
    if Int(position) <= through { after.record.row(position) == before.record.row(position) }
  }

  decreases through - start

  claim after.audible(person, start, through) == before.audible(person, start, through)

  if start < through { past_is_unchanged(before, after, person, start, through - 1) }
}

// Nor can the outsider tell afterwards which of the two it was.
pub fn abandoned_looks_like_closed(
  edit a: Meeting,
  edit b: Meeting,
  outsider: Person,
  clerk: Person,
  chair: Person,
  now: Moment,
) -> ProofOnly<Bool> fails nothing {
  claim if look_alike(old a, old b, outsider) and (old a).hides(old a.open_item, outsider) {
    result
  }

  _ = a.run(clerk, :abandon_item, now) catch _ { return proof_only(true) }
  _ = b.run(chair, :close_item, now) catch _ { return proof_only(true) }
  proof_only(look_alike(a, b, outsider))
}

// ## What happens elsewhere

// The line's number is left out, since a proof can't follow the count that gives it.
spec fn entries_look_alike(a: Entry?, b: Entry?) -> Bool {
  match (a, b) {
    (some(:line(x)), some(:line(y))) => x.item == y.item and x.event == y.event
    else => a == b
  }
}

// Whether the two records have grown in the same way since they had these sizes.
spec fn added_alike(a: Meeting, a_start: Int, b: Meeting, b_start: Int) -> Bool {
  added = a.record.size() - a_start
  b.record.size() - b_start == added and every i in 1..=added {
    entries_look_alike(a.entry_at(a_start + i), b.entry_at(b_start + i))
  }
}

// Nothing hidden comes out in the debate on another item.
pub fn other_debates_reveal_nothing(
  edit a: Meeting,
  edit b: Meeting,
  outsider: Person,
  sender: Person,
  command: Command,
  now: Moment,
) -> ProofOnly<Bool> fails nothing {
  claim if look_alike(old a, old b, outsider) { result }

  if command is not (:act(_) | :declare_interest(_)) { return proof_only(true) }
  spec is_hidden = a.hides(a.subject(command), outsider)
  (a_start, b_start) = (a.record.size(), b.record.size())
  _ = a.run(sender, command, now) catch _ { return proof_only(true) }
  _ = b.run(sender, command, now) catch _ { return proof_only(true) }
  proof_only(
    is_hidden or (agendas_look_alike(a, b, outsider) and added_alike(a, a_start, b, b_start))
  )
}

// Outsiders learn when a hidden item opens, closes or becomes private, but a notice says no more.
pub fn notices_reveal_nothing(
  edit a: Meeting,
  edit b: Meeting,
  outsider: Person,
  sender: Person,
  command: Command,
  now: Moment,
) -> ProofOnly<Bool> fails nothing {
  claim if look_alike(old a, old b, outsider) { result }

  if command is :act(_) | :declare_interest(_) { return proof_only(true) }
  (a_start, b_start) = (a.record.size(), b.record.size())
  _ = a.run(sender, command, now) catch _ { return proof_only(true) }
  _ = b.run(sender, command, now) catch _ { return proof_only(true) }
  proof_only(agendas_look_alike(a, b, outsider) and added_alike(a, a_start, b, b_start))
}

pub fn timer_reveals_nothing(
  edit a: Meeting,
  edit b: Meeting,
  outsider: Person,
  now: Moment,
) -> ProofOnly<Bool> {
  claim if look_alike(old a, old b, outsider) { result }

  spec is_hidden = a.hides(a.open_item, outsider)
  (a_start, b_start) = (a.record.size(), b.record.size())
  a.end_overdue_turn(now)
  b.end_overdue_turn(now)
  proof_only(
    agendas_look_alike(a, b, outsider) and (is_hidden or added_alike(a, a_start, b, b_start))
  )
}
