// Says what a right list of decisions is. It reads each transcript from its start, where the code
// reads back from a decision, and it shares none of that code.
part of meeting

// ## What a transcript says

// No two lines of an item share a number, and none is below 1. The store checks that at each
// change.
spec fn Meeting.is_well_numbered(self) -> Bool {
  every line: Line {
    if @has_line(line) { line.number >= 1 and @has_just(line) }
  }
}

spec fn Meeting.event_on(self, id: ItemId, number: Int) -> Event? {
  opaque

  claim if result is some(event) {
    Int.min_value() <= number <= Int.max_value() and @has_line(Line { item: id, number, event })
  } else {
    not @has_line_numbered(id, number)
  }

  if not (Int.min_value() <= number <= Int.max_value()) { return none }
  rows = @record.rows_with(it => it.line, (id, number))
  some(:line(line)) = rows.get(try rows.keys().first()) else return none
  line.event
}

// The motion and amendments that are pending after this line, reading from the transcript's start.
spec fn Meeting.pending(self, id: ItemId, through: Int) -> [Proposal] {
  decreases through

  if through < 1 { return [] }
  earlier = @pending(id, through - 1)
  match @event_on(id, through) {
    some(:moved(proposal)) => earlier + [proposal]
    some(:decided(_)) => earlier[..max(earlier.size - 1, 0)]
    else => earlier
  }
}

// Whether these are the totals that lead up to this line, or there are none and no count does.
spec fn Meeting.has_totals(self, id: ItemId, number: Int, totals: Totals?) -> Bool {
  first = if @event_on(id, number - 1) is some(:casting(_, _)) { number - 4 } else { number - 3 }
  match (@event_on(id, first), @event_on(id, first + 1), @event_on(id, first + 2)) {
    (some(:votes(:for, ayes)), some(:votes(:against, noes)), some(:votes(:abstain, others))) =>
      totals is some(it)
        and it.ayes == ayes.size
        and it.noes == noes.size
        and it.abstentions == others.size
    else => totals is none
  }
}

spec fn Meeting.agrees_with(self, decision: Decision) -> Bool {
  @event_on(decision.item, decision.line) == :decided(decision.outcome)
    and @pending(decision.item, decision.line - 1).last() == decision.question
    and @has_totals(decision.item, decision.line, decision.totals)
}

spec fn below_top(stack: [Proposal], depth: Int) -> Proposal? { stack.get(stack.size - 1 - depth) }

proof fn pending_stays(meeting: Meeting, id: ItemId, start: Int, through: Int) {
  require start <= through
  require every line: Line {
    if meeting.has_line(line) and line.item == id and start < line.number <= through {
      line.event is not (:moved(_) | :decided(_))
    }
  }

  decreases through - start

  claim meeting.pending(id, through) == meeting.pending(id, start)

  if start < through { pending_stays(meeting, id, start, through - 1) }
}

// ## Pages

spec fn Decision.bookmark(self) -> Bookmark { Bookmark { item: @item, line: @line } }

spec fn bookmark_of(line: Line) -> Bookmark { Bookmark { item: line.item, line: line.number } }

spec fn precedes(a: Bookmark, b: Bookmark) -> Bool {
  a.item < b.item or (a.item == b.item and a.line < b.line)
}

// Whether it's a `decided` line after the bookmark, which the person may hear.
spec fn Meeting.is_due(self, line: Line, person: Person, after: Bookmark) -> Bool {
  @has_line(line)
    and line.event is :decided(_)
    and @is_in_audience(person, line.item)
    and precedes(after, bookmark_of(line))
}

// Whether the page runs in order from the bookmark, and leaves out no line that's due, except those
// after its end when it's full.
spec fn Meeting.is_page(
  self,
  page: [Decision],
  person: Person,
  after: Bookmark,
  size: Int,
) -> Bool {
  page.size <= size
    and (every decision in page { precedes(after, decision.bookmark()) })
    and (every i in 0..page.size, j in 0..i { precedes(page[j].bookmark(), page[i].bookmark()) })
    and every line: Line {
      if @is_due(line, person, after) {
        (any decision in page { decision.item == line.item and decision.line == line.number })
          or (page.size == size
            and page.last() is some(last)
            and precedes(last.bookmark(), bookmark_of(line)))
      }
    }
}
