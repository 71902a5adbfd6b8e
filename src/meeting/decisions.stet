// Lists what the council has decided. It's all read from the transcripts, so nothing more is saved.
part of meeting

pub data Totals { ayes: Int, noes: Int, abstentions: Int }

// `line` is the number of the `decided` line. There are no totals unless a count decided it.
pub data Decision { item: ItemId, line: Int, outcome: Outcome, totals: Totals?, question: Proposal }

// Returns a page of the decisions that come after the bookmark. An item that the person is excluded
// from is passed over unread, and takes up no room on the page.
pub fn Meeting.decisions(self, person: Person, after: Bookmark) -> List<Decision> {
  // Nobody is given a decision of an item that they're excluded from.
  claim every decision in result { @is_in_audience(person, decision.item) }

  // Each agrees with its transcript on the question, the outcome and the totals.
  claim if @is_well_numbered() {
    every decision in result { @agrees_with(decision) }
  }

  // They're the next ones in order, and a page is short only if it's the last.
  claim if @is_well_numbered() { @is_page(result, person, after, 50) }

  var page = List<Decision>()
  for row in @items.all().from(after.item) {
    invariant page.size < 50
    invariant every decision in page {
      @is_in_audience(person, decision.item) and precedes(after, decision.bookmark())
    }

    invariant if @is_well_numbered() {
      every decision in page { @agrees_with(decision) }
    }

    invariant every i in 0..page.size, j in 0..i {
      precedes(page[j].bookmark(), page[i].bookmark())
    }

    invariant every decision in page, later: ItemId {
      if _rest.rows_left().has(later) { decision.item < later }
    }

    invariant every line: Line {
      if @is_due(line, person, after)
          and line.number >= 1
          and not _rest.rows_left().has(line.item) {
        any decision in page { decision.item == line.item and decision.line == line.number }
      }
    }

    if not row.read(item => item.admits(person)) { continue }
    id = row.key()
    last_seen = if id == after.item { after.line } else { 0 }
    page.append(@decisions_in(id, last_seen, page_size - page.size))
    if page.size == page_size { break }
  }

  page
}

// Returns as many of an item's next decisions as there's room for.
fn Meeting.decisions_in(self, id: ItemId, after: Int, room: Size) -> List<Decision> {
  claim result.size <= room
  claim every decision in result { decision.item == id and decision.line > after }
  claim if @is_well_numbered() {
    every decision in result { @agrees_with(decision) }
  }

  claim every i in 0..result.size, j in 0..i { result[j].line < result[i].line }
  claim every line: Line {
    if @has_line(line) and line.event is :decided(_) and line.item == id and line.number > after {
      (any decision in result { decision.line == line.number })
        or (result.size == room and every decision in result { decision.line < line.number })
    }
  }

  var found = List<Decision>(), number = after
  while found.size < room {
    invariant number >= after and every decision in found { decision.line <= number }
    invariant every line: Line {
      if @has_line(line)
          and line.event is :decided(_)
          and line.item == id
          and after < line.number <= number {
        any decision in found { decision.line == line.number }
      }
    }

    line = @next_decided_line(id, number) else break
    number = line.number
    found.push(@decision_on(line))
  }

  found
}

fn Meeting.next_decided_line(self, id: ItemId, after: Int) -> Line? {
  claim if result is some(line) {
    @has_line(line) and line.item == id and line.number > after and line.event is :decided(_)
  }

  claim every other: Line {
    if @has_line(other)
        and other.item == id
        and other.number > after
        and other.event is :decided(_) {
      result is some(line) and line.number <= other.number
    }
  }

  entries = @record.all_by(it => it.decided).after((id, after)).limit(1).values()
  :line(line) = try entries.first() else panic("only lines are indexed")

  // The index has none of the item's keys before this one. Saying so keeps the proof short.
  prove every position: Position, number: Int {
    if number > after
        and line.item == id
        and @record.rows_with(it => it.decided, (id, number)).has(position) {
      line.number <= number
    }
  }

  prove every position: Position, number: Int {
    if number > after and @record.rows_with(it => it.decided, (id, number)).has(position) {
      line.item <= id
    }
  }

  if line.item == id { line } else { none }
}

fn Meeting.decision_on(self, line: Line) -> Decision {
  claim result.item == line.item and result.line == line.number
  claim if @is_well_numbered() and @has_line(line) { @agrees_with(result) }

  :decided(outcome) = line.event else panic("the line is a decision")
  Decision {
    item: line.item,
    line: line.number,
    outcome,
    totals: @totals_before(line.item, line.number),
    question: @question_before(line.item, line.number),
  }
}

// A count records its three totals, any casting vote and its outcome, with nothing between them.
fn Meeting.totals_before(self, id: ItemId, number: Int) -> Totals? {
  claim if @is_well_numbered() { @has_totals(id, number, result) }

  is_cast = @find_line(id, number - 1)?.event is some(:casting(_, _))
  end = if is_cast { number - 1 } else { number }
  Totals {
    ayes: try @total_on(id, end - 3, :for),
    noes: try @total_on(id, end - 2, :against),
    abstentions: try @total_on(id, end - 1, :abstain),
  }
}

fn Meeting.total_on(self, id: ItemId, number: Int, choice: Choice) -> Int? {
  :votes(listed_choice, members) = (try @find_line(id, number)).event else return none
  if listed_choice == choice { members.size } else { none }
}

// The question that was being debated just before this line. Going back from there, each decision
// cancels one proposal, and it's the first that's left.
fn Meeting.question_before(self, id: ItemId, number: Int) -> Proposal {
  claim if @is_well_numbered() { @pending(id, number - 1).last() == result }

  var at = number, unmatched = 0
  loop {
    invariant unmatched >= 0
    invariant if @is_well_numbered() {
      @pending(id, number - 1).last() == below_top(@pending(id, at - 1), unmatched)
    }

    line = @previous_question_line(id, at) else panic("a question is moved before it's decided")
    proof pending_stays(self, id, line.number, at - 1)
    at = line.number
    if line.event is :moved(proposal) {
      if unmatched == 0 { return proposal }
      unmatched -= 1
    } else {
      unmatched += 1
    }
  }
}

// The last line before this one on which a question was moved or decided.
fn Meeting.previous_question_line(self, id: ItemId, number: Int) -> Line? {
  claim if result is some(line) {
    @has_line(line)
      and line.item == id
      and line.number < number
      and line.event is :moved(_) | :decided(_)
  }

  claim every other: Line {
    if @has_line(other)
        and other.item == id
        and other.number < number
        and other.event is :moved(_) | :decided(_) {
      result is some(line) and other.number <= line.number
    }
  }

  earlier = @record.all_by(it => it.moved_or_decided).before((id, number))
  entries = earlier.reversed().limit(1).values()
  :line(line) = try entries.first() else panic("only lines are indexed")
  if line.item == id { line } else { none }
}
