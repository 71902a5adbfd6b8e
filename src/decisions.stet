// Lists what the council has decided. It's all read from the transcripts, so nothing more is saved.
part of meeting

pub data Totals { ayes: Int, noes: Int, abstentions: Int }

// `line` is the number of the `decided` line. There are no totals unless a count decided it.
pub data Decision { item: ItemId, line: Int, outcome: Outcome, totals: Totals?, question: Proposal }

// Returns a page of the decisions that come after line `after` of item `start`. An item that the
// person is excluded from is passed over unread, and takes up no room on the page.
pub fn Meeting.decisions(self, person: Person, start: ItemId, after: Int) -> List<Decision> {
  var page = List<Decision>()
  for row in @items.all().from(start) {
    if not row.read(item => item.admits(person)) { continue }
    id = row.key()
    var number = if id == start { after } else { 0 }
    while page.size < page_size {
      decision = @next_decision(id, number) else break
      number = decision.line
      page.push(decision)
    }

    if page.size == page_size { break }
  }

  page
}

fn Meeting.next_decision(self, id: ItemId, after: Int) -> Decision? {
  entries = @record.all_by(it => it.decided).under(id).after((id, after)).limit(1).values()
  :line(line) = try entries.first() else panic("only lines are indexed")
  :decided(outcome) = line.event else panic("only decisions are in this index")
  Decision {
    item: id,
    line: line.number,
    outcome,
    totals: @totals_before(id, line.number),
    question: @question_before(id, line.number),
  }
}

// A count records its three totals, any casting vote and its outcome, with nothing between them.
fn Meeting.totals_before(self, id: ItemId, number: Int) -> Totals? {
  is_cast = @find_line(id, number - 1)?.event is some(:casting(_, _))
  end = if is_cast { number - 1 } else { number }
  Totals {
    ayes: try @total_on(id, end - 3, :for),
    noes: try @total_on(id, end - 2, :against),
    abstentions: try @total_on(id, end - 1, :abstain),
  }
}

fn Meeting.total_on(self, id: ItemId, number: Int, choice: Choice) -> Int? {
  :votes(listed_choice, members) = (try @find_line(id, number)).event else return none
  if listed_choice == choice { members.size } else { none }
}

// The question that was being debated just before this line. Going back from there, each decision
// cancels one proposal, and it's the first that's left.
fn Meeting.question_before(self, id: ItemId, number: Int) -> Proposal {
  var at = number, unmatched = 0
  loop {
    line = @previous_question_line(id, at) else panic("a question is moved before it's decided")
    at = line.number
    if line.event is :moved(proposal) {
      if unmatched == 0 { return proposal }
      unmatched -= 1
    } else {
      unmatched += 1
    }
  }
}

// The last line before this one on which a question was moved or decided.
fn Meeting.previous_question_line(self, id: ItemId, number: Int) -> Line? {
  earlier = @record.all_by(it => it.moved_or_decided).under(id).before((id, number))
  entries = earlier.reversed().limit(1).values()
  :line(line) = try entries.first() else panic("only lines are indexed")
  line
}
