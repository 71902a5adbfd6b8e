// Proves that page after page of decisions gives just what one long page would.
// Nothing calls this code.
part of meeting

// Reading on from the end of a full page gives one that's 50 longer, and so on to the last.
pub fn pages_join_up(
  meeting: Meeting,
  person: Person,
  after: Bookmark,
  so_far: [Decision],
) -> List<Decision> {
  claim if meeting.is_well_numbered()
      and meeting.is_page(so_far, person, after, so_far.size)
      and not so_far.is_empty() {
    meeting.is_page(so_far + result, person, after, so_far.size + 50)
  }

  last = so_far.last() else return []
  meeting.decisions(person, Bookmark { item: last.item, line: last.line })
}

// There's only one right page of each size, so two of them begin with the same `count` decisions.
proof fn pages_are_equal(
  meeting: Meeting,
  person: Person,
  after: Bookmark,
  size: Int,
  x: [Decision],
  y: [Decision],
  count: Int,
) {
  require meeting.is_page(x, person, after, size), meeting.is_page(y, person, after, size)
  require every decision in x {
    meeting.is_in_audience(person, decision.item) and meeting.agrees_with(decision)
  }

  require every decision in y {
    meeting.is_in_audience(person, decision.item) and meeting.agrees_with(decision)
  }

  decreases count

  claim every i in 0..count { x.get(i) == y.get(i) }

  if count > 0 {
    pages_are_equal(meeting, person, after, size, x, y, count - 1)
    if x.get(count - 1) is some(next) {
      prove meeting.is_due(
        Line { item: next.item, number: next.line, event: :decided(next.outcome) },
        person,
        after,
      )
      prove y.get(count - 1) is some(other) and not precedes(next.bookmark(), other.bookmark())
    }
  }
}
