// The public's share of the server's places. The rest are kept for the members and the clerks.

pub shared port Gallery = Seating { take_seat, release }

pub type Seating { pub readonly capacity: Size, taken: Set<Int> = Set(), last_id: Int = 0 }
  claim @taken.size <= @capacity

// However a connection ends, its seat is given up.
pub unique type Seat { id: Int } cleanup Gallery.release(id)

pub fn Seating.new(places: Size, council_size: Size) -> Seating {
  // The gallery never has a place that's needed for everyone on the council to have one.
  claim result.capacity == 0 or result.capacity + council_size <= places

  // A quarter leaves room for second connections, and for people who are still signing in.
  kept = max(places / 4, council_size)
  Seating { capacity: max(places - kept, 0) }
}

pub fn Seating.take_seat(edit self) -> Seat? {
  claim (result is none) == (old @taken.size == @capacity)

  if @taken.size == @capacity { return none }
  @last_id += 1
  @taken.add(@last_id)
  Seat { id: @last_id }
}

pub fn Seating.release(edit self, id: Int) { @taken.swap_remove(id) }
