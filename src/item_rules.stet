// What one change may do to an item. The saved rules ask these of every change, so they call none
// of the code that runs a debate.
import ./events { Event }
import ./item { Item }
import ./people { Name }

pub fn keeps_exclusions(earlier: Item, later: Item) -> Bool {
  (earlier.access is :public or later.access is :private)
    and earlier.interested.all(member => later.interested.has(member))
}

// ## Suspended queues

// How many questions are suspended.
fn depth(item: Item) -> Int {
  if item.stage is :open(debate) { debate.suspended.size } else { 0 }
}

// The queue for the item's discussion is at level 0, the motion's is at 1, and so on.
fn queue_at(item: Item, level: Int) -> List<Name>? {
  :open(debate) = item.stage else return none
  if level == debate.suspended.size { return debate.question.queue }
  debate.suspended.get(level)?.queue
}

// This covers each queue that is suspended before the change or after it, so it includes the
// changes that suspend one and that resume it.
pub fn keeps_suspended_queues(earlier: Item, later: Item) -> Bool {
  every level in 0..max(depth(earlier), depth(later)) { keeps_queue_at(earlier, later, level) }
}

fn keeps_queue_at(earlier: Item, later: Item, level: Int) -> Bool {
  queue = queue_at(earlier, level) else return false
  queue_at(later, level) == queue.filter(name => not later.interested.has(name))
}

// Returns the queue that a change has brought back, if it has brought one back.
pub fn resumed_queue(earlier: Item?, later: Item?) -> List<Name>? {
  (was, item) = (try earlier, try later)
  if depth(item) < depth(was) { queue_at(item, depth(item)) } else { none }
}

// Whether the events end by naming the queue that has come back, if one has, and name no other.
pub spec fn tells_of_resuming(earlier: Item, later: Item, events: [Event]) -> Bool {
  resumed = resumed_queue(earlier, later)
  (resumed is none or events.last() is some(:resumed(_))) and every event in events {
    if event is :resumed(queue) { resumed == queue }
  }
}

// `saves` is an item as it was saved, from just before an amendment or a motion to just after its
// end. Whatever happened between, the earlier queue resumes in exactly its former order, less any
// members who declared an interest meanwhile.
pub proof fn queue_resumes_in_order(saves: [Item]) {
  require saves.size >= 3
  require every i in 1..saves.size {
    keeps_suspended_queues(saves[i - 1], saves[i]) and keeps_exclusions(saves[i - 1], saves[i])
  }

  require every i in 1..saves.size - 1 { depth(saves[i]) > depth(saves[0]) }
  require depth(saves[saves.size - 1]) == depth(saves[0])

  spec last = saves[saves.size - 1]
  claim saves[0].stage is :open(before)
    and last.stage is :open(after)
    and after.question.queue == before.question.queue.filter(name => not last.interested.has(name))

  queue_waits(saves, saves.size - 1)
}

proof fn queue_waits(saves: [Item], last: Int) {
  require 1 <= last < saves.size
  require every i in 1..saves.size {
    keeps_suspended_queues(saves[i - 1], saves[i]) and keeps_exclusions(saves[i - 1], saves[i])
  }

  require every i in 1..max(last, 2) { depth(saves[i]) > depth(saves[0]) }

  claim keeps_queue_at(saves[0], saves[last], depth(saves[0]))

  prove keeps_queue_at(saves[last - 1], saves[last], depth(saves[0]))

  if last > 1 {
    queue_waits(saves, last - 1)
    waits_add_up(saves[0], saves[last - 1], saves[last], depth(saves[0]))
  }
}

proof fn waits_add_up(first: Item, second: Item, third: Item, level: Int) {
  require keeps_queue_at(first, second, level) and keeps_queue_at(second, third, level)
  require keeps_exclusions(second, third)

  claim keeps_queue_at(first, third, level)

  if queue_at(first, level) is some(queue) {
    filters_add_up(queue, second.interested, third.interested)
  }
}

proof fn filters_add_up(queue: [Name], some_gone: [Name], all_gone: [Name]) {
  require every name in some_gone { all_gone.has(name) }

  claim queue.filter(name => not some_gone.has(name)).filter(name => not all_gone.has(name))
    == queue.filter(name => not all_gone.has(name))
}
