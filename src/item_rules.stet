// What one change may do to an item. The saved rules ask these of every change, so they call none
// of the code that runs a debate.
import ./debate { Actor, Floor }
import ./events { Event, Outcome, Side }
import ./item { Item }
import ./people { Name }

pub fn keeps_exclusions(earlier: Item, later: Item) -> Bool {
  (earlier.access is :public or later.access is :private)
    and earlier.interested.all(member => later.interested.has(member))
}

// ## The current queue and the floor

// A speech begins only for the member at the front of the queue. Otherwise, one member may join at
// the back or leave. The queue for a new question starts out empty.
pub fn keeps_queue_order(earlier: Item, later: Item) -> Bool {
  :open(debate) = later.stage else return true
  queue = debate.question.queue
  :open(was) = earlier.stage else return queue.is_empty() and debate.floor is :free
  waiting = was.question.queue
  if speech_maker(debate.floor) is some(member) and speech_maker(was.floor) != member {
    return depth(later) == depth(earlier) and waiting == [member] + queue
  }

  if depth(later) > depth(earlier) { return queue.is_empty() }
  depth(later) < depth(earlier)
    or queue == waiting
    or (queue.last() is some(newcomer) and queue == waiting + [newcomer])
    or waiting.any(leaver => queue == waiting.filter(name => name != leaver))
}

// The member whose speech is under way, even if it has been interrupted.
fn speech_maker(floor: Floor) -> Name? {
  match floor {
    :free => none
    :speech(turn) => turn.member
    :point(_, paused) => paused?.member
  }
}

// A point of order notes the time that the speaker had left, and that's the time they get back,
// up to a whole speech. Nothing else moves the end of a speech.
pub fn keeps_speaking_time(earlier: Item, later: Item, now: Moment) -> Bool {
  :open(was) = earlier.stage else return true
  speaker = speech_maker(was.floor) else return true
  :open(debate) = later.stage else return false
  if later.interested.has(speaker) { return true }
  whole_speech = Duration.from_seconds(was.rules.speech_seconds)
  match (was.floor, debate.floor) {
    (:speech(_), :free) => true
    (:speech(turn), :speech(same)) => same == turn
    (:speech(turn), :point(_, some(paused))) =>
      paused.member == speaker and paused.time_left == max(turn.until - now, 0s)
    (:point(_, paused), :point(_, still_paused)) => still_paused == paused
    (:point(_, some(paused)), :speech(turn)) =>
      turn.member == speaker and turn.until == now + min(paused.time_left, whole_speech)
    else => false
  }
}

// ## Suspended queues

// How many questions are suspended.
fn depth(item: Item) -> Int {
  if item.stage is :open(debate) { debate.suspended.size } else { 0 }
}

// The queue for the item's discussion is at level 0, the motion's is at 1, and so on.
fn queue_at(item: Item, level: Int) -> List<Name>? {
  :open(debate) = item.stage else return none
  if level == debate.suspended.size { return debate.question.queue }
  debate.suspended.get(level)?.queue
}

// This covers each queue that is suspended before the change or after it, so it includes the
// changes that suspend one and that resume it.
pub fn keeps_suspended_queues(earlier: Item, later: Item) -> Bool {
  every level in 0..max(depth(earlier), depth(later)) { keeps_queue_at(earlier, later, level) }
}

fn keeps_queue_at(earlier: Item, later: Item, level: Int) -> Bool {
  queue = queue_at(earlier, level) else return false
  queue_at(later, level) == queue.filter(name => not later.interested.has(name))
}

// Returns the queue that a change has brought back, if it has brought one back.
pub fn resumed_queue(earlier: Item?, later: Item?) -> List<Name>? {
  (was, item) = (try earlier, try later)
  if depth(item) < depth(was) { queue_at(item, depth(item)) } else { none }
}

// Whether the events end by naming the queue that has come back, if one has, and name no other.
pub spec fn tells_of_resuming(earlier: Item, later: Item, events: [Event]) -> Bool {
  resumed = resumed_queue(earlier, later)
  (resumed is none or events.last() is some(:resumed(_))) and every event in events {
    if event is :resumed(queue) { resumed == queue }
  }
}

// `saves` is an item as it was saved, from just before an amendment or a motion to just after its
// end. Whatever happened between, the earlier queue resumes in exactly its former order, less any
// members who declared an interest meanwhile.
pub proof fn queue_resumes_in_order(saves: [Item]) {
  require saves.size >= 3
  require every i in 1..saves.size {
    keeps_suspended_queues(saves[i - 1], saves[i]) and keeps_exclusions(saves[i - 1], saves[i])
  }

  require every i in 1..saves.size - 1 { depth(saves[i]) > depth(saves[0]) }
  require depth(saves[saves.size - 1]) == depth(saves[0])

  spec last = saves[saves.size - 1]
  claim saves[0].stage is :open(before)
    and last.stage is :open(after)
    and after.question.queue == before.question.queue.filter(name => not last.interested.has(name))

  queue_waits(saves, saves.size - 1)
}

// ## Outcomes

// Whether the item's current question may end this way. While a vote is open, only the outcome that
// it gives will do. With no vote, a quorum allows nothing to be carried or lost.
pub fn allows_outcome(item: Item, outcome: Outcome, casting: Side?) -> Bool {
  :open(debate) = item.stage else return false
  quorum = debate.rules.quorum
  votes = debate.division?.votes else return outcome is :withdrawn or quorum is none
  ayes = votes.count((_, vote) => vote is :for)
  noes = votes.count((_, vote) => vote is :against)
  votes.size >= (quorum else 1) and match (outcome, casting) {
    (:carried, none) => ayes > noes
    (:lost, none) => ayes < noes
    (:carried, some(:for)) | (:lost, some(:against)) => ayes == noes
    else => false
  }
}

// Whether each outcome among the events is allowed, given the event just before it.
pub spec fn tells_true_outcomes(item: Item, actor: Actor, events: [Event]) -> Bool {
  every at, event in events {
    if event is :decided(outcome) {
      match events.get(at - 1) {
        none => item.stage is :open(debate)
          and debate.division is none
          and allows_outcome(item, outcome, none)
        some(:casting(name, side)) =>
          name == actor.name and actor.is_chair and allows_outcome(item, outcome, side)
        some(_) => allows_outcome(item, outcome, none)
      }
    }
  }
}

// ## Lemmas

pub proof fn leaving_is_fair(earlier: Item, later: Item, member: Name) {
  require later.interested == earlier.interested + [member] and depth(later) == depth(earlier)
  require every level in 0..depth(earlier) {
    queue_at(earlier, level) is some(queue)
      and queue_at(later, level) == queue.filter(name => name != member)
  }

  claim keeps_suspended_queues(earlier, later)

  prove every level in 0..depth(earlier) { keeps_queue_at(earlier, later, level) } by {
    if queue_at(earlier, level) is some(queue) {
      only_leaver_goes(queue, earlier.interested, later.interested, member)
    }
  }
}

proof fn only_leaver_goes(queue: [Name], gone: [Name], now_gone: [Name], leaver: Name) {
  require now_gone == gone + [leaver], every name in gone { not queue.has(name) }

  claim queue.filter(name => name != leaver) == queue.filter(name => not now_gone.has(name))
}

proof fn queue_waits(saves: [Item], last: Int) {
  require 1 <= last < saves.size
  require every i in 1..saves.size {
    keeps_suspended_queues(saves[i - 1], saves[i]) and keeps_exclusions(saves[i - 1], saves[i])
  }

  require every i in 1..max(last, 2) { depth(saves[i]) > depth(saves[0]) }

  claim keeps_queue_at(saves[0], saves[last], depth(saves[0]))

  if last > 1 {
    queue_waits(saves, last - 1)
    waits_add_up(saves[0], saves[last - 1], saves[last], depth(saves[0]))
  }
}

proof fn waits_add_up(first: Item, second: Item, third: Item, level: Int) {
  require keeps_queue_at(first, second, level) and keeps_queue_at(second, third, level)
  require keeps_exclusions(second, third)

  claim keeps_queue_at(first, third, level)

  if queue_at(first, level) is some(queue) {
    filters_add_up(queue, second.interested, third.interested)
  }
}

proof fn filters_add_up(queue: [Name], some_gone: [Name], all_gone: [Name]) {
  require every name in some_gone { all_gone.has(name) }

  claim queue.filter(name => not some_gone.has(name)).filter(name => not all_gone.has(name))
    == queue.filter(name => not all_gone.has(name))
}
