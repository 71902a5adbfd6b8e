// The debate on one item: who is waiting to speak, and who has the floor. Nothing here waits or
// reads the clock.
import server/store
import ./debate_rules { Rules }
import ./events { Ending, Event, Outcome, Proposal }
import ./people { Name }
import ./question { Question }
import ./refusal { Refusal }
import ./words { Words }

pub type Action =
  | say(Words)
  | join_queue
  | leave_queue
  | call_next
  | yield_floor
  | stop_speaker
  | move(Words)
  | amend(Words)
  | decide(Outcome)

// The member who takes an action.
pub data Actor { name: Name, is_chair: Bool }

pub data Turn { member: Name, until: Moment }
pub type Floor = free | speech(Turn)

pub type Debate {
  pub readonly rules: Rules,
  pub readonly question: Question = Question.discussion(),
  // The questions that are waiting for this one to be decided: first the discussion of the item,
  // then the motion, and then any amendments.
  pub readonly suspended: List<Question> = [],
  pub readonly floor: Floor = :free,
}

pub Debate is store.Row

pub fn Debate.new(rules: Rules) -> Debate { Debate { rules } }

pub fn Floor.turn(self) -> Turn? {
  match self {
    :free => none
    :speech(turn) => turn
  }
}

fn Debate.has_floor(self, member: Name, now: Moment) -> Bool {
  @floor.turn() is some(turn) and turn.member == member and now < turn.until
}

// Returns what to broadcast.
pub fn Debate.act(edit self, actor: Actor, action: Action, now: Moment) -> List<Event> {
  match action {
    :say(words) => @say(actor, words, now)
    :join_queue => @join_queue(actor.name)
    :leave_queue => @leave_queue(actor.name)
    :call_next => @call_next(actor, now)
    :yield_floor => @yield_floor(actor.name, now)
    :stop_speaker => @stop_speaker(actor)
    :move(words) => @move(actor.name, words, now)
    :amend(words) => @amend(actor.name, words, now)
    :decide(outcome) => @decide(actor, outcome)
  }
}

fn Debate.say(self, actor: Actor, words: Words, now: Moment) -> List<Event> {
  if not actor.is_chair and not @has_floor(actor.name, now) { fail Refusal.no_floor }
  [:said(actor.name, words)]
}

// ## The queue

fn Debate.join_queue(edit self, member: Name) -> List<Event> {
  @question.join(member, @rules)
  [:queued(member)]
}

fn Debate.leave_queue(edit self, member: Name) -> List<Event> {
  if not @question.queue.has(member) { fail Refusal.not_queued }
  @question.remove(member)
  [:unqueued(member)]
}

// Takes a member who has declared an interest out of the debate.
pub fn Debate.remove(edit self, member: Name) -> List<Event> {
  @question.remove(member)
  for edit question in @suspended { question.remove(member) }

  if @floor.turn()?.member == member { @end_turn(:left) } else { [] }
}

// ## The floor

fn Debate.call_next(edit self, actor: Actor, now: Moment) -> List<Event> {
  if not actor.is_chair { fail Refusal.not_chair }
  if @floor is not :free { fail Refusal.floor_taken }
  member = @question.take_next()
  @floor = :speech(Turn { member, until: now + Duration.from_seconds(@rules.speech_seconds) })
  [:floor(member, @rules.speech_seconds)]
}

fn Debate.yield_floor(edit self, member: Name, now: Moment) -> List<Event> {
  if not @has_floor(member, now) { fail Refusal.no_floor }
  @end_turn(:yielded)
}

fn Debate.stop_speaker(edit self, actor: Actor) -> List<Event> {
  if not actor.is_chair { fail Refusal.not_chair }
  if @floor is :free { fail Refusal.no_speaker }
  @end_turn(:stopped)
}

pub fn Debate.is_turn_overdue(self, now: Moment) -> Bool {
  @floor.turn() is some(turn) and now >= turn.until
}

pub fn Debate.end_overdue_turn(edit self, now: Moment) -> List<Event> {
  if @is_turn_overdue(now) { @end_turn(:time_up) } else { [] }
}

fn Debate.end_turn(edit self, ending: Ending) -> List<Event> {
  match replace(edit @floor, :free) {
    :free => []
    :speech(turn) => [:ended(turn.member, ending)]
  }
}

// ## Motions and amendments

fn Debate.move(edit self, mover: Name, words: Words, now: Moment) -> List<Event> {
  if not @has_floor(mover, now) { fail Refusal.no_floor }
  if not @suspended.is_empty() { fail Refusal.undecided }
  @take_up(Proposal { kind: :motion, mover, words })
}

fn Debate.amend(edit self, mover: Name, words: Words, now: Moment) -> List<Event> {
  if not @has_floor(mover, now) { fail Refusal.no_floor }
  if @suspended.is_empty() { fail Refusal.no_motion }
  pending_amendments = @suspended.size - 1
  if pending_amendments >= @rules.amendment_depth { fail Refusal.too_deep }
  @take_up(Proposal { kind: :amendment, mover, words })
}

// The mover keeps the floor, but gets no more time.
fn Debate.take_up(edit self, proposal: Proposal) -> List<Event> {
  @suspended.push(replace(edit @question, Question.moved(proposal)))
  [:moved(proposal)]
}

fn Debate.decide(edit self, actor: Actor, outcome: Outcome) -> List<Event> {
  if not actor.is_chair { fail Refusal.not_chair }
  if @floor is not :free { fail Refusal.floor_taken }
  @question = @suspended.pop() else fail Refusal.no_motion
  [:decided(outcome), :resumed(@question.queue)]
}

pub fn Debate.check_finished(self) {
  if not @suspended.is_empty() { fail Refusal.undecided }
  if @floor is not :free { fail Refusal.floor_taken }
}
