// The debate on one item: who is waiting to speak, and who has the floor. Nothing here waits or
// reads the clock.
import server/store
import ./debate_rules { Rules }
import ./events { Ending, Event, Outcome, Proposal }
import ./people { Name }
import ./question { Question }
import ./refusal { Refusal }
import ./words { Words }

pub type Action =
  | say(Words)
  | join_queue
  | leave_queue
  | call_next
  | yield_floor
  | stop_speaker
  | raise_point
  | move(Words)
  | amend(Words)
  | decide(Outcome)

// The member who takes an action.
pub data Actor { name: Name, is_chair: Bool }

pub data Turn { member: Name, until: Moment }
pub data PausedSpeech { member: Name, time_left: Duration }
pub type Floor = free | speech(Turn) | point(Turn, paused: PausedSpeech?)

pub type Debate {
  pub readonly rules: Rules,
  pub readonly question: Question = Question.discussion(),
  // The questions that are waiting for this one to be decided: first the discussion of the item,
  // then the motion, and then any amendments.
  pub readonly suspended: List<Question> = [],
  pub readonly floor: Floor = :free,
}

pub Debate is store.Row

pub fn Debate.new(rules: Rules) -> Debate { Debate { rules } }

pub fn Floor.turn(self) -> Turn? {
  match self {
    :free => none
    :speech(turn) | :point(turn, _) => turn
  }
}

pub fn Turn.time_left(self, now: Moment) -> Duration { max(@until - now, 0s) }

// Rounds up, so that a member who may still speak is never said to have no time.
pub fn whole_seconds(time: Duration) -> Int { time.ms().ceil_div(1_000) }

fn Debate.has_floor(self, member: Name, now: Moment) -> Bool {
  @floor.turn() is some(turn) and turn.member == member and now < turn.until
}

// Returns what to broadcast.
pub fn Debate.act(edit self, actor: Actor, action: Action, now: Moment) -> List<Event> {
  match action {
    :say(words) => @say(actor, words, now)
    :join_queue => @join_queue(actor.name)
    :leave_queue => @leave_queue(actor.name)
    :call_next => @call_next(actor, now)
    :yield_floor => @yield_floor(actor.name, now)
    :stop_speaker => @stop_speaker(actor, now)
    :raise_point => @raise_point(actor.name, now)
    :move(words) => @move(actor.name, words, now)
    :amend(words) => @amend(actor.name, words, now)
    :decide(outcome) => @decide(actor, outcome)
  }
}

fn Debate.say(self, actor: Actor, words: Words, now: Moment) -> List<Event> {
  if not actor.is_chair and not @has_floor(actor.name, now) { fail Refusal.no_floor }
  [:said(actor.name, words)]
}

// ## The queue

fn Debate.join_queue(edit self, member: Name) -> List<Event> {
  @question.join(member, @rules)
  [:queued(member)]
}

fn Debate.leave_queue(edit self, member: Name) -> List<Event> {
  if not @question.queue.has(member) { fail Refusal.not_queued }
  @question.remove(member)
  [:unqueued(member)]
}

// Takes a member who has declared an interest out of the debate.
pub fn Debate.remove(edit self, member: Name, now: Moment) -> List<Event> {
  @question.remove(member)
  for edit question in @suspended { question.remove(member) }

  if @floor is :point(turn, some(paused)) and paused.member == member {
    @floor = :point(turn, none)
    return [:ended(member, :left)]
  }

  if @floor.turn()?.member == member { @end_turn(:left, now) } else { [] }
}

// ## The floor

fn Debate.call_next(edit self, actor: Actor, now: Moment) -> List<Event> {
  if not actor.is_chair { fail Refusal.not_chair }
  if @floor is not :free { fail Refusal.floor_taken }
  member = @question.take_next()
  @floor = :speech(Turn { member, until: now + Duration.from_seconds(@rules.speech_seconds) })
  [:floor(member, @rules.speech_seconds)]
}

fn Debate.yield_floor(edit self, member: Name, now: Moment) -> List<Event> {
  if not @has_floor(member, now) { fail Refusal.no_floor }
  @end_turn(:yielded, now)
}

fn Debate.stop_speaker(edit self, actor: Actor, now: Moment) -> List<Event> {
  if not actor.is_chair { fail Refusal.not_chair }
  if @floor is :free { fail Refusal.no_speaker }
  @end_turn(:stopped, now)
}

pub fn Debate.is_turn_overdue(self, now: Moment) -> Bool {
  @floor.turn() is some(turn) and now >= turn.until
}

pub fn Debate.end_overdue_turn(edit self, now: Moment) -> List<Event> {
  if @is_turn_overdue(now) { @end_turn(:time_up, now) } else { [] }
}

// A point of order takes the floor at once, and stops the clock of any speech that it interrupts.
fn Debate.raise_point(edit self, member: Name, now: Moment) -> List<Event> {
  paused: PausedSpeech? = match @floor {
    :free => none
    :speech(turn) if turn.member == member => fail Refusal.own_speech
    :speech(turn) => PausedSpeech { member: turn.member, time_left: turn.time_left(now) }
    :point(_, _) => fail Refusal.on_point
  }

  @question.count_point(member, @rules)
  @floor = :point(Turn { member, until: now + Duration.from_seconds(@rules.point_seconds) }, paused)
  [:point(member, @rules.point_seconds)]
}

fn Debate.end_turn(edit self, ending: Ending, now: Moment) -> List<Event> {
  match replace(edit @floor, :free) {
    :free => []
    :speech(turn) | :point(turn, none) => [:ended(turn.member, ending)]
    :point(turn, some(paused)) => {
      @floor = :speech(Turn { member: paused.member, until: now + paused.time_left })
      [:ended(turn.member, ending), :floor(paused.member, whole_seconds(paused.time_left))]
    }
  }
}

// ## Motions and amendments

fn Debate.move(edit self, mover: Name, words: Words, now: Moment) -> List<Event> {
  @check_may_propose(mover, now)
  if not @suspended.is_empty() { fail Refusal.undecided }
  @take_up(Proposal { kind: :motion, mover, words })
}

fn Debate.amend(edit self, mover: Name, words: Words, now: Moment) -> List<Event> {
  @check_may_propose(mover, now)
  if @suspended.is_empty() { fail Refusal.no_motion }
  pending_amendments = @suspended.size - 1
  if pending_amendments >= @rules.amendment_depth { fail Refusal.too_deep }
  @take_up(Proposal { kind: :amendment, mover, words })
}

// A point of order mustn't be a way to move something ahead of the queue.
fn Debate.check_may_propose(self, mover: Name, now: Moment) {
  if not @has_floor(mover, now) { fail Refusal.no_floor }
  if @floor is :point(_, _) { fail Refusal.on_point }
}

// The mover keeps the floor, but gets no more time.
fn Debate.take_up(edit self, proposal: Proposal) -> List<Event> {
  @suspended.push(replace(edit @question, Question.moved(proposal)))
  [:moved(proposal)]
}

fn Debate.decide(edit self, actor: Actor, outcome: Outcome) -> List<Event> {
  if not actor.is_chair { fail Refusal.not_chair }
  if @floor is not :free { fail Refusal.floor_taken }
  @question = @suspended.pop() else fail Refusal.no_motion
  [:decided(outcome), :resumed(@question.queue)]
}

pub fn Debate.check_finished(self) {
  if not @suspended.is_empty() { fail Refusal.undecided }
  if @floor is not :free { fail Refusal.floor_taken }
}
