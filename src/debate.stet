// The debate on one item: who is waiting to speak, who has the floor, and any vote that's open.
// Nothing here waits or reads the clock.
import server/store
import ./debate_rules { Rules }
import ./division { Division }
import ./events { Choice, Ending, Event, Outcome, Proposal, Side }
import ./older_turns
import ./people { Name }
import ./question { Question }
import ./refusal { Refusal }
import ./words { Words }

pub type Action =
  | say(Words)
  | join_queue
  | leave_queue
  | call_next
  | yield_floor
  | stop_speaker
  | raise_point
  | move(Words)
  | amend(Words)
  | decide(Outcome)
  | divide
  | vote(Choice)
  | count(casting: Side?)

// The member who takes an action.
pub data Actor { name: Name, is_chair: Bool }

pub data Turn { member: Name, until: Moment }
pub data PausedSpeech { member: Name, time_left: Duration }
pub type Floor = free | speech(Turn) | point(Turn, paused: PausedSpeech?)

pub type Debate {
  pub readonly rules: Rules,
  pub readonly question: Question = Question.discussion(),
  // The questions that are waiting for this one to be decided: first the discussion of the item,
  // then the motion, and then any amendments.
  pub readonly suspended: List<Question> = [],
  pub readonly floor: Floor = :free,
  pub readonly division: Division? = none,  // the vote on `question`, while one is open
}
  // Nobody interrupts their own speech.
  claim if @floor is :point(turn, some(paused)) { turn.member != paused.member }

  // A vote is on a motion or an amendment, and nobody is making a speech in which to move another.
  claim if @division is not none {
    not @suspended.is_empty() and @floor is :free | :point(_, none)
  }

pub Debate is store.Row

pub fn Debate.new(rules: Rules) -> Debate { Debate { rules } }

pub fn Floor.turn(self) -> Turn? {
  match self {
    :free => none
    :speech(turn) | :point(turn, _) => turn
  }
}

pub fn Turn.time_left(self, now: Moment) -> Duration { max(@until - now, 0s) }

// Rounds up, so that a member who may still speak is never said to have no time.
pub fn whole_seconds(time: Duration) -> Int { time.ms().ceil_div(1_000) }

fn Debate.has_floor(self, member: Name, now: Moment) -> Bool {
  @floor.turn() is some(turn) and turn.member == member and now < turn.until
}

// The claims use this and not `has_floor`, so that they don't share a slip in it.
pub spec fn Floor.is_held_by(self, member: Name, now: Moment) -> Bool {
  match self {
    :free => false
    :speech(turn) | :point(turn, _) => turn.member == member and now < turn.until
  }
}

pub spec fn Debate.is_within_time_limits(self, now: Moment) -> Bool {
  match @floor {
    :free => true
    :speech(turn) => turn.until - now <= Duration.from_seconds(@rules.speech_seconds)
    :point(turn, _) => turn.until - now <= Duration.from_seconds(@rules.point_seconds)
  }
}

// Whether it has the same turn on the same question, and no vote has begun or ended.
pub spec fn Debate.has_stood_still(self, was: Debate) -> Bool {
  @floor == was.floor
    and @question.proposal == was.question.proposal
    and @suspended.size == was.suspended.size
    and (@division is none) == (was.division is none)
}

// The member whose speech is under way, even if it has been interrupted.
spec fn Floor.speech_maker(self) -> Name? {
  match self {
    :free => none
    :speech(turn) => turn.member
    :point(_, paused) => paused?.member
  }
}

// Whether the member is in any queue, has the floor, is waiting to get it back, or has a vote.
pub fn Debate.involves(self, member: Name) -> Bool {
  @question.queue.has(member)
    or @suspended.any(question => question.queue.has(member))
    or @floor.turn()?.member == member
    or (@floor is :point(_, some(paused)) and paused.member == member)
    or (@division is some(division) and division.votes.has(member))
}

// Returns what to broadcast.
pub fn Debate.act(edit self, actor: Actor, action: Action, now: Moment) -> List<Event> {
  spec may_speak = actor.is_chair or (old @floor).is_held_by(actor.name, now)

  // Only the chair and the member holding the floor are broadcast, and only in their own names.
  claim if succeeds {
    every event in result {
      if event.author() is some(name) { name == actor.name and may_speak }
    }
  }

  // That claim would be empty if `author` missed the events that carry words.
  claim if succeeds and action is :say(_) | :move(_) | :amend(_) {
    result is [event] and event.author() == actor.name
  }

  // Those two can always speak, and their words aren't altered.
  claim if action is :say(words) {
    succeeds == may_speak and if succeeds { result == [:said(actor.name, words)] }
  }

  // Only a member who is making a speech can propose anything, and their words aren't altered.
  claim if succeeds and action is :move(words) | :amend(words) {
    old @floor is :speech(turn)
      and turn.member == actor.name
      and now < turn.until
      and result is [:moved(proposal)]
      and proposal.mover == actor.name
      and proposal.words == words
      and @question.proposal == proposal
  }

  // Only the chair calls a speaker, stops one, decides a question, or opens or counts a vote.
  claim if succeeds and action is :call_next | :stop_speaker | :decide(_) | :divide | :count(_) {
    actor.is_chair
  }

  // A proposal suspends the question as it stands, a decision brings back the last one that was
  // suspended, and nothing else touches them.
  claim if succeeds {
    match action {
      :move(_) | :amend(_) => identical(@suspended, old @suspended + [old @question])
      :decide(_) => identical(old @suspended, @suspended + [@question])
      :count(_) if result.last() != :inquorate =>
        identical(old @suspended, @suspended + [@question])
      else => identical(@suspended, old @suspended)
    }
  }

  // Nobody jumps the queue, or moves anyone else in it.
  claim if succeeds {
    match action {
      :join_queue => @question.queue == old @question.queue + [actor.name]
      :leave_queue => @question.queue == (old @question.queue).filter(name => name != actor.name)
      :call_next =>
        @floor is :speech(turn) and old @question.queue == [turn.member] + @question.queue
      :move(_) | :amend(_) => @question.queue.is_empty()
      :decide(_) => true
      :count(_) if result.last() != :inquorate => true
      else => @question.queue == old @question.queue
    }
  }

  // A speech only ever begins with the chair's call.
  claim if @floor.speech_maker() is some(member) and (old @floor).speech_maker() != member {
    action is :call_next and actor.is_chair
  }

  // A turn is cut short only by its holder, the chair or a point of order.
  claim if succeeds {
    match action {
      :yield_floor => (old @floor).is_held_by(actor.name, now)
      :call_next => old @floor is :free
      :stop_speaker | :raise_point => true
      :say(_) | :join_queue | :leave_queue | :move(_) | :amend(_) | :decide(_) =>
        @floor == old @floor
      :divide | :vote(_) | :count(_) => @floor == old @floor
    }
  }

  // A turn gets the time that the rules allow, and the audience is told whose it is.
  claim if succeeds and action is :call_next {
    @floor is :speech(turn)
      and turn.until == now + Duration.from_seconds(@rules.speech_seconds)
      and result == [:floor(turn.member, @rules.speech_seconds)]
  }

  claim if succeeds and action is :raise_point {
    @floor is :point(turn, _)
      and turn
        == Turn { member: actor.name, until: now + Duration.from_seconds(@rules.point_seconds) }
      and result == [:point(actor.name, @rules.point_seconds)]
  }

  claim if (old self).is_within_time_limits(now) { @is_within_time_limits(now) }

  claim if succeeds {
    @has_stood_still(old self) or result.any(event => event.is_landmark())
  }

  // A member who isn't in the debate can only be brought into it by themselves.
  claim every other: Name {
    if other != actor.name and @involves(other) { (old self).involves(other) }
  }

  match action {
    :say(words) => @say(actor, words, now)
    :join_queue => @join_queue(actor.name)
    :leave_queue => @leave_queue(actor.name)
    :call_next => @call_next(actor, now)
    :yield_floor => @yield_floor(actor.name, now)
    :stop_speaker => @stop_speaker(actor, now)
    :raise_point => @raise_point(actor.name, now)
    :move(words) => @move(actor.name, words, now)
    :amend(words) => @amend(actor.name, words, now)
    :decide(outcome) => @decide(actor, outcome)
    :divide => @divide(actor)
    :vote(choice) => @vote(actor.name, choice)
    :count(casting) => @count(actor, casting)
  }
}

fn Debate.say(self, actor: Actor, words: Words, now: Moment) -> List<Event> {
  if not actor.is_chair and not @has_floor(actor.name, now) { fail Refusal.no_floor }
  [:said(actor.name, words)]
}

// ## The queue

fn Debate.join_queue(edit self, member: Name) -> List<Event> {
  @question.join(member, @rules)
  [:queued(member)]
}

fn Debate.leave_queue(edit self, member: Name) -> List<Event> {
  if not @question.queue.has(member) { fail Refusal.not_queued }
  @question.remove(member)
  [:unqueued(member)]
}

// Takes a member who has declared an interest out of the debate.
pub fn Debate.remove(edit self, member: Name, now: Moment) -> List<Event> {
  claim every other: Name {
    if @involves(other) { other != member and (old self).involves(other) }
  }

  claim every event in result { event.author() is none }
  claim if (old self).is_within_time_limits(now) { @is_within_time_limits(now) }
  claim @has_stood_still(old self) or result.any(event => event.is_landmark())

  // Everyone else keeps their order, in every queue.
  claim @question.queue == (old @question.queue).filter(name => name != member)
  claim @suspended.size == old @suspended.size
  claim every i, question in @suspended {
    question.queue == (old @suspended)[i].queue.filter(name => name != member)
  }

  @question.remove(member)
  for edit question in @suspended { question.remove(member) }
  if edit @division is some(division) { division.strike_out(member) }

  if @floor is :point(turn, some(paused)) and paused.member == member {
    @floor = :point(turn, none)
    return [:ended(member, :left)]
  }

  if @floor.turn()?.member == member { @end_turn(:left, now) } else { [] }
}

// ## The floor

fn Debate.check_chair_and_free_floor(self, actor: Actor) {
  if not actor.is_chair { fail Refusal.not_chair }
  if @floor is not :free { fail Refusal.floor_taken }
}

// While a vote is open, the chair can only go on by counting it.
fn Debate.check_may_proceed(self, actor: Actor) {
  @check_chair_and_free_floor(actor)
  if @division is not none { fail Refusal.voting }
}

fn Debate.call_next(edit self, actor: Actor, now: Moment) -> List<Event> {
  @check_may_proceed(actor)
  member = @question.take_next()
  @floor = :speech(Turn { member, until: now + @rules.speech_time() })
  [:floor(member, @rules.speech_seconds)]
}

fn Debate.yield_floor(edit self, member: Name, now: Moment) -> List<Event> {
  if not @has_floor(member, now) { fail Refusal.no_floor }
  @end_turn(:yielded, now)
}

fn Debate.stop_speaker(edit self, actor: Actor, now: Moment) -> List<Event> {
  if not actor.is_chair { fail Refusal.not_chair }
  if @floor is :free { fail Refusal.no_speaker }
  @end_turn(:stopped, now)
}

pub fn Debate.is_turn_overdue(self, now: Moment) -> Bool {
  @floor.turn() is some(turn) and now >= turn.until
}

pub fn Debate.end_overdue_turn(edit self, now: Moment) -> List<Event> {
  claim identical(@question, old @question) and identical(@suspended, old @suspended)
  claim every event in result { event.author() is none }

  // A turn is ended once its time is up, and never sooner.
  claim if old @floor is :speech(turn) | :point(turn, _) and turn.until <= now {
    result.first() == :ended(turn.member, :time_up) and @floor.turn()?.member != turn.member
  } else {
    result.is_empty() and @floor == old @floor
  }

  if @is_turn_overdue(now) { @end_turn(:time_up, now) } else { [] }
}

// A point of order takes the floor at once, and stops the clock of any speech that it interrupts.
fn Debate.raise_point(edit self, member: Name, now: Moment) -> List<Event> {
  claim if succeeds and old @floor is :speech(turn) and now < turn.until {
    @floor is :point(_, some(speech))
      and speech.member == turn.member
      and speech.time_left == turn.until - now
  }

  paused: PausedSpeech? = match @floor {
    :free => none
    :speech(turn) if turn.member == member => fail Refusal.own_speech
    :speech(turn) => PausedSpeech { member: turn.member, time_left: turn.time_left(now) }
    :point(_, _) => fail Refusal.on_point
  }

  @question.count_point(member, @rules)
  @floor = :point(Turn { member, until: now + @rules.point_time() }, paused)
  [:point(member, @rules.point_seconds)]
}

fn Debate.end_turn(edit self, ending: Ending, now: Moment) -> List<Event> {
  // However a point of order ends, the member it interrupted gets the time that they had left.
  claim if old @floor is :point(_, some(paused)) {
    @floor is :speech(turn)
      and turn.member == paused.member
      and turn.until == now + min(paused.time_left, Duration.from_seconds(@rules.speech_seconds))
  } else {
    @floor is :free
  }

  match replace(edit @floor, :free) {
    :free => []
    :speech(turn) | :point(turn, none) => [:ended(turn.member, ending)]
    :point(turn, some(paused)) => {
      time_left = older_turns.time_owed(paused, @rules)
      @floor = :speech(Turn { member: paused.member, until: now + time_left })
      [:ended(turn.member, ending), :floor(paused.member, whole_seconds(time_left))]
    }
  }
}

// ## Motions and amendments

fn Debate.move(edit self, mover: Name, words: Words, now: Moment) -> List<Event> {
  @check_may_propose(mover, now)
  if not @suspended.is_empty() { fail Refusal.undecided }
  @take_up(Proposal { kind: :motion, mover, words })
}

fn Debate.amend(edit self, mover: Name, words: Words, now: Moment) -> List<Event> {
  @check_may_propose(mover, now)
  @check_has_motion()
  pending_amendments = @suspended.size - 1
  if pending_amendments >= @rules.amendment_depth { fail Refusal.too_deep }
  @take_up(Proposal { kind: :amendment, mover, words })
}

fn Debate.check_has_motion(self) {
  if @suspended.is_empty() { fail Refusal.no_motion }
}

// A point of order mustn't be a way to move something ahead of the queue.
fn Debate.check_may_propose(self, mover: Name, now: Moment) {
  if not @has_floor(mover, now) { fail Refusal.no_floor }
  if @floor is :point(_, _) { fail Refusal.on_point }
}

// The mover keeps the floor, but gets no more time.
fn Debate.take_up(edit self, proposal: Proposal) -> List<Event> {
  @suspended.push(replace(edit @question, Question.moved(proposal)))
  [:moved(proposal)]
}

fn Debate.decide(edit self, actor: Actor, outcome: Outcome) -> List<Event> {
  @check_may_proceed(actor)
  @check_has_motion()
  if @rules.quorum is not none and outcome is not :withdrawn { fail Refusal.vote_required }
  @end_question(outcome)
}

fn Debate.end_question(edit self, outcome: Outcome) -> List<Event> {
  proved require @division is none and not @suspended.is_empty()

  @question = @suspended.remove(@suspended.size - 1)
  [:decided(outcome), :resumed(@question.queue)]
}

pub fn Debate.check_finished(self) {
  if not @suspended.is_empty() { fail Refusal.undecided }
  if @floor is not :free { fail Refusal.floor_taken }
}

// ## Voting

fn Debate.divide(edit self, actor: Actor) -> List<Event> {
  @check_may_proceed(actor)
  @check_has_motion()
  @division = Division()
  [:division(actor.name)]
}

fn Debate.vote(edit self, member: Name, choice: Choice) -> List<Event> {
  edit division = @division else fail Refusal.no_vote
  division.cast(member, choice)
  [:voted(member, choice)]
}

fn Debate.count(edit self, actor: Actor, casting: Side?) -> List<Event> {
  @check_chair_and_free_floor(actor)
  division = @division else fail Refusal.no_vote
  outcome = division.outcome(@rules.quorum, casting)
  var events = division.totals()
  @division = none
  if casting is some(side) { events.push(:casting(actor.name, side)) }
  events + if outcome is some(decided) { @end_question(decided) } else { [:inquorate] }
}
