// These tests break each of the store's rules on purpose, which the commands never do.
import ./debate_rules { Quorum }
import ./events { Choice, Outcome, Proposal, ProposalKind }
import ./output

const now = Moment.epoch()

fn clerk() -> Person { Person { name: "cleo", role: :clerk } }
fn member(name: Name) -> Person { Person { name, role: :member } }

fn Meeting.play(edit self, steps: [(Name, Action)]) {
  for (name, action) in steps { _ = @run(member(name), :act(action), now) }
}

// The mayor is chairing item 1, which is private. Ann has declared an interest in it, and Bob has
// the floor.
fn sitting(quorum: Quorum? = none) -> Meeting {
  rules = Rules { speech_seconds: 60, speeches: 1, amendment_depth: 1, point_seconds: 9, points: 1 }
  var meeting = Meeting.new()
  _ = meeting.run(clerk(), :appoint_chair("mayor"), now)
  _ = meeting.run(clerk(), :set_rules(Rules { ..rules, quorum }), now)
  _ = meeting.run(clerk(), :add_item(:private, "Depot"), now)
  _ = meeting.run(member("mayor"), :open_item(ItemId(1)), now)
  _ = meeting.run(member("ann"), :declare_interest(ItemId(1)), now)
  meeting.play([("bob", :join_queue), ("mayor", :call_next)])
  meeting
}

// Returns the name of the rule that refuses this edit, if one does.
fn rule_against(before: Meeting, make_edit: fn(edit Meeting)) -> Text? {
  var after = copy before, tx = saved_state.fake_tx("", now)
  make_edit(edit after)
  saved_state.run_rules(before, after, edit tx)
  tx.broken_rule.map(broken => "{broken.text()}")
}

fn is_allowed(make_edit: fn(edit Meeting)) -> Bool { rule_against(sitting(), make_edit) is none }

fn words_of(name: Name, kind: ProposalKind?) -> Event {
  if kind is some(it) {
    :moved(Proposal { kind: it, mover: name, words: "a" })
  } else {
    :said(name, "a")
  }
}

test "words of any kind are saved only for the chair and the member holding the floor" {
  kind = each<ProposalKind?>(none, :motion, :amendment)
  expect is_allowed(meeting => {
    meeting.transcribe(ItemId(1), [words_of("mayor", kind), words_of("bob", kind)])
  })

  (name, item) = each<(Name, Int)>(("cy", 1), ("ann", 1), ("bob", 2))
  expect rule_against(sitting(), meeting => meeting.transcribe(ItemId(item), [
    words_of(name, kind),
  ])) == "only the chair and the member holding the floor are broadcast"
}

test "the record can't be rewritten" {
  expect not is_allowed(meeting => meeting.record.put(Position(1), :notice(:chair("ann"))))
}

test "an item's lines can't be numbered out of order" {
  line = Line { item: ItemId(1), number: 4, event: :said("mayor", "a") }
  expect is_allowed(meeting => meeting.append(:line(line)))
  numbers: List<Int> = each([0], [5], [5, 4])
  expect rule_against(sitting(), meeting => {
    for number in numbers { meeting.append(:line(Line { ..line, number })) }
  }) == "an item's lines are numbered in the order that they were said"
}

test "an exclusion can't be lifted" {
  expect not is_allowed(meeting => meeting.items.put(ItemId(1), Item("Depot", :private)))
  expect not is_allowed(meeting => {
    var item = Item("Depot", :public)
    _ = item.declare_interest("ann", Moment.epoch())
    meeting.items.put(ItemId(1), item)
  })
}

// Saves item 1 as it would be after these steps, and records nothing.
fn Meeting.swap_item(edit self, steps: [(Name, Action)]) {
  var other = sitting()
  other.play(steps)
  @items.put(ItemId(1), other.items.get(ItemId(1)) else panic("item 1 is on the agenda"))
}

test "nobody can jump the queue, or get a speech from outside it" {
  var before = sitting()
  before.play([("cy", :join_queue), ("di", :join_queue), ("bob", :yield_floor)])
  steps: List<(Name, Action)> = each(
    [("di", :join_queue), ("cy", :join_queue), ("bob", :yield_floor)],
    [("mayor", :join_queue), ("cy", :join_queue), ("di", :join_queue), ("bob", :yield_floor)],
    [("di", :join_queue), ("cy", :join_queue), ("bob", :yield_floor), ("mayor", :call_next)],
    [("cy", :join_queue), ("di", :join_queue)],
    [("bob", :yield_floor)],
  )
  expect rule_against(before, meeting => meeting.swap_item(steps)) == "nobody jumps the queue"
}

test "a speaker can't gain or lose time by a point of order" {
  (lateness, rule) =
    each<(Duration, Text?)>((0s, none), (1s, some("an interrupted speaker gets their time back")))
  expect rule == rule_against(sitting(), meeting => {
    _ = meeting.run(member("cy"), :act(:raise_point), now + lateness)
  })

  var interrupted = sitting()
  interrupted.play([("cy", :raise_point)])
  expect rule == rule_against(interrupted, meeting => {
    _ = meeting.run(member("cy"), :act(:yield_floor), now + lateness)
  })
}

test "a speaker can't lose the floor by a point of order" {
  var interrupted = sitting()
  interrupted.play([("cy", :raise_point)])
  expect rule_against(interrupted, meeting => meeting.swap_item([("bob", :yield_floor)]))
    == "an interrupted speaker gets their time back"
}

// Bob moves a motion, and then an amendment while these members wait to speak on the motion.
fn amendment(waiting: [Name]) -> List<(Name, Action)> {
  var steps: List<(Name, Action)> = [("bob", :move("Sell it"))]
  for name in waiting { steps.push((name, :join_queue)) }
  steps.push(("bob", :amend("Lease it")))
  steps.push(("bob", :yield_floor))
  steps
}

fn during_amendment() -> Meeting {
  var meeting = sitting()
  meeting.play(amendment(["cy", "di"]))
  meeting
}

test "a suspended queue can't be changed, while it waits or as it resumes" {
  waiting: List<Name> = each(["di", "cy"], ["cy"], ["cy", "di", "mayor"])
  ending: List<(Name, Action)> = each([], [("mayor", :decide(:lost))])
  expect rule_against(during_amendment(), meeting => meeting.swap_item(amendment(waiting) + ending))
    == "a suspended queue resumes as it was"
}

test "a queue can't resume unannounced, or be announced wrongly" {
  rule = "the resumed line names the queue that resumes"
  decided = amendment(["cy", "di"]) + [("mayor", :decide(:lost))]
  for (queue, objection) in [(["cy", "di"], none), (["di", "cy"], some(rule))] {
    expect objection == rule_against(during_amendment(), meeting => {
      meeting.swap_item(decided)
      meeting.transcribe(ItemId(1), [:resumed(queue.map(name => Name(name)))])
    })
  }

  expect rule_against(during_amendment(), meeting => meeting.swap_item(decided)) == rule
  expect rule_against(during_amendment(), meeting => meeting.transcribe(ItemId(1), [:resumed([])]))
    == rule
}

// Closes item 1 as it stands, and records these events and the notice.
fn Meeting.cut_off(edit self, events: [Event]) {
  var item = @items.get(ItemId(1)) else panic("item 1 is on the agenda")
  item.abandon() catch _ { panic("item 1 is open") }
  @items.put(ItemId(1), item)
  @transcribe(ItemId(1), events)
  @announce(:closed(ItemId(1)))
}

test "a debate is cut off only while its chair has an interest, and the record has to say so" {
  abandoned: Event = :abandoned("cleo")
  rule = "an item is abandoned only while its chair has an interest in it"
  for (chaired, objection) in [
    (sitting(), "an interrupted speaker gets their time back"),
    (during_amendment(), "a suspended queue resumes as it was"),
  ] {
    expect rule_against(chaired, meeting => meeting.cut_off([abandoned])) == rule
    expect rule_against(chaired, meeting => meeting.cut_off([])) == objection

    var stuck = copy chaired
    _ = stuck.run(clerk(), :appoint_chair("ann"), now)
    expect rule_against(stuck, meeting => meeting.cut_off([abandoned])) is none
    expect rule_against(stuck, meeting => meeting.cut_off([])) == objection
    expect rule_against(stuck, meeting => meeting.cut_off([:decided(:lost), abandoned])) == rule
    expect rule_against(stuck, meeting => meeting.transcribe(ItemId(1), [abandoned])) == rule
  }
}

// Returns the rule that refuses this outcome, when it's recorded straight after these events.
fn rule_against_outcome(before: Meeting, events: [Event], outcome: Outcome) -> Text? {
  rule_against(before, meeting => meeting.transcribe(ItemId(1), events + [:decided(outcome)]))
}

const outcome_rule = "an outcome is what the votes and the quorum allow"

// The amendment is being voted on, and Bob, Cy and Di have cast these votes in turn.
fn voting(quorum: Quorum?, votes: [Choice]) -> Meeting {
  var meeting = sitting(quorum)
  meeting.play(amendment([]) + [("mayor", :divide)])
  voters: List<Name> = ["bob", "cy", "di"]
  for at, choice in votes { meeting.play([(voters[at], :vote(choice))]) }
  meeting
}

test "an outcome is saved only if the standing votes and the chair's casting vote give it" {
  (quorum, votes, casting, allowed) = each<(Quorum?, List<Choice>, List<Event>, Outcome?)>(
    (none, [:for], [], :carried),
    (3, [:for, :against, :against], [], :lost),
    (3, [:for, :for], [], none),
    (none, [], [:casting("mayor", :for)], none),
    (none, [:for], [:casting("mayor", :against)], none),
    (2, [:for, :against], [], none),
    (2, [:for, :against], [:casting("mayor", :for)], :carried),
    (1, [:abstain], [:casting("mayor", :against)], :lost),
    (2, [:for, :against], [:casting("bob", :for)], none),
  )
  for outcome in Outcome.all {
    expect rule_against_outcome(voting(quorum, votes), casting, outcome)
      == if allowed == outcome { none } else { some(outcome_rule) }
  }
}

test "with a quorum, nothing is saved as carried or lost without a vote" {
  var before = sitting(quorum: 1)
  before.play(amendment([]))
  expect rule_against_outcome(before, [], :withdrawn) is none
  expect rule_against_outcome(before, [], each<Outcome>(:carried, :lost)) == outcome_rule
}

// ## Turns that an older build saved, which went by the date and noted no time

const next_year = now + 365 * 24h

// Cy was given a speech of 60 seconds at `next_year`.
fn older_speech() -> Meeting {
  var meeting = sitting()
  meeting.play([("bob", :yield_floor), ("cy", :join_queue)])
  _ = meeting.run(member("mayor"), :act(:call_next), next_year)
  meeting
}

fn status_on_starting(meeting: Meeting, date: Moment) -> Text {
  output.status(meeting.status(clerk()), meeting.starting_time(date))
}

test "an older build's turn goes by the date, but has no more left than its rules allow" {
  (down_for, speech, point) = each((5s, 55, 4), (0s, 60, 9), (-1s, 60, 9), (-1h, 60, 9), (1h, 0, 0))
  var meeting = older_speech()
  expect status_on_starting(meeting, next_year + down_for).ends_with("\nFLOOR cy {speech}\n")

  _ = meeting.run(member("bob"), :act(:raise_point), next_year)
  expect status_on_starting(meeting, next_year + down_for)
    .ends_with("\nPOINT bob {point}\nPAUSED cy 60\n")
}

test "a speech that an older build paused with an hour too much resumes as one whole speech" {
  var meeting = older_speech()
  _ = meeting.run(member("bob"), :act(:raise_point), next_year - 1h)
  expect status_on_starting(meeting, next_year - 1h).ends_with("\nPOINT bob 9\nPAUSED cy 60\n")

  time = meeting.note_time(Reading { time: next_year - 1h, date: next_year - 1h })
  expect rule_against(meeting, after => { _ = after.run(member("bob"), :act(:yield_floor), time) })
    is none
  _ = meeting.run(member("bob"), :act(:yield_floor), time)
  expect meeting.history(clerk(), Bookmark { item: ItemId(1), line: 0 }).last()?.event
    == :floor("cy", 60)
  expect status_on_starting(meeting, time).ends_with("\nFLOOR cy 60\n")
}
