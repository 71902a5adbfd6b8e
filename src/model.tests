// Holds random meetings, and compares what each person is sent with a plain model. The model is
// written from the description of the protocol, and calls none of the server's code.
import random
import ./item { ItemId }
import ./meeting { Bookmark, Meeting, Position }
import ./output
import ./people { Name, Person, Role }
import ./protocol

const members: List<Text> = ["ann", "bob", "cy", "di"]
const choices: List<Text> = ["for", "against", "abstain"]
const item_count = 3

// ## The model

data Topic {
  question: Text = "",
  queue: List<Text> = [],
  spoke: List<Text> = [],
  interrupted: List<Text> = [],
}

data Speaker { name: Text, seconds_left: Int, is_on_point: Bool = false }
data Broadcast { item: Int, text: Text }          // A notice has item 0.
data Minute { item: Int, line: Int, text: Text }  // A decision, noted as it's made.

data Model {
  speeches: Int,
  quorum: Int?,
  chair: Text = "ann",
  open: Int = 0,
  closed: List<Int> = [],
  private: List<Int> = [2],
  interests: List<(Text, Int)> = [],
  topics: List<Topic> = [],      // The last is being debated.
  speakers: List<Speaker> = [],  // The last has the floor.
  is_voting: Bool = false,
  ballots: List<(Text, Text)> = [],  // every name and choice since the last DIVIDE, with repeats
  broadcasts: List<Broadcast> = [],
  minutes: List<Minute> = [],
}

fn Model.hears(self, name: Text, item: Int) -> Bool {
  not @interests.has((name, item)) and not (name == "pat" and @private.has(item))
}

fn Model.notice(edit self, text: Str) {
  @broadcasts.push(Broadcast { item: 0, text: "NOTICE {text}\n" })
}

fn Model.tell(edit self, item: Int, text: Str) {
  number = @broadcasts.count(it => it.item == item) + 1
  @broadcasts.push(Broadcast { item, text: "LIVE {item} {number} {text}\n" })
}

fn Model.end_turn(edit self, why: Str) {
  speaker = @speakers.pop() else panic("nobody has the floor")
  @tell(@open, "ended {speaker.name} {why}")
  if @speakers.last() is some(next) { @tell(@open, "floor {next.name} {next.seconds_left}") }
}

fn Model.pass_time(edit self, seconds: Int) {
  if @speakers.is_empty() { return }
  last = @speakers.size - 1
  @speakers[last].seconds_left -= seconds
  if @speakers[last].seconds_left <= 0 { @end_turn("time_up") }
}

fn Model.close(edit self) {
  @notice("closed {@open}")
  @closed.push(@open)
  @open = 0
  @is_voting = false
}

fn Model.decide(edit self, outcome: Str, totals: Str = "-") {
  topic = @topics.pop() else panic("nothing is being debated")
  @tell(@open, "decided {outcome}")
  line = @broadcasts.count(it => it.item == @open)
  text = "DECISION {@open} {line} {outcome} {totals} {topic.question}\n"
  @minutes.push(Minute { item: @open, line, text })
  @tell(@open, "resumed {@topics[@topics.size - 1].queue.join(" ")}".trim_end())
}

// All of them, as if on one long page.
fn Model.decisions(self, name: Text, bookmark: (Int, Int)) -> List<Text> {
  visible = @minutes.filter(it => @hears(name, it.item) and (it.item, it.line) > bookmark)
  visible.sorted_by(it => (it.item, it.line)).map(it => it.text)
}

// `members` is in byte order.
fn Model.voters(self, choice: Text) -> List<Text> {
  members.filter(name => {
    @hears(name, @open) and @ballots.last_where(it => it.0 == name)?.1 == choice
  })
}

// Returns whether the count is allowed. `casting` is empty if the chair gave no casting vote.
fn Model.count(edit self, casting: Str) -> Bool {
  (ayes, noes) = (@voters("for").size, @voters("against").size)
  is_inquorate = ayes + noes + @voters("abstain").size < (@quorum else 1)
  is_tie = ayes == noes and not is_inquorate
  if is_tie == casting.is_empty() { return false }

  for choice in choices {
    names = @voters(choice)
    @tell(@open, "votes {choice} {names.size} {names.join(" ")}".trim_end())
  }

  if is_tie { @tell(@open, "casting {@chair} {casting}") }
  if is_inquorate {
    @tell(@open, "inquorate")
  } else {
    totals = "{ayes}/{noes}/{@voters("abstain").size}"
    @decide(if ayes > noes or casting == "for" { "carried" } else { "lost" }, totals)
  }

  @is_voting = false
  true
}

// Why `AT item line` is refused, whatever command follows it.
fn Model.objection(self, name: Text, item: Int, line: Int) -> Text? {
  if not (1 <= item <= item_count) { return "no_such_item" }
  if not @hears(name, item) { return "excluded" }
  lines = @broadcasts.filter(it => it.item == item)
  if item != @open or lines.size < line { return "moved_on" }
  landmarks = ["floor", "point", "ended", "motion", "amendment", "decided", "division", "inquorate"]
  has_landmark = lines[line..].any(it => landmarks.any(kind => it.text.words().get(3) == kind))
  if has_landmark { "moved_on" } else { none }
}

// These two return whether the command is allowed.
fn Model.run(edit self, name: Text, verb: Str, argument: Str) -> Bool {
  item = argument.to_int() else 0
  is_chair = name == @chair
  match verb {
    "CHAIR" if name == "cleo" => {
      @chair = argument
      @notice("chair {argument}")
    }
    "OPEN" if is_chair and @open == 0 and not @closed.has(item) and @hears(name, item) => {
      @open = item
      @topics = [Topic {}]
      @notice("opened {item}")
    }
    "PRIVATE" if (is_chair or name == "cleo") and @hears(name, item) => {
      if not @private.has(item) { @notice("private {item}") }
      @private.push(item)
    }
    "ABANDON" if name == "cleo" and @interests.has((@chair, @open)) => {
      @tell(@open, "abandoned {name}")
      @speakers.clear()
      @close()
    }
    "DECLARE" if members.has(name) and @hears(name, item) => {
      @interests.push((name, item))
      @tell(item, "interest {name}")
      if item != @open { return true }
      for edit topic in @topics { topic.queue.retain(it => it != name) }
      if @speakers.last()?.name == name { @end_turn("left") }
      if @speakers.first()?.name == name {
        _ = @speakers.remove(0)
        @tell(item, "ended {name} left")
      }
    }
    else => {
      return @open != 0
        and members.has(name)
        and @hears(name, @open)
        and @debate(name, verb, argument)
    }
  }

  true
}

fn Model.debate(edit self, name: Text, verb: Str, argument: Str) -> Bool {
  top = @topics.size - 1
  topic = @topics[top]
  has_floor = @speakers.last()?.name == name
  is_on_point = @speakers.any(it => it.is_on_point)
  chair_is_free = name == @chair and @speakers.is_empty()
  may_proceed = chair_is_free and not @is_voting
  may_propose = has_floor
    and not is_on_point
    and if verb == "MOVE" { top == 0 } else { 1 <= top <= 2 }
  match verb {
    "SAY" if has_floor or name == @chair => @tell(@open, "said {name} {argument}")
    "QUEUE" if not topic.queue.has(name) and topic.spoke.count(it => it == name) < @speeches => {
      @topics[top].queue.push(name)
      @tell(@open, "queued {name}")
    }
    "UNQUEUE" if topic.queue.has(name) => {
      @topics[top].queue.retain(it => it != name)
      @tell(@open, "unqueued {name}")
    }
    "CALL" if may_proceed and not topic.queue.is_empty() => {
      next = @topics[top].queue.remove(0)
      @topics[top].spoke.push(next)
      @speakers.push(Speaker { name: next, seconds_left: 60 })
      @tell(@open, "floor {next} 60")
    }
    "YIELD" if has_floor => @end_turn("yielded")
    "STOP" if name == @chair and not @speakers.is_empty() => @end_turn("stopped")
    "POINT" if not has_floor and not is_on_point and not topic.interrupted.has(name) => {
      @topics[top].interrupted.push(name)
      @speakers.push(Speaker { name, seconds_left: 20, is_on_point: true })
      @tell(@open, "point {name} 20")
    }
    "MOVE" | "AMEND" if may_propose => {
      question = "{if top == 0 { "motion" } else { "amendment" }} {name} {argument}"
      @topics.push(Topic { question, spoke: [name] })
      @tell(@open, question)
    }
    "DECIDE" if may_proceed and top > 0 and (@quorum is none or argument == "withdrawn") =>
      @decide(argument)
    "DIVIDE" if may_proceed and top > 0 => {
      @is_voting = true
      @ballots = []
      @tell(@open, "division {name}")
    }
    "VOTE" if @is_voting => {
      @ballots.push((name, argument))
      @tell(@open, "voted {name} {argument}")
    }
    "COUNT" if chair_is_free and @is_voting => return @count(argument)
    "CLOSE" if chair_is_free and top == 0 => @close()
    else => return false
  }

  true
}

// ## A meeting beside its model

fn person_named(name: Str) -> Person {
  role: Role = if name == "cleo" { :clerk } else if name == "pat" { :public } else { :member }
  Person { name: Name(name), role }
}

data Trial { meeting: Meeting, model: Model, now: Moment }

// The clerk sets up the meeting that a new model stands for.
fn Trial.new(speeches: Int, quorum: Int?) -> Trial {
  var trial = Trial { meeting: Meeting(), model: Model { speeches, quorum }, now: Moment.epoch() }
  rules = "RULES speech_seconds=60 speeches={speeches} amendment_depth=2 point_seconds=20 points=1"
    + if quorum is some(size) { " quorum={size}" } else { "" }
  for line in ["CHAIR ann", rules, "ITEM public a", "ITEM private b", "ITEM public c"] {
    expect trial.reply_to("cleo", line) == "OK"
  }

  trial
}

// Carries out a command as the store would, and returns "OK" or why it was refused.
fn Trial.reply_to(edit self, name: Str, line: Str) -> Text {
  person = person_named(name)
  :command(command, at) = protocol.parse(line) else panic("that's a query")
  if at is some(bookmark) {
    @meeting.check_bookmark(person, bookmark) catch reason { return reason.name }
  }

  var draft = copy @meeting
  _ = draft.run(person, command, @now) catch reason { return reason.name }
  @meeting = draft
  "OK"
}

// Gives a command to the meeting and to the model, which have to agree on whether it's allowed. If
// its `AT` is refused it's then sent alone, so that the debate still gets somewhere.
fn Trial.give(edit self, name: Text, command: Str, at: (Int, Int)? = none) {
  var line: Text = command
  if at is some((item, seen)) {
    line_with_at = "AT {item} {seen} {command}"
    if @model.objection(name, item, seen) is some(reason) {
      expect @reply_to(name, line_with_at) == reason
    } else {
      line = line_with_at
    }
  }

  (verb, argument) = command.cut(' ')
  is_allowed = @model.run(name, verb, argument else "")
  expect (@reply_to(name, line) == "OK") == is_allowed
}

fn Trial.pass_time(edit self, seconds: Int) {
  @now += Duration.from_seconds(seconds)
  @meeting.end_overdue_turn(@now)
  @model.pass_time(seconds)
}

// Fetches the next page of a feed that began at `start`, and returns how far it has then been read.
fn Trial.expect_news(self, name: Text, start: Int, read_so_far: Int) -> Int {
  news = @meeting.news(person_named(name), Position(start + read_so_far))
  due = @model.broadcasts[read_so_far..].filter(it => @model.hears(name, it.item))
  expect output.broadcast(news.entries) == due.first_items(50).map(it => it.text).join("")
  Int(news.through) - start
}

// Reads page after page from this bookmark, as a client would, until one is short.
fn Trial.expect_decisions(self, name: Text, start: (Int, Int)) {
  var bookmark = start
  due = @model.decisions(name, start)
  for done in 0..=due.size by 50 {
    page = @meeting.decisions(person_named(name), Bookmark {
      item: ItemId(bookmark.0),
      line: bookmark.1,
    })

    lines = due[done..].first_items(50)
    expect output.decisions(page) == "OK {lines.size}\n{lines.join("")}"
    if page.last() is some(last) { bookmark = (Int(last.item), last.line) }
  }
}

// ## Random meetings

// The steps that can't be undone are rare, so that a debate has time to get somewhere.
fn random_command(edit rng: random.Rng) -> (Text, Text) {
  if rng.below(12) == 0 {
    item = "{1 + rng.below(item_count)}"
    return match rng.below(11) {
      0 => ("PRIVATE", item)
      1 | 2 => ("DECLARE", item)
      3 => ("CLOSE", "")
      4 | 5 => ("CHAIR", members[rng.below(members.size)])
      6 => ("ABANDON", "")
      else => ("OPEN", item)
    }
  }

  verbs = [
    "SAY", "QUEUE", "QUEUE", "UNQUEUE", "CALL", "CALL", "YIELD", "STOP", "POINT", "MOVE", "AMEND",
    "DECIDE", "DIVIDE", "VOTE", "VOTE", "VOTE", "COUNT",
  ]
  verb = verbs[rng.below(verbs.size)]
  match verb {
    "SAY" | "MOVE" | "AMEND" => (verb, "words {rng.below(1_000)}")
    "DECIDE" => (verb, ["carried", "lost", "withdrawn"][rng.below(3)])
    "VOTE" => (verb, choices[rng.below(3)])
    "COUNT" => (verb, ["", "", "for", "against"][rng.below(4)])
    else => (verb, "")
  }
}

// Most often the open item, and a line near its end or just past it.
fn random_bookmark(edit rng: random.Rng, model: Model) -> (Int, Int) {
  item = if rng.below(8) == 0 { rng.below(item_count + 2) } else { model.open }
  last = model.broadcasts.count(it => it.item == item)
  (item, if rng.below(8) == 0 { rng.below(last + 1) } else { max(last + 1 - rng.below(6), 0) })
}

fn likely_sender(model: Model, verb: Str) -> Text? {
  match verb {
    "CALL" | "DECIDE" | "DIVIDE" | "COUNT" | "OPEN" => model.chair
    "ABANDON" => "cleo"
    "SAY" | "MOVE" | "AMEND" | "YIELD" => model.speakers.last()?.name
    else => none
  }
}

// Returns all that was broadcast, and then the decisions.
fn hold_meeting(seed: Int) -> Text {
  var rng = random.new(seed)
  var trial = Trial(speeches: 2, quorum: if seed % 2 == 1 { 1 + rng.below(3) } else { none })
  everyone = members + ["cleo", "pat"]
  start = Int(trial.meeting.last_position())
  var read_so_far = List.filled(everyone.size, 0)
  for step in 1..=1_500 {
    (verb, argument) = random_command(edit rng)
    anyone = everyone[rng.below(everyone.size)]
    name = if rng.below(2) == 0 { anyone } else { likely_sender(trial.model, verb) else anyone }
    has_at = verb is not ("OPEN" | "PRIVATE" | "DECLARE" | "CHAIR") and rng.below(3) == 0
    seen: (Int, Int)? = if has_at { random_bookmark(edit rng, trial.model) } else { none }
    trial.give(name, "{verb} {argument}".trim_end(), at: seen)
    trial.pass_time(rng.below(4))

    // One listener catches up, so the others fall behind.
    at = rng.below(everyone.size)
    read_so_far[at] = trial.expect_news(everyone[at], start, read_so_far[at])

    if step % 100 == 0 {
      trial.expect_decisions(everyone[at], (0, 0))
      trial.expect_decisions(everyone[at], (1 + rng.below(item_count), rng.below(200)))
    }
  }

  trial.model.broadcasts.map(it => it.text).join("")
    + trial.model.minutes.map(it => it.text).join("")
}

test "in random meetings, each person is sent just what the model says" {
  record = List.filled_by(200, seed => hold_meeting(seed)).join("")

  // The meetings have to reach the unusual cases, or they show little.
  for text in [
    " amendment ", " resumed ann bob", " left\n", " time_up\n", " point ", "NOTICE closed",
    " abandoned ", " inquorate\n", " casting ", " votes for 2 ", " votes against 2 ",
    " - motion ", " - amendment ", "/0 motion ", "/1 amendment ",
  ] {
    expect record.count(text) >= 10
  }
}

// ## Full pages of decisions

// A random meeting seldom decides enough to fill a page. These go straight from one question to the
// next, and take the items out of order.
test "however the decisions fall among items, page after page gives just the model's list" {
  for seed in 0..12 {
    var rng = random.new(seed), trial = Trial(speeches: 1_000, quorum: none)
    for item in [3, 1, 2] {
      trial.give("ann", "OPEN {item}")
      goal = trial.model.minutes.size + [0, 1, 49, 50, 51, 100][rng.below(6)]
      while trial.model.minutes.size < goal or trial.model.topics.size > 1 {
        depth = trial.model.topics.size - 1
        may_propose = depth < 3 and trial.model.minutes.size + depth < goal
        steps: List<Text> = if may_propose and (depth == 0 or rng.below(3) > 0) {
          verb = if depth == 0 { "MOVE" } else { "AMEND" }
          ["QUEUE", "CALL", "{verb} words {rng.below(1_000)}", "YIELD"]
        } else if rng.below(2) == 0 {
          ["DIVIDE", "VOTE {choices[rng.below(3)]}", "COUNT", "COUNT for"]
        } else {
          ["DECIDE withdrawn"]
        }

        for command in steps { trial.give("ann", command) }
      }

      trial.give("ann", "CLOSE")
    }

    trial.give("bob", "DECLARE {1 + rng.below(item_count)}")
    for name in ["cleo", "bob", "pat"] {
      for item in 0..=item_count { trial.expect_decisions(name, (item, 0)) }
      trial.expect_decisions(name, (1, rng.below(200)))
    }
  }
}
