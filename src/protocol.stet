// Parses a line into a request. README.md lists the commands.
import ./debate_rules { Depth, PointLimit, Quorum, Rules, Seconds, SpeechLimit }
import ./events { Choice, Outcome, Side }
import ./item { Access, ItemId }
import ./meeting { Command }
import ./people { Name }
import ./refusal { Refusal }
import ./words { Words }

pub type Request = query(Query) | command(Command)

pub type Query =
  | status
  | agenda(after: ItemId)
  | history(ItemId, after: Int)
  | decisions(start: ItemId, after: Int)

// Returns the token from a connection's first line.
pub fn parse_login(line: [u8]) -> Text {
  text = line.utf8() else fail Refusal.sign_in_first
  text.strip_prefix("LOGIN ") else fail Refusal.sign_in_first
}

pub fn parse(line: [u8]) -> Request {
  text = line.utf8() else fail Refusal.bad_request
  (verb, rest) = text.cut(' ')
  match (verb, rest) {
    ("CHAIR", some(name)) => :command(:appoint_chair(Name.of(name) else fail Refusal.bad_request))
    ("RULES", some(arguments)) => :command(:set_rules(parse_rules(arguments)))
    ("ITEM", some(arguments)) => :command(parse_new_item(arguments))
    ("OPEN", some(id)) => :command(:open_item(parse_item_id(id)))
    ("CLOSE", none) => :command(:close_item)
    ("ABANDON", none) => :command(:abandon_item)
    ("PRIVATE", some(id)) => :command(:make_private(parse_item_id(id)))
    ("DECLARE", some(id)) => :command(:declare_interest(parse_item_id(id)))
    ("SAY", some(words)) => :command(:act(:say(parse_words(words))))
    ("QUEUE", none) => :command(:act(:join_queue))
    ("UNQUEUE", none) => :command(:act(:leave_queue))
    ("CALL", none) => :command(:act(:call_next))
    ("YIELD", none) => :command(:act(:yield_floor))
    ("STOP", none) => :command(:act(:stop_speaker))
    ("POINT", none) => :command(:act(:raise_point))
    ("MOVE", some(words)) => :command(:act(:move(parse_words(words))))
    ("AMEND", some(words)) => :command(:act(:amend(parse_words(words))))
    ("DECIDE", some(outcome)) => :command(:act(:decide(parse_outcome(outcome))))
    ("DIVIDE", none) => :command(:act(:divide))
    ("VOTE", some(choice)) => :command(:act(:vote(parse_choice(choice))))
    ("COUNT", none) => :command(:act(:count(none)))
    ("COUNT", some(side)) => :command(:act(:count(parse_side(side))))
    ("STATUS", none) => :query(:status)
    ("AGENDA", none) => :query(:agenda(ItemId(0)))
    ("AGENDA", some(after)) => :query(:agenda(parse_item_id(after)))
    ("HISTORY", some(arguments)) => :query(parse_history(arguments))
    ("DECISIONS", none) => :query(:decisions(ItemId(0), 0))
    ("DECISIONS", some(arguments)) => :query(parse_decisions(arguments))
    else => fail Refusal.bad_request
  }
}

// Each rule has to be given exactly once, as NAME=NUMBER, in any order. The quorum may be left out.
fn parse_rules(arguments: Str) -> Rules {
  var given = Map<Text, Int>()
  for word in arguments.split(' ') {
    (name, number) = word.cut('=')
    if given.has(name) { fail Refusal.bad_request }
    given[name] = parse_number(number else fail Refusal.bad_request)
  }

  rules = take_rules(edit given) else fail Refusal.bad_request
  if not given.is_empty() { fail Refusal.bad_request }
  rules
}

fn take_rules(edit given: Map<Text, Int>) -> Rules? {
  Rules {
    speech_seconds: try Seconds.of(try given.swap_remove("speech_seconds")),
    speeches: try SpeechLimit.of(try given.swap_remove("speeches")),
    amendment_depth: try Depth.of(try given.swap_remove("amendment_depth")),
    point_seconds: try Seconds.of(try given.swap_remove("point_seconds")),
    points: try PointLimit.of(try given.swap_remove("points")),
    quorum: if given.swap_remove("quorum") is some(size) { try Quorum.of(size) } else { none },
  }
}

fn parse_new_item(arguments: Str) -> Command {
  (word, title) = arguments.cut(' ')
  access = Access.from_name(word) else fail Refusal.bad_request
  :add_item(access, parse_words(title else fail Refusal.bad_request))
}

fn parse_history(arguments: Str) -> Query {
  (id, after) = arguments.cut(' ')
  :history(parse_item_id(id), if after is some(number) { parse_number(number) } else { 0 })
}

fn parse_decisions(arguments: Str) -> Query {
  (id, after) = arguments.cut(' ')
  :decisions(parse_item_id(id), parse_number(after else fail Refusal.bad_request))
}

fn parse_number(word: Str) -> Int { word.parse_digits(10) else fail Refusal.bad_request }
fn parse_outcome(word: Str) -> Outcome { Outcome.from_name(word) else fail Refusal.bad_request }
fn parse_choice(word: Str) -> Choice { Choice.from_name(word) else fail Refusal.bad_request }
fn parse_side(word: Str) -> Side { Side.of(parse_choice(word)) else fail Refusal.bad_request }
fn parse_item_id(word: Str) -> ItemId { ItemId(parse_number(word)) }
fn parse_words(text: Str) -> Words { Words.of(text) else fail Refusal.bad_words }
