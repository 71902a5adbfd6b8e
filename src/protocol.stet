// Parses a line into a request. README.md lists the commands.
import ./debate_rules { Depth, PointLimit, Quorum, Rules, Seconds, SpeechLimit }
import ./events { Choice, Outcome, Side }
import ./item { Access, ItemId }
import ./meeting { Bookmark, Command, OpenItemCommand }
import ./people { Name }
import ./refusal { Refusal }
import ./words { Words }

// This leaves room before the longest words for any command. `AT item line AMEND` takes the most,
// which is 49 bytes with the largest numbers.
pub const max_line_size = words.max_size + 64

// A command has a bookmark if it was sent with `AT`.
pub type Request = query(Query) | command(Command, at: Bookmark?)

pub type Query =
  | status
  | agenda(after: ItemId)
  | history(after: Bookmark)
  | decisions(after: Bookmark)

// Returns the token from a connection's first line.
pub fn parse_login(line: [u8]) -> Text {
  text = line.utf8() else fail Refusal.sign_in_first
  text.strip_prefix("LOGIN ") else fail Refusal.sign_in_first
}

pub fn parse(line: [u8]) -> Request {
  text = line.utf8() else fail Refusal.bad_request
  match text.cut(' ') {
    ("AT", some(arguments)) => parse_at(arguments)
    ("STATUS", none) => :query(:status)
    ("AGENDA", none) => :query(:agenda(ItemId(0)))
    ("AGENDA", some(after)) => :query(:agenda(parse_item_id(after)))
    ("HISTORY", some(arguments)) => :query(parse_history(arguments))
    ("DECISIONS", none) => :query(:decisions(Bookmark { item: ItemId(0), line: 0 }))
    ("DECISIONS", some(arguments)) => :query(parse_decisions(arguments))
    else => :command(parse_command(text), none)
  }
}

fn parse_command(text: Str) -> Command {
  match text.cut(' ') {
    ("CHAIR", some(name)) => :appoint_chair(Name.of(name) else fail Refusal.bad_request)
    ("RULES", some(arguments)) => :set_rules(parse_rules(arguments))
    ("ITEM", some(arguments)) => parse_new_item(arguments)
    ("OPEN", some(id)) => :open_item(parse_item_id(id))
    ("PRIVATE", some(id)) => :make_private(parse_item_id(id))
    ("DECLARE", some(id)) => :declare_interest(parse_item_id(id))
    else => parse_open_item_command(text)
  }
}

fn parse_open_item_command(text: Str) -> OpenItemCommand {
  match text.cut(' ') {
    ("CLOSE", none) => :close_item
    ("ABANDON", none) => :abandon_item
    ("SAY", some(rest)) => :act(:say(parse_words(rest)))
    ("QUEUE", none) => :act(:join_queue)
    ("UNQUEUE", none) => :act(:leave_queue)
    ("CALL", none) => :act(:call_next)
    ("YIELD", none) => :act(:yield_floor)
    ("STOP", none) => :act(:stop_speaker)
    ("POINT", none) => :act(:raise_point)
    ("MOVE", some(rest)) => :act(:move(parse_words(rest)))
    ("AMEND", some(rest)) => :act(:amend(parse_words(rest)))
    ("DECIDE", some(outcome)) => :act(:decide(parse_outcome(outcome)))
    ("DIVIDE", none) => :act(:divide)
    ("VOTE", some(choice)) => :act(:vote(parse_choice(choice)))
    ("COUNT", none) => :act(:count(none))
    ("COUNT", some(side)) => :act(:count(parse_side(side)))
    else => fail Refusal.bad_request
  }
}

fn parse_at(arguments: Str) -> Request {
  (id, some(rest)) = arguments.cut(' ') else fail Refusal.bad_request
  (line, some(command)) = rest.cut(' ') else fail Refusal.bad_request
  bookmark = parse_bookmark(id, line)
  :command(parse_open_item_command(command), bookmark)
}

// Each rule has to be given exactly once, as NAME=NUMBER, in any order. The quorum may be left out.
fn parse_rules(arguments: Str) -> Rules {
  var given = Map<Text, Int>()
  for word in arguments.split(' ') {
    (name, number) = word.cut('=')
    if given.has(name) { fail Refusal.bad_request }
    given[name] = parse_number(number else fail Refusal.bad_request)
  }

  rules = take_rules(edit given) else fail Refusal.bad_request
  if not given.is_empty() { fail Refusal.bad_request }
  rules
}

fn take_rules(edit given: Map<Text, Int>) -> Rules? {
  Rules {
    speech_seconds: try Seconds.of(try given.swap_remove("speech_seconds")),
    speeches: try SpeechLimit.of(try given.swap_remove("speeches")),
    amendment_depth: try Depth.of(try given.swap_remove("amendment_depth")),
    point_seconds: try Seconds.of(try given.swap_remove("point_seconds")),
    points: try PointLimit.of(try given.swap_remove("points")),
    quorum: if given.swap_remove("quorum") is some(size) { try Quorum.of(size) } else { none },
  }
}

fn parse_new_item(arguments: Str) -> Command {
  (word, title) = arguments.cut(' ')
  access = Access.from_name(word) else fail Refusal.bad_request
  :add_item(access, parse_words(title else fail Refusal.bad_request))
}

fn parse_history(arguments: Str) -> Query {
  (id, after) = arguments.cut(' ')
  :history(parse_bookmark(id, after else "0"))
}

fn parse_decisions(arguments: Str) -> Query {
  (id, some(after)) = arguments.cut(' ') else fail Refusal.bad_request
  :decisions(parse_bookmark(id, after))
}

fn parse_bookmark(id: Str, line: Str) -> Bookmark {
  Bookmark { item: parse_item_id(id), line: parse_number(line) }
}

fn parse_number(word: Str) -> Int { word.parse_digits(10) else fail Refusal.bad_request }
fn parse_outcome(word: Str) -> Outcome { Outcome.from_name(word) else fail Refusal.bad_request }
fn parse_choice(word: Str) -> Choice { Choice.from_name(word) else fail Refusal.bad_request }
fn parse_side(word: Str) -> Side { Side.of(parse_choice(word)) else fail Refusal.bad_request }
fn parse_item_id(word: Str) -> ItemId { ItemId(parse_number(word)) }
fn parse_words(text: Str) -> Words { Words.of(text) else fail Refusal.bad_words }
