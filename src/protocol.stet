// Parses a line into a request. README.md lists the commands.
import ./item { Access, ItemId }
import ./meeting { Command }
import ./people { Name }
import ./refusal { Refusal }
import ./words { Words }

pub type Request = query(Query) | command(Command)
pub type Query = agenda(after: ItemId) | history(ItemId, after: Int)

// Returns the token from a connection's first line.
pub fn parse_login(line: [u8]) -> Text {
  text = line.utf8() else fail Refusal.sign_in_first
  text.strip_prefix("LOGIN ") else fail Refusal.sign_in_first
}

pub fn parse(line: [u8]) -> Request {
  text = line.utf8() else fail Refusal.bad_request
  (verb, rest) = text.cut(' ')
  match (verb, rest) {
    ("CHAIR", some(name)) => :command(:appoint_chair(Name.of(name) else fail Refusal.bad_request))
    ("ITEM", some(arguments)) => :command(parse_new_item(arguments))
    ("OPEN", some(id)) => :command(:open_item(parse_item_id(id)))
    ("CLOSE", none) => :command(:close_item)
    ("PRIVATE", some(id)) => :command(:make_private(parse_item_id(id)))
    ("DECLARE", some(id)) => :command(:declare_interest(parse_item_id(id)))
    ("SAY", some(words)) => :command(:act(:say(parse_words(words))))
    ("AGENDA", none) => :query(:agenda(ItemId(0)))
    ("AGENDA", some(after)) => :query(:agenda(parse_item_id(after)))
    ("HISTORY", some(arguments)) => :query(parse_history(arguments))
    else => fail Refusal.bad_request
  }
}

fn parse_new_item(arguments: Str) -> Command {
  (word, title) = arguments.cut(' ')
  access = Access.from_name(word) else fail Refusal.bad_request
  :add_item(access, parse_words(title else fail Refusal.bad_request))
}

fn parse_history(arguments: Str) -> Query {
  (id, after) = arguments.cut(' ')
  :history(parse_item_id(id), if after is some(number) { parse_number(number) } else { 0 })
}

fn parse_number(word: Str) -> Int { word.parse_digits(10) else fail Refusal.bad_request }
fn parse_item_id(word: Str) -> ItemId { ItemId(parse_number(word)) }
fn parse_words(text: Str) -> Words { Words.of(text) else fail Refusal.bad_words }
