// The roll lists everyone who may sign in, with their role and their token.
//
// It has the format of `config.tokens_from_file`, which can't say whose token is short. The file is
// read only once, since it may be a pipe.
import codec
import error
import io
import net
import sha256
import server/auth_throttle
import server/config
import ./people { Name, Person, Role, name_rule }
import ./refusal { Refusal }

const min_token_size = 16

type TokenHash = List<u8>

pub type Roll { holders: Map<TokenHash, Person>, people: Map<Text, Person> }

// One line of the file. The token's size isn't known if the line has only its hash.
data Enrolment { person: Person, token_hash: TokenHash, token_size: Size? }

// What the file says, before its lines have been checked.
data Draft { enrolments: List<Enrolment>, is_cut_short: Bool }

fn hash_of(token: Str) -> TokenHash { sha256.sha256(token)[..] }

// A local address may try tokens as fast as it likes, and behind a tunnel every address is local.
fn is_too_short(token_size: Size, role: Role) -> Bool {
  role is not :public and token_size < min_token_size
}

// ## Refusing to start

fn bad_roll(message: LogLine) -> error.Error { config.exit_error(2, message) }

// Stops the server if there are any names. Each has its own line of the log, since a long list on
// one would be cut short.
pub fn refuse_any(names: [Name], fault: fn(Name) -> LogLine, remedy: LogLine) {
  for name in names { Log.line(fault(name)) }
  if not names.is_empty() { fail bad_roll(remedy) }
}

// ## Loading

pub fn load(file: Path) -> Roll {
  draft = parse(read_file(file))
  draft.check()
  Roll(draft.enrolments)
}

fn read_file(file: Path) -> Text {
  text = io.read_text(file) catch e { fail bad_roll("can't read the roll: {e}") }
  if text.is_empty() { fail bad_roll("the roll is empty") }
  text
}

fn parse(text: Str) -> Draft {
  var enrolments = List<Enrolment>(), ends_in_short_token = false
  for at, line in text.trim_prefix("\u{feff}").lines() {
    words = words_unless_comment(line)
    ends_in_short_token = words is [_, _, token] and token.size < min_token_size
    if words.any(word => not word.is_blank()) { enrolments.push(parse_line(words, at + 1)) }
  }

  // A write that stopped partway may have left the start of a token, with no line break after it.
  Draft { enrolments, is_cut_short: ends_in_short_token and not text.ends_with("\n") }
}

fn words_unless_comment(line: Str) -> List<Str> {
  if line.trim().starts_with("#") { [] } else { line.words().list() }
}

fn parse_line(words: [Str], number: Int) -> Enrolment {
  malformed =
    bad_roll("line {number} of the roll needs a name, a role, and a token or its hash. {name_rule}")
  [text, digits, token] = words else fail malformed
  code = digits.parse_digits(10) else fail malformed
  name = Name.of(text) else fail bad_roll("the roll has a bad name: {text}. {name_rule}")
  role = Role.all.first_where(it => it.code == code)
    else fail bad_roll("the roll gives {name} an unknown role")
  person = Person { name, role }

  // `SHA256:` is surely meant for a hash. Taken for a token, it would let in whoever saw the roll,
  // and not its owner. So it's noticed in any case, though the format only allows lower case.
  if token.lower_ascii().starts_with("sha256:") {
    return Enrolment { person, token_hash: parse_hash(token) else fail malformed, token_size: none }
  }

  if token.starts_with("#") or token.bytes.any(c => c < ' ' or c == 0x7f) { fail malformed }
  Enrolment { person, token_hash: hash_of(token), token_size: token.size }
}

fn parse_hash(word: Str) -> TokenHash? {
  hash = try codec.from_hex(try word.strip_prefix("sha256:"))
  if hash.size == 32 { hash } else { none }
}

fn Draft.check(self) {
  exposed =
    @enrolments.filter(it => it.token_size is some(size) and is_too_short(size, it.person.role))
  refuse_any(
    exposed.map(it => it.person.name),
    name => "the roll gives {name} a token that's short enough to guess",
    "give each member and clerk a token of {min_token_size} bytes or more",
  )

  if @is_cut_short {
    fail bad_roll("the roll may be half written. If it isn't, end it with a line break")
  }
}

fn Roll.new(enrolments: [Enrolment]) -> Roll {
  var roll = Roll { holders: Map(), people: Map() }
  for enrolment in enrolments { roll.add(enrolment) }

  roll
}

fn Roll.add(edit self, enrolment: Enrolment) {
  name = enrolment.person.name
  if @people.get(name) is some(earlier) {
    detail: Literal = if earlier.role == enrolment.person.role { "" } else { ", with two roles" }
    fail bad_roll("on the roll, {name} is listed twice{detail}")
  }

  if @holders.get(enrolment.token_hash) is some(other) {
    fail bad_roll("the roll gives {other.name} and {name} the same token")
  }

  @people[name] = enrolment.person
  @holders[enrolment.token_hash] = enrolment.person
}

// ## Looking people up

pub fn Roll.sign_in(self, socket: net.Conn, token: Str) -> Person {
  // No member or clerk signs in with a token that's short enough to guess.
  claim if succeeds and result.role is not :public { token.size >= 16 }

  // A script whose variable isn't set puts the empty token's hash on the roll. Nobody means that as
  // a pass, so an empty token is refused even for the public.
  source = auth_throttle.from_conn(socket).unless_long_token_text(token)
  match auth_throttle.attempt(source, () => copy @holders.get(hash_of(token))) {
    :valid(person) if not token.is_empty() and not is_too_short(token.size, person.role) => person
    :valid(_) | :invalid => fail Refusal.bad_token
    :try_later => fail Refusal.too_fast
  }
}

// How many members and clerks there are.
pub fn Roll.council_size(self) -> Size { @people.count((_, person) => person.role is not :public) }

pub fn Roll.has(self, name: Name) -> Bool { @people.has(name) }

pub fn Roll.has_member(self, name: Name) -> Bool { @people.get(name)?.role == :member }
