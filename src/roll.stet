// The roll lists everyone who may sign in, with their role and their token.
//
// It has the format of `config.tokens_from_file`, which can't say whose token is short. The file is
// read only once, since it may be a pipe.
import codec
import io
import net
import sha256
import server/auth_throttle
import server/config
import ./people { Name, Person, Role, name_rule }
import ./refusal { Refusal }

const min_token_size = 16

type TokenHash = List<u8>

pub type Roll { holders: Map<TokenHash, Person>, people: Map<Text, Person> }

// One line of the file. The token's size isn't known if the line has only its hash.
data Enrolment { person: Person, token_hash: TokenHash, token_size: Size? }

fn hash_of(token: Str) -> TokenHash { sha256.sha256(token)[..] }

// A local address may try tokens as fast as it likes, and behind a tunnel every address is local.
fn is_too_short(token_size: Size, role: Role) -> Bool {
  role is not :public and token_size < min_token_size
}

pub fn load(file: Path) -> Roll {
  text = io.read_text(file) catch e { fail config.exit_error(2, "can't read the roll: {e}") }
  if text.is_empty() { fail config.exit_error(2, "the roll is empty") }

  var enrolments = List<Enrolment>()
  for at, line in text.trim_prefix("\u{feff}").lines() {
    if line.is_blank() or line.trim().starts_with("#") { continue }
    enrolments.push(parse_line(line, at + 1))
  }

  check_token_sizes(enrolments)
  if is_cut_short(text) {
    fail config.exit_error(2, "the roll may be half written. If it isn't, end it with a line break")
  }

  var roll = Roll { holders: Map(), people: Map() }
  for enrolment in enrolments { roll.add(enrolment) }

  roll
}

fn parse_line(line: Str, number: Int) -> Enrolment {
  malformed = config.exit_error(
    2,
    "line {number} of the roll needs a name, a role, and a token or its hash. {name_rule}",
  )
  [text, digits, token] = line.words().list() else fail malformed
  code = digits.parse_digits(10) else fail malformed
  name =
    Name.of(text) else fail config.exit_error(2, "the roll has a bad name: {text}. {name_rule}")
  role = Role.all.first_where(it => it.code == code)
    else fail config.exit_error(2, "the roll gives {name} an unknown role")
  person = Person { name, role }

  if not token.lower_ascii().starts_with("sha256:") {
    if token.starts_with("#") or token.bytes.any(c => c < ' ' or c == 0x7f) { fail malformed }
    return Enrolment { person, token_hash: hash_of(token), token_size: token.size }
  }

  token_hash = codec.from_hex(token.trim_prefix("sha256:")) else fail malformed
  if token_hash.size != 32 { fail malformed }
  Enrolment { person, token_hash, token_size: none }
}

fn check_token_sizes(enrolments: [Enrolment]) {
  exposed =
    enrolments.filter(it => it.token_size is some(size) and is_too_short(size, it.person.role))
  if exposed.is_empty() { return }

  // Each name has its own line, since a long list on one would be cut short.
  for enrolment in exposed {
    Log.line("the roll gives {enrolment.person.name} a token that's short enough to guess")
  }

  fail config.exit_error(2, "give each member and clerk a token of {min_token_size} bytes or more")
}

// Whether the file ends in a short token, with no line break after it.
fn is_cut_short(text: Str) -> Bool {
  last_line = text.trim_prefix("\u{feff}").split('\n').last() else return false
  [name, _, token] = last_line.words().list() else return false
  not name.starts_with("#") and token.size < min_token_size
}

fn Roll.add(edit self, enrolment: Enrolment) {
  name = enrolment.person.name
  if @people.get(name) is some(earlier) {
    detail: Literal = if earlier.role == enrolment.person.role { "" } else { ", with two roles" }
    fail config.exit_error(2, "on the roll, {name} is listed twice{detail}")
  }

  if @holders.get(enrolment.token_hash) is some(other) {
    fail config.exit_error(2, "the roll gives {other.name} and {name} the same token")
  }

  @people[name] = enrolment.person
  @holders[enrolment.token_hash] = enrolment.person
}

pub fn Roll.sign_in(self, socket: net.Conn, token: Str) -> Person {
  // No member or clerk signs in with a token that's short enough to guess.
  claim if succeeds and result.role is not :public { token.size >= 16 }

  source = auth_throttle.from_conn(socket).unless_long_token_text(token)
  match auth_throttle.attempt(source, () => copy @holders.get(hash_of(token))) {
    :valid(person) if not token.is_empty() and not is_too_short(token.size, person.role) => person
    :valid(_) | :invalid => fail Refusal.bad_token
    :try_later => fail Refusal.too_fast
  }
}

// How many members and clerks there are.
pub fn Roll.council_size(self) -> Size { @people.count((_, person) => person.role is not :public) }

pub fn Roll.has(self, name: Name) -> Bool { @people.has(name) }

pub fn Roll.has_member(self, name: Name) -> Bool { @people.get(name)?.role == :member }
