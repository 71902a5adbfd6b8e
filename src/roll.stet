// The roll lists everyone who may sign in, with their role and their token.
import net
import server/auth_throttle
import server/config
import ./people { Name, Person, Role }
import ./refusal { Refusal }

pub type Roll { tokens: config.Tokens, people: Map<Text, Person> }

pub fn load(file: Path) -> Roll {
  tokens = config.tokens_from_file(file)
  var people = Map<Text, Person>()
  for role in Role.all {
    for text in tokens.names_with(role.code) {
      name = Name.of(text) else fail config.exit_error(2, "the roll has a bad name: {text}")
      if people.has(text) { fail config.exit_error(2, "the roll gives {text} two roles") }
      people[text] = Person { name, role }
    }
  }

  for name in tokens.names() {
    if not people.has(name) {
      fail config.exit_error(2, "the roll gives {name} an unknown role")
    }
  }

  Roll { tokens, people }
}

pub fn Roll.sign_in(self, socket: net.Conn, token: Str) -> Person {
  // No member or clerk signs in with a token that's short enough to guess.
  claim if succeeds and result.role is not :public { token.size >= 16 }

  match auth_throttle.verify_token_text(socket, token, @tokens) {
    :valid(name) => @people.get(name) else panic("`load` gave every name a role")
    :invalid => fail Refusal.bad_token
    :try_later => fail Refusal.too_fast
  }
}

// How many members and clerks there are.
pub fn Roll.council_size(self) -> Size { @people.count((_, person) => person.role is not :public) }

pub fn Roll.has(self, name: Name) -> Bool { @people.has(name) }

pub fn Roll.has_member(self, name: Name) -> Bool { @people.get(name)?.role == :member }
