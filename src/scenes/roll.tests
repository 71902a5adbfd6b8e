// Reading the roll, and what happens when it changes.
import codec
import sha256
import server/scenarios { move_clock, run_command, send_sigterm, start, wait, write_bytes }
import ../people { Role }
import ./helpers/clients { ask, must, play, receive, reconnect, send, sign_in }
import ./helpers/council { Councillor, everyone_but, roll_of, token_of, usual_roll }
import ./helpers/meetings { during_amendment }
import ./helpers/servers { before_starting, complaint_about, restart_with }

with scenarios

// ## The format

// printf %s 7391 | sha256sum
const hash_of_7391 = "sha256:e25f201f9014599e00073db598a2603a9c05766965336d9b9c68c3d4081ee9a3"

test "a roll may have comments, tabs, hashes, CRLF and a byte order mark" {
  before_starting(() => {
    restart_with(
      "\u{feff}# The council\r\n\r\n  ann\t01  {token_of("ann")} \r\n  # bob 1 a\n"
        + "pat 0 sha256:{hash_of_7391[7..].upper_ascii()}\n"
        + "nobody 0 sha256:e3b0c44298fc1c149afbf4c8996fb92427ae41e4649b934ca495991b7852b855\n"
        + "cleo 2 {token_of("cleo")}"
    )
    sign_in(["ann", "cleo"])
    expect send("pat", "LOGIN 7391") == "OK pat public"

    // Nobody's hash is that of the empty token, as when a script's variable isn't set.
    for token in ["", "a", " 7391", "7391 ", hash_of_7391] {
      expect send("guess of {token}", "LOGIN {token}") == "ERR bad_token"
    }
  })
}

test "the server doesn't start with a roll that's malformed or cut short, and shows no token" {
  before_starting(() => {
    token = "a-secret-0123456789"
    for text in [
      "",
      "ann 1\n",
      "ann 1 {token} more\n",
      "{token} ann 1\n",
      "ann +1 {token}\n",
      "ann 1 #{token}\n",
      "ann 1 {token}\u{1}\n",
      "ann 1 {hash_of_7391}00\n",
      "ann 1 {hash_of_7391.upper_ascii()}\n",
      "ann 1 {token}\nbob 1 {token}\n",
      "pat 0 7391\ncleo 2 {hash_of_7391}\n",
      "ann 1 {token}\npat 0 a-secret",
    ] {
      expect complaint_about(text) is some(complaint) and not complaint.contains("a-secret")
    }

    expect run_command("--listen 127.0.0.1:8090 --roll missing.txt").exit_code == 2
    expect complaint_about("# Nobody yet\n") is none
  })
}

test "the refusal of a roll says that it's empty, or which of its lines is malformed" {
  before_starting(() => {
    expect complaint_about("") is some(complaint) and complaint.contains("the roll is empty")
    expect complaint_about("# The council\n\nann 1\n") is some(complaint)
      and complaint.contains("line 3 ")
  })
}

test "a roll is taken to be half written only if it ends in a short pass, with no line break" {
  before_starting(() => {
    first_line = roll_of(["cleo"])
    expect complaint_about(first_line + "pat 0 gallery") is some(complaint)
      and complaint.contains("may be half written")
    expect complaint_about(first_line + "ann 1 short") is some(complaint)
      and complaint.contains(" ann ")
      and not complaint.contains("half written")

    restart_with(first_line + "# pat 0")
    sign_in(["cleo"])
  })
}

// ## Names and roles

const name_rule = "1 to 64 ASCII letters, digits, -, _ or ."

test "the server doesn't start with a roll that's unclear" {
  (second_line, complaint) =
    each(("ann 0", "two roles"), ("bob 3", "unknown role"), ("b@b 1", "bad name"))
  text = "ann 1 first-token-0123456789\n{second_line} second-token-0123456789\n"
  before_starting(() => {
    expect complaint_about(text) is some(message) and message.contains(complaint)
  })
}

test "a roll that lists someone twice says so" {
  before_starting(() => {
    complaint = complaint_about(usual_roll + "ann 1 another-token-0123456789\n") else ""
    expect complaint.contains("ann is listed twice") and not complaint.contains("two roles")
  })
}

test "a roll with a bad name says what a name may be" {
  name = each("O'Neil", "Siân")
  before_starting(() => {
    complaint = complaint_about("{name} 1 token-0123456789\n") else ""
    expect complaint.contains(name) and complaint.contains(name_rule)
  })
}

type Spelling = plain | longest | too_long | apostrophe | accent | two_words

fn Spelling.text(self) -> Text {
  match self {
    :plain => "Ann-Lee_2.0"
    :longest => "x".repeat(64)
    :too_long => "x".repeat(65)
    :apostrophe => "O'Neil"
    :accent => "Siân"
    :two_words => "Ann Lee"
  }
}

test "whatever is wrong with two lines of the roll, the refusal names a fault that they have" {
  (first, second) = (each<Spelling>(:plain, :longest), each(Spelling.all))
  (role, is_same_token) = (each(1, 2, 3), each(false, true))
  before_starting(() => {
    token = if is_same_token { "first-token-0123456789" } else { "second-token-0123456789" }
    complaint =
      complaint_about("{first.text()} 1 first-token-0123456789\n{second.text()} {role} {token}\n")

    faults = [
      (name_rule, second is not (:plain | :longest)),
      ("unknown role", role == 3),
      ("two roles", second == first and role != 1),
      ("is listed twice", second == first),
      ("the same token", is_same_token and second != first),
    ]
    expect (complaint is not none) == faults.any(((_, is_there)) => is_there)
    text = complaint else return
    named = faults.filter(((words, _)) => text.contains(words))
    expect not named.is_empty() and named.all(((_, is_there)) => is_there)
  })
}

// ## Short tokens

test "the server doesn't start if the roll gives a member or a clerk a short token" {
  before_starting(() => {
    complaint = complaint_about("cleo 2 7391\nann 1 fifteen-bytes-1\npat 0 gallery\n") else ""
    expect complaint.contains(" cleo ") and complaint.contains(" ann ")
    for text in ["7391", "fifteen", " pat "] { expect not complaint.contains(text) }

    restart_with("cleo 2 sixteen-bytes-12\nann 1 sixteen-bytes-34\npat 0 gallery\n")
    play([
      ("cleo", "LOGIN sixteen-bytes-12", "OK cleo clerk"),
      ("ann", "LOGIN sixteen-bytes-34", "OK ann member"),
      ("pat", "LOGIN gallery", "OK pat public"),
    ])
  })
}

test "a clerk's short token signs nobody in, if the roll has only its hash" {
  before_starting(() => {
    restart_with("cleo 2 {hash_of_7391}\n")
    reply = write_bytes("stranger", "LOGIN 7391\nAGENDA\n", 1s)
    expect reply.bytes() == "ERR bad_token\n" and reply.is_closed()
  })
}

type TokenSize = Int where 1 <= it <= 20
data Holder { role: Role, size: TokenSize, is_hashed: Bool, has_accents: Bool }

// A size is in bytes, and an accented letter has two.
fn Holder.token(self, number: Int) -> Text {
  accents = if @has_accents { (@size - 1) / 2 } else { 0 }
  "{number}{"é".repeat(accents)}{"x".repeat(@size - 1 - 2 * accents)}"
}

fn Holder.is_guessable(self) -> Bool { @role is not :public and @size < 16 }

test "whatever tokens the roll has, a short one signs in only the public" (holders: [Holder; 3]) {
  before_starting(() => {
    var text = ""
    for number, holder in holders {
      token = holder.token(number)
      listed = if holder.is_hashed { "sha256:{codec.hex(sha256.sha256(token))}" } else { token }
      text.add("person{number} {holder.role.code} {listed}\n")
    }

    complaint = complaint_about(text)
    for number, holder in holders {
      expect (complaint else "").contains(" person{number} ")
        == (holder.is_guessable() and not holder.is_hashed)
    }

    if complaint is not none {
      expect holders.any(holder => holder.is_guessable() and not holder.is_hashed)
      return
    }

    start([])
    for number, holder in holders {
      expect send("{number}", "LOGIN {holder.token(number)}")
        == if holder.is_guessable() {
          "ERR bad_token"
        } else {
          "OK person{number} {holder.role.name}"
        }
    }
  })
}

// ## Changing the roll

test "the server doesn't start if a member who declared an interest is renamed or removed" {
  during_amendment(() => {
    play([("bob", "DECLARE 1", "OK"), ("ann", "DECLARE 2", "OK")])
    _ = receive("pat")
    history = send("pat", "HISTORY 1")

    complaint = complaint_about(roll_of(everyone_but(["bob"])).replace("ann 1", "Ann 1")) else ""
    expect complaint.contains(" ann ") and complaint.contains(" bob ")
    expect complaint.contains("put each name back on the roll")

    restart_with(usual_roll)
    reconnect(["pat"])
    expect send("pat", "HISTORY 1") == history
  })
}

test "a former member may stay on the roll as one of the public, and is still excluded" {
  during_amendment(() => {
    must("ann", ["DECLARE 1"])
    restart_with(roll_of(everyone_but(["bob"])).replace("ann 1", "ann 0"))
    reconnect(["ann"])
    play([("ann", "HISTORY 1", "ERR excluded"), ("ann", "HISTORY 2", "OK 0")])
  })
}

type RollChange = stays | renamed | removed | retired | made_clerk

// Item 1 is then closed, item 2 is open, and item 3 is private and yet to come.
test "however the roll changes, the server runs only if all who declared an interest are on it" (
  changes: [RollChange; 3],
  interests: List<(Councillor, u8)>,
) {
  during_amendment(() => {
    must("cleo", ["PRIVATE 3"])
    must("mayor", ["STOP", "DECIDE lost", "DECIDE lost", "CLOSE", "OPEN 2"])
    declared = interests.first_items(4).map(((member, number)) => (member, 1 + number % 3))
    for (member, item) in declared { _ = ask(member.name, "DECLARE {item}") }

    var new_roll = roll_of(["cleo"]), missing = List<Councillor>()
    for at, member in Councillor.all {
      (name, token) = (member.name, token_of(member.name))
      new_roll.add(match changes[at] {
        :stays => "{name} 1 {token}\n"
        :renamed => "{name.upper_ascii()} 1 {token}\n"
        :removed => "# {name} 1 {token}\n"
        :retired => "{name} 0 {token}\n"
        :made_clerk => "{name} 2 {token}\n"
      })

      if changes[at] is :renamed | :removed and declared.any(it => it.0 == member) {
        missing.push(member)
      }
    }

    complaint = complaint_about(new_roll)
    expect (complaint is none) == missing.is_empty()
    if complaint is some(text) {
      for member in Councillor.all {
        expect text.count(" {member.name} ") == if missing.has(member) { 1 } else { 0 }
      }

      return
    }

    start([])
    for (member, item) in declared {
      reconnect([member.name])
      expect send(member.name, "HISTORY {item}") == "ERR excluded"
    }
  })
}

test "a server that refuses its roll records nothing, even the end of a turn that has run out" {
  during_amendment(() => {
    must("ann", ["DECLARE 2"])
    send_sigterm()
    wait(11m)
    expect complaint_about(roll_of(everyone_but(["ann"]))) is not none

    // With the clock put back, Bob's turn goes on unless its end was recorded.
    move_clock(-11m)
    restart_with(usual_roll)
    reconnect(["bob"])
    expect send("bob", "SAY As I was saying") == "OK\nLIVE 1 9 said bob As I was saying"
  })
}
