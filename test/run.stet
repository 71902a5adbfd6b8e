// Runs a full meeting through the built server, on real sockets: a large gallery hears the longest
// lines while one listener has stopped reading, and then the server is killed and started again.
// The largest quorum then votes, under the longest names, and is counted after another kill.
// Then the longest page of decisions is listed, and so are those in an older build's data folder.
// Last, a turn that an older build left goes on, with the longest words sent by AT.
// It runs in an empty folder, with the program's path in PROGRAM and a free port in PORT.
import exec
import file_details
import io
import net
import settings
import tasks
import server/listener

const gallery_size = 300
const line_count = 500
const quorum = 1_000
const rules = "speech_seconds=600 speeches=5 amendment_depth=10 point_seconds=60 points=1"
const roll = [("cleo", 2), ("mayor", 1), ("ann", 1), ("gallery", 0)]

// The last build without DECISIONS wrote this folder. Item 1 is open and has 26 lines, with three
// amendments decided and Ann's motion still pending.
const older_data = embed "before_decisions/"

// The last build that measured turns by the date wrote this one. Ann has all 600 seconds of a
// speech left, and line 3 is the mayor's point of order, which may last a second.
const older_turn = embed "before_clock/"

type Client { socket: net.Conn, connection: listener.Connection }

fn token_of(name: Str) -> Text { "token-of-{name}-0123456789" }

fn sign_in(port: net.Port, name: Str) -> Client {
  socket = net.connect("127.0.0.1", port)
  connection = listener.wrap_outgoing(socket.id(), 60s)
  var client = Client { socket, connection }
  client.command("LOGIN {token_of(name)}", "OK {name}")
  client
}

fn Client.next_line(edit self) -> Text { @connection.read_line(1 << 17).utf8_lossy() }

// Sends a line, and returns the first line of its reply. Broadcasts before that are dropped.
fn Client.reply_to(edit self, line: Str) -> Text {
  @connection.send("{line}\n")
  var reply = @next_line()
  while reply.starts_with("LIVE") or reply.starts_with("NOTICE") { reply = @next_line() }

  reply
}

fn Client.command(edit self, line: Str, expected: Str = "OK") {
  if not @reply_to(line).starts_with(expected) { panic("a command got the wrong reply") }
}

fn words(number: Int) -> Text { "{number}".pad_end(2_000, '.') }

// The transcript begins with Ann's declaration, so the mayor's words begin at line 2.
fn Client.expect_words(edit self, kind: Str, first: Int, count: Int) {
  for number in first..first + count {
    if @next_line() != "{kind} 1 {number} said mayor {words(number)}" { panic("a line was wrong") }
  }
}

fn start_server(port: net.Port, data: Str = "data") -> exec.Child {
  program = Env.get("PROGRAM") else panic("PROGRAM isn't set")
  address = "127.0.0.1:{port}"
  command = exec.any_program(program, ["--listen", address, "--roll", "roll.txt", "--data", data])
  :started(server) = exec.start(command, exec.Start { output: :pipe, error: :inherit })
    else panic("the server didn't start")
  if Exec.stream(server, :output)?.next() is none { panic("the server didn't start") }

  server
}

fn give_speech(port: net.Port) {
  var mayor = sign_in(port, "mayor")
  for number in 2..2 + line_count { mayor.command("SAY {words(number)}") }
}

fn hold_meeting(port: net.Port) {
  var clerk = sign_in(port, "cleo"), mayor = sign_in(port, "mayor"), ann = sign_in(port, "ann")
  for line in ["CHAIR mayor", "ITEM public Budget"] { clerk.command(line) }
  clerk.command("RULES {rules}")
  mayor.command("OPEN 1")
  ann.command("DECLARE 1")

  var stalled = sign_in(port, "gallery"), gallery = List<Client>()
  for _ in 0..gallery_size { gallery.push(sign_in(port, "gallery")) }

  _ = tasks.all(
    () => tasks.each(edit gallery, (_, client) => client.expect_words("LIVE", 2, line_count)),
    () => give_speech(port),
  )
  stalled.expect_words("LIVE", 2, line_count)

  mayor.command("CLOSE")
  if ann.next_line() != "NOTICE closed 1" { panic("Ann heard an item that she had left") }
}

fn check_history(port: net.Port) {
  var ann = sign_in(port, "ann"), reader = sign_in(port, "gallery")
  ann.command("HISTORY 1", "ERR excluded")
  for after in 1..1 + line_count by 50 {
    reader.command("HISTORY 1 {after}", "OK 50")
    reader.expect_words("PAST", after + 1, 50)
  }
}

// These are in byte order.
fn voters() -> List<Text> { List.filled_by(quorum, number => number.zero_pad(64)) }

fn hold_vote(port: net.Port) {
  var clerk = sign_in(port, "cleo"), mayor = sign_in(port, "mayor")
  for line in ["RULES {rules} quorum={quorum}", "ITEM public Roads"] { clerk.command(line) }
  for line in ["OPEN 2", "QUEUE", "CALL", "MOVE Mend them", "YIELD", "DIVIDE"] {
    mayor.command(line)
  }

  for name in voters().reversed() {
    var voter = sign_in(port, name)
    voter.command("VOTE for")
  }
}

fn count_vote(port: net.Port) {
  var mayor = sign_in(port, "mayor")
  total = "for {quorum} {voters().join(" ")}"
  mayor.command("COUNT")
  for at, text in ["votes {total}", "votes against 0", "votes abstain 0", "decided carried"] {
    if mayor.next_line() != "LIVE 2 {quorum + 6 + at} {text}" { panic("the count was wrong") }
  }
}

fn Client.expect_page(edit self, request: Str, lines: [Text]) {
  @command(request, "OK {lines.size}")
  for line in lines {
    if @next_line() != line { panic("a decision was wrong") }
  }
}

// Five times over, the longest motion gets the deepest amendments, and they're all withdrawn.
fn list_decisions(port: net.Port) {
  var clerk = sign_in(port, "cleo"), mayor = sign_in(port, "mayor")
  clerk.command("ITEM public Parks")
  for line in ["CLOSE", "OPEN 3"] { mayor.command(line) }
  var lines: List<Text> = ["DECISION 2 {quorum + 9} carried {quorum}/0/0 motion mayor Mend them"]
  for round in 0..5 {
    for line in ["QUEUE", "CALL", "MOVE {words(0)}"] { mayor.command(line) }
    for depth in 1..=10 { mayor.command("AMEND {words(depth)}") }
    mayor.command("YIELD")
    for depth in reverse 0..11 {
      mayor.command("DECIDE withdrawn")
      number = 36 * round + 35 - 2 * depth  // A round has 36 lines, and a decision has two.
      kind = if depth == 0 { "motion" } else { "amendment" }
      lines.push("DECISION 3 {number} withdrawn - {kind} mayor {words(depth)}")
    }
  }

  var reader = sign_in(port, "gallery")
  reader.expect_page("DECISIONS", lines[..50])
  reader.expect_page("DECISIONS 3 0", lines[1..51])
  reader.expect_page("DECISIONS 3 169", lines[51..])
}

fn list_older_decisions(port: net.Port) {
  io.make_folders("older")
  for (name, bytes) in older_data { io.save("older/{name}", bytes) }
  server = start_server(port, "older")
  var reader = sign_in(port, "gallery"), mayor = sign_in(port, "mayor")
  lines: List<Text> = [
    "DECISION 1 16 lost 1/1/0 amendment bob By 2%",
    "DECISION 1 23 withdrawn - amendment di From May",
    "DECISION 1 25 carried - amendment di By 1%",
    "DECISION 1 27 lost - motion ann Raise the tax",
  ]
  reader.expect_page("DECISIONS", lines[..3])
  mayor.command("DECIDE lost")
  reader.expect_page("DECISIONS", lines)
  _ = exec.stop(server, :kill, 10s)
}

fn resume_older_turn(port: net.Port) {
  io.make_folders("turn")
  for (name, bytes) in older_turn { io.save("turn/{name}", bytes) }
  server = start_server(port, "turn")
  var ann = sign_in(port, "ann")
  while ann.reply_to("HISTORY 1 4") == "OK 0" { _ = tasks.sleep(100ms) }
  if ann.next_line() != "PAST 1 5 floor ann 600" { panic("the speech didn't resume") }

  ann.command("AT 1 3 SAY {words(0)}", "ERR moved_on")
  for number in 0..line_count { ann.command("AT 1 5 SAY {words(number)}") }
  ann.command("AT 1 5 MOVE {words(0)}")
  ann.command("AT 1 5 AMEND {words(1)}", "ERR moved_on")
  ann.command("AT 1 {6 + line_count} AMEND {words(1)}")
  _ = exec.stop(server, :kill, 10s)
}

// The record has private items in it.
fn check_files_are_private() {
  names = io.list_names("data")
  if names.is_empty() { panic("nothing was saved") }
  for name in names {
    details = file_details.metadata("data/{name}", true) else panic("a file has gone")
    if (details.mode & 0o077) != 0 { panic("other users may open a saved file") }
  }
}

fn main() {
  port = settings.port("PORT") else panic("PORT isn't set")
  people = roll.map(((name, role)) => (Text(name), role)) + voters().map(name => (name, 1))
  io.save("roll.txt", people.map(((name, role)) => "{name} {role} {token_of(name)}\n").join(""))

  first = start_server(port)
  hold_meeting(port)
  _ = exec.stop(first, :kill, 10s)

  second = start_server(port)
  check_history(port)
  hold_vote(port)
  _ = exec.stop(second, :kill, 10s)

  third = start_server(port)
  count_vote(port)
  list_decisions(port)
  if exec.stop(third, :term, 10s) is not :exited(0) { panic("the server didn't stop cleanly") }

  check_files_are_private()
  list_older_decisions(port)
  resume_older_turn(port)
}
