// What a scene's clients can do. Each connection has a name, which is usually its person's.
import tasks
import server/scenarios { close, write_bytes, write_bytes_until }
import ./council { login }

// ## Sending and receiving

// Sends a line on the named connection, which stays open, and returns the lines that arrive.
pub fn send(connection: Str, line: Str) -> Text {
  write_bytes(connection, "{line}\n", 10s).bytes().utf8_lossy().trim_end()
}

pub fn receive(connection: Str) -> Text {
  write_bytes(connection, "", 200ms).bytes().utf8_lossy().trim_end()
}

// Returns all that arrives until the connection goes quiet.
pub fn catch_up(connection: Str) -> List<Text> {
  write_bytes_until(connection, "", 2s, _ => false).bytes().utf8_lossy().lines().map(it => copy it)
}

pub fn reply_in(arrived: Str) -> Text {
  arrived.lines().first_where(it => it.starts_with("OK") or it.starts_with("ERR")) else ""
}

// Returns just the reply's first line, and drops the broadcasts around it.
pub fn ask(connection: Str, line: Str) -> Text { reply_in(send(connection, line)) }

pub fn must(connection: Str, lines: [Str]) {
  for line in lines { expect ask(connection, line).starts_with("OK") }
}

// Each step is a connection, what it sends, and the reply that it should get.
pub fn play(steps: [(Str, Str, Str)]) {
  for (connection, line, reply) in steps { expect ask(connection, line) == reply }
}

// Returns the lines of the open item that a command makes, as its sender hears them.
pub fn lines_from(connection: Str, command: Str) -> Text {
  _ = receive(connection)
  send(connection, command).strip_prefix("OK\n") else panic("the command was refused")
}

// Returns the whole reply, without the broadcasts that were waiting.
pub fn listing(connection: Str, request: Str = "DECISIONS") -> Text {
  _ = receive(connection)
  send(connection, request)
}

// ## Signing in

pub fn sign_in_on(connection: Str, name: Str) {
  expect send(connection, login(name)).starts_with("OK {name} ")
}

// Gives each person a connection that has their name.
pub fn sign_in(names: [Str]) {
  for name in names { sign_in_on(name, name) }
}

// Gives each person a new connection, in place of the one that has their name.
pub fn reconnect(names: [Str]) {
  for name in names { close(name) }
  sign_in(names)
}

// ## Races and faults

// Sends each line on its connection at the same time, and returns all that arrives on each.
pub fn send_together(steps: [(Str, Str)]) -> List<Text> {
  tasks.map(steps, ((connection, line)) => send(connection, line))
}

// A test that calls this runs many times, with the server's tasks in different orders.
pub fn in_any_order<T>(steps: fn() -> T) -> T { simulate(only: [], steps) }

// Returns the reply to each line, when they're all sent at the same time.
pub fn race(steps: [(Str, Str)]) -> List<Text> {
  in_any_order(() => send_together(steps)).map(arrived => reply_in(arrived))
}

// After a fault there may be no reply, or one that's in doubt. Any other has to be true.
pub fn expect_true_reply(reply: Str, was_saved: Bool) {
  if reply != "" and reply != "ERR maybe_saved" { expect was_saved == (reply == "OK") }
}
