// Handles one connection. A command gets its reply only once it's safely on disk.
import error
import net
import tasks
import server/listener
import server/rules
import ./meeting { Command, Meeting, database }
import ./output
import ./people { Person }
import ./protocol { Query }
import ./refusal { Refusal }
import ./roll { Roll }
import ./words

const max_line_size = words.max_size + 64

pub const options: listener.Options = listener.Options {
  idle_timeout: 30s,  // This is how long a client has to sign in.
  request_read_timeout: 60s,
  shutdown_timeout: 4s,
  files_per_connection: 0,
  memory_per_connection: 256 << 10,  // This holds a page of the longest lines, and its reply.
  limits: tasks.Limits { cpu: :per_slice(10s), memory: 8 << 20 },
}

pub fn handle_connection(edit connection: listener.Connection, roll: Roll) {
  connection.mark_idle()
  login = connection.read_line(max_line_size)
  person = roll.sign_in(connection.socket, protocol.parse_login(login)) catch reason {
    return connection.send(output.refused(reason))
  }

  connection.send(output.welcome(person))
  connection.idle_timeout = forever  // A person may only listen. TCP keepalive drops a dead client.
  loop {
    connection.mark_idle()  // A shutdown doesn't wait for a connection that is between requests.
    line = connection.read_line(max_line_size)
    reply = respond(person, line) catch e {
      match e {
        Refusal(reason) => output.refused(reason)
        error.Error(failure) => {
          Log.line("can't save a change: {failure}")
          if failure.had_no_effect() { "ERR not_saved\n" } else { "ERR maybe_saved\n" }
        }
      }
    }

    connection.send(reply)
  }
}

fn respond(person: Person, line: [u8]) -> Text {
  match protocol.parse(line) {
    :query(query) => answer(database.state(), person, query)
    :command(command) => carry_out(person, command)
  }
}

fn answer(meeting: Meeting, person: Person, query: Query) -> Text {
  match query {
    :agenda(after) => output.agenda(meeting.agenda(person, after))
  }
}

fn carry_out(person: Person, command: Command) -> Text {
  output.done(database.change(rules.no_caller(), (meeting, _) => meeting.run(person, command)))
}

pub fn send_goodbye(socket: net.Conn, reason: listener.EndReason) {
  match reason {
    :full => _ = Net.write(socket, "BYE full\n")
    :draining => _ = Net.write(socket, "BYE shutting_down\n")
    :idle => _ = Net.write(socket, "BYE idle\n")
    :too_long => _ = Net.write(socket, "BYE too_long\n")
    :stopped(_) | :closed | :aborted => {}
  }
}
