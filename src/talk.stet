// Handles one connection. Nothing is confirmed or broadcast until it's safely on disk.
import error
import net
import tasks
import server/listener
import server/rate
import server/rules
import server/saved_state
import ./gallery { Gallery, Seat }
import ./item { ItemId }
import ./meeting { Bookmark, Command, Meeting, News, database }
import ./meeting_clock { MeetingClock }
import ./output
import ./people { Person }
import ./protocol { Query, max_line_size }
import ./refusal { Refusal }
import ./roll { Roll }

// This is far faster than anyone types. It keeps one person from flooding the record.
const command_rate = rate.Rate { name: "commands", n: 10, per: 1s, burst: 1_000 }

// The listener's `request_read_timeout` would also cut off a speaker who types slowly.
const time_to_sign_in = 60s

pub const options: listener.Options = listener.Options {
  idle_timeout: 30s,  // This is how long a client may be silent before it has signed in.
  shutdown_timeout: 4s,
  files_per_connection: 0,
  memory_per_connection: 256 << 10,  // This holds a page of the longest lines, and its reply.
  limits: tasks.Limits { cpu: :per_slice(10s), memory: 8 << 20 },
}

// A person who has signed in, and what it takes to answer them.
type Session { person: Person, roll: read Roll, clock: MeetingClock }

spec fn is_signed_in(person: Person) -> Bool {
  any Roll.sign_in(_, _, _) returned found { found == person }
}

pub fn handle_connection(edit connection: listener.Connection, roll: Roll, clock: MeetingClock) {
  // A connection acts and asks only in the name of the person who signed in on it.
  claim before Meeting.run(_, who, _, _) { is_signed_in(who) }
  claim before Meeting.check_bookmark(_, who, _) { is_signed_in(who) }
  claim before Meeting.news(_, who, _) { is_signed_in(who) }
  claim before Meeting.history(_, who, _) { is_signed_in(who) }
  claim before Meeting.agenda(_, who, _) { is_signed_in(who) }
  claim before Meeting.decisions(_, who, _) { is_signed_in(who) }
  claim before Meeting.status(_, who) { is_signed_in(who) }

  connection.mark_idle()
  login = tasks.limit_waits(time_to_sign_in, () => connection.read_line(max_line_size))
  person = roll.sign_in(connection.socket, protocol.parse_login(login)) catch reason {
    return connection.send(output.refused(reason))
  }

  // The seat is held until the connection ends.
  _seat: Seat? = if person.role is :public {
    Gallery.take_seat() else fail listener.EndReason.full
  } else {
    none
  }

  Session { person, roll, clock }.attend(edit connection)
}

// Answers a person's requests, and between them sends what they may hear. The connection keeps only
// its position in the record, so a slow listener holds up nobody, and whether they may hear a line
// is decided when it's about to be sent.
fn Session.attend(self, edit connection: listener.Connection) {
  // Each page of the feed begins where the last one ended, and the last one has been sent.
  claim before Meeting.news(_, _, after) {
    if last Meeting.news returned page { after == page.through and was_sent(page) }
  }

  var position = database.state().last_position(), is_too_long = false
  connection.send(output.welcome(@person))
  connection.idle_timeout = forever  // A person may only listen. TCP keepalive drops a dead client.

  // Evicting idle listeners would let a stranger clear the gallery. It would also show an outsider
  // when a hidden item is debated, since each of its lines wakes their connection.
  connection.evict_when_full = :never

  loop {
    news = database.state().news(@person, position)
    position = news.through
    connection.send(output.broadcast(news.entries))

    growth = database.watch(meeting => meeting.has_news(news.through)) catch _ {
      fail listener.EndReason.aborted
    }

    connection.mark_idle()  // A shutdown doesn't wait for a connection that is between requests.
    arrived = connection.read_line_or(
      max_line_size,
      growth.key,
      () => growth.is_due(),
    ) catch :too_long {
      // The line is dropped a piece at a time, so that the feed doesn't wait for its end.
      connection.skip(max_line_size)
      is_too_long = true
      continue
    }

    line = arrived else continue
    connection.send(if is_too_long { output.refused(:too_long) } else { @reply_to(line) })
    is_too_long = false
  }
}

spec fn was_sent(page: News) -> Bool {
  any listener.Connection.send(_, bytes) returned _ {
    bytes == output.broadcast(page.entries).bytes
  }
}

fn Session.reply_to(self, line: [u8]) -> Text {
  @respond(line) catch e {
    match e {
      Refusal(reason) => output.refused(reason)
      error.Error(failure) => {
        Log.line("can't save a change: {failure}")
        output.save_failed(failure)
      }
    }
  }
}

fn Session.respond(self, line: [u8]) -> Text {
  // Only a member is put in the chair.
  claim before Meeting.run(_, who, given, _) {
    if who.role is :clerk and given is :appoint_chair(name) { @roll.has_member(name) }
  }

  match protocol.parse(line) {
    :query(query) => @answer(database.state(), query)
    :command(command, bookmark) => {
      @check_pace()
      @check_nominee(command)
      output.done(@carry_out(command, bookmark))
    }
  }
}

fn Session.answer(self, meeting: Meeting, query: Query) -> Text {
  claim before output.status(_, given) { last MeetingClock.now returned time and given == time }

  match query {
    :status => output.status(meeting.status(@person), @clock.now())
    :agenda(after) => output.agenda(meeting.agenda(@person, after))
    :history(after) => output.history(meeting.history(@person, after))
    :decisions(after) => output.decisions(meeting.decisions(@person, after))
  }
}

fn Session.check_pace(self) {
  if not rate.spend(command_rate, @person.name, 1) { fail Refusal.too_fast }
}

// Anyone but a clerk is refused later as not a clerk, so they can't use this to search the roll.
fn Session.check_nominee(self, command: Command) {
  if @person.role is :clerk and command is :appoint_chair(name) and not @roll.has_member(name) {
    fail Refusal.not_member
  }
}

// Runs the command as one saved change. Returns the item's number if it added one.
fn Session.carry_out(self, command: Command, bookmark: Bookmark?) -> ItemId? {
  // It runs as it was given, on a meeting that's still at any bookmark that came with it.
  claim before Meeting.run(meeting, who, given, _) {
    who == @person and given == command and if bookmark is some(seen) { meeting.is_at(seen) }
  }

  // A command that excludes someone may use the room that the store keeps back.
  claim before Meeting.run(_, _, given, _) {
    if given is :declare_interest(_) | :make_private(_) { saved_state.Tx.allow_when_full called }
  }

  database.change(rules.no_caller(), (meeting, tx) => {
    // The command and the saved rules go by the meeting's clock, as it's read during this change.
    claim before Meeting.run(current, _, _, given) {
      last MeetingClock.now returned time and given == time and current.last_reading.time == time
    }

    // People have to be able to leave an item, or be shut out of it, even when room is short.
    if command is :declare_interest(_) | :make_private(_) { tx.allow_when_full() }
    now = meeting.note_time(@clock.read())
    if bookmark is some(seen) { meeting.check_bookmark(@person, seen) }
    meeting.run(@person, command, now)
  })
}

pub fn send_goodbye(socket: net.Conn, reason: listener.EndReason) {
  if output.goodbye(reason) is some(line) { _ = Net.write(socket, line) }
}
