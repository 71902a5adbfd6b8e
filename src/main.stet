// council --listen HOST:PORT --roll FILE [--data DIR]
//
// A broker for a council's text meetings. README.md describes its protocol.
import cli
import net
import system
import tasks
import server/listener
import server/saved_state
import ./gallery { Gallery, Seating }
import ./meeting { Meeting, database }
import ./meeting_clock { MeetingClock }
import ./people { Name }
import ./roll { Roll }
import ./talk
import ./timekeeper

// The meeting changes only by a person's command or by the timer, so their claims cover it all.
claim never uses saved_state.Database.change except [talk.Session.carry_out, timekeeper.run]
claim never uses talk.Session.carry_out except [talk.Session.respond]

// Nothing listens or changes the meeting until the roll that it will use has been checked.
claim never uses listener.serve except [serve]
claim never uses saved_state.Database.change except [serve]

claim before serve(_, council, _) {
  any check_roll(checked, _) returned _ { identical(checked, council) }
}

data Options is cli.Cli {
  listen: net.Address,  // where clients connect
  roll: cli.File,       // the file that lists who may sign in
  data: cli.File?,      // the folder that holds the meeting's record (data by default)
}

// Interests are saved by name, so a member who was renamed would get back into the items they left.
fn check_roll(council: Roll, meeting: Meeting) {
  claim succeeds == every name: Name {
    if meeting.has_interest_of(name) { council.has(name) }
  }

  missing = meeting.interested_names().filter(name => not council.has(name))
  roll.refuse_any(
    missing.keys(),
    name => "the roll lacks {name} who has declared an interest",
    "put each name back on the roll, spelled as above. To retire a member, give them role 0",
  )
}

fn arrange_seating(places: Size, council_size: Size) -> Seating {
  seating = Seating(places, council_size)
  if seating.capacity == 0 {
    Log.line("the gallery has no seats: {council_size} members and clerks need all {places} places")
    Log.line("to let the public in, allow more open files (ulimit -n) or memory (STET_MEMORY)")
  }

  seating
}

fn serve(address: net.Address, council: Roll, limits: listener.Options) {
  clock = MeetingClock(database.state().starting_time(Clock.now()))
  has_listened = listener.serve(
    address.host,
    address.port,
    limits,
    port => Console.line("listening on {address.line_with_port(port)}"),
    connection => talk.handle_connection(edit connection, council, clock),
    talk.send_goodbye,
    background: () => timekeeper.run(clock),
  )
  if not has_listened { tasks.quit(1) }
}

fn run(limits: listener.Options) {
  system.private_file_modes()  // so that this machine's other users can't read private items
  options = cli.read<Options>("council")
  council = roll.load(options.roll.path())
  data: Path = options.data?.path() else "data"
  seating = arrange_seating(limits.effective_max_connections(), council.council_size())
  with saved_state.Store = database.open_in(data), Gallery = seating {
    check_roll(council, database.state())
    database.upkeep().run(() => serve(options.listen, council, limits))
  }
}

// The exit code is 2 for a bad option or roll, 3 if the data is in use, 4 if it's damaged, and 1
// for any other failure.
fn main() { run(talk.options) }
