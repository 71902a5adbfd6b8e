// The scenes of a full server, which are here because they need main's private `run`. Those of
// every other subject are in scenes/.
import server/listener
import server/scenarios { checkpoint, close, wait, write_bytes }
import ./scenes/helpers/clients { ask, must, receive, send, sign_in, sign_in_on }
import ./scenes/helpers/council { everyone_but, login, roll_of }
import ./scenes/helpers/meetings { usual_rules }
import ./scenes/helpers/servers { flags, restart_with }

with scenarios

// The real server is full only at tens of thousands of connections.
fn main_with_eight_places() -> u8 {
  run(listener.Options { ..talk.options, max_connections: 8 }) catch _ { return 1 }
  0
}

// Di isn't on this roll, so five places are kept for the council, and the gallery has three.
fn with_eight_places(scene: fn()) {
  text = roll_of(everyone_but(["di"]))
  scenarios.run(main_with_eight_places, settings: flags, files: [("roll.txt", text)], scene)
}

fn is_turned_away(name: Str) -> Bool { send("{name} at the door", login(name)) == "BYE full" }

// ## Who gets a place

test "when the server is full, a newcomer takes only the place of someone who hasn't signed in" {
  with_eight_places(() => {
    seats: List<Text> = ["first seat", "second seat"]
    sign_in(["cleo", "mayor", "ann"])
    for number in 0..2 { sign_in_on("cleo's phone {number}", "cleo") }
    for seat in seats { sign_in_on(seat, "pat") }
    expect receive("stranger") == ""
    wait(4s)
    expect is_turned_away("bob")

    wait(2s)
    sign_in(["bob"])
    expect write_bytes("stranger", "", 100ms).is_closed()

    wait(1m)
    expect is_turned_away("pat") and is_turned_away("cy")
    for name in seats + ["cleo", "ann", "bob"] { expect send(name, "STATUS") == "OK 0" }
  })
}

test "a crowd in the gallery doesn't keep the chair from reconnecting" {
  with_eight_places(() => {
    sign_in(["cleo"])
    for seat in 0..10 { _ = send("seat {seat}", login("pat")) }
    must("cleo", ["CHAIR mayor"])
    expect send("mayor", login("mayor")) == "OK mayor member"
  })
}

type GalleryStep = arrives | leaves | hangs_up_midline | hears_news | waits

test "whatever the public does, the gallery has the spare places and the council has its own" (
  steps: List<GalleryStep>,
) {
  with_eight_places(() => {
    sign_in(["cleo"])
    var seated = List<Text>()
    for number, step in steps + [:arrives; 9] {
      match step {
        :arrives => {
          reply = send("seat {number}", login("pat"))
          expect reply == if seated.size < 3 { "OK pat public" } else { "BYE full" }
          if seated.size < 3 { seated.push("seat {number}") }
        }
        :leaves | :hangs_up_midline => {
          seat = seated.pop() else continue
          if step is :hangs_up_midline { _ = write_bytes(seat, "STA", 100ms) }
          close(seat)
          wait(100ms)
        }
        :hears_news => must("cleo", ["CHAIR mayor"])
        :waits => wait(6s)
      }
    }

    sign_in(["mayor", "ann", "bob", "cy"])
  })
}

// Returns what Pat is sent when someone comes to a full server during a private item.
fn seen_from_full_gallery(is_debated: Bool) -> Text {
  var seen = ""
  with_eight_places(() => {
    sign_in(["cleo", "mayor", "ann", "bob", "cy"])
    must("cleo", ["CHAIR mayor", "ITEM private Rent", "RULES {usual_rules}"])
    must("mayor", ["OPEN 1"])
    for number in 0..2 { sign_in_on("cleo's phone {number}", "cleo") }
    sign_in(["pat"])
    wait(6s)
    if is_debated { must("mayor", ["SAY Two million"]) }
    seen = "{send("pat's phone", login("pat"))}, {receive("pat")}"
  })

  seen
}

test "a full server doesn't show an outsider whether anyone is speaking in private" {
  expect seen_from_full_gallery(is_debated: true) == seen_from_full_gallery(is_debated: false)
}

test "strangers with no token can't clear the gallery" {
  with_eight_places(() => {
    sign_in(["pat"])
    wait(6s)
    for number in 0..10 { _ = receive("stranger {number}") }
    expect send("pat", "STATUS") == "OK 0"
  })
}

type DoorStep = stranger | slow_stranger | member | public | private_words | pause

// Cy and Pat are excluded from the open item, so they should be sent nothing at all.
test "whoever comes to a full server, and whatever is said in private, nobody loses their place" (
  steps: List<DoorStep>,
) {
  with_eight_places(() => {
    sign_in(["cleo", "mayor", "cy"])
    must("cleo", ["CHAIR mayor", "ITEM private Rent", "RULES {usual_rules}"])
    must("mayor", ["OPEN 1"])
    must("cy", ["DECLARE 1"])
    sign_in(["pat", "ann", "bob"])
    sign_in_on("ann's phone", "ann")
    for number, step in steps {
      newcomer = "newcomer {number}"
      match step {
        :stranger => _ = receive(newcomer)
        :slow_stranger => _ = write_bytes(newcomer, "L", 100ms)
        :member => _ = send(newcomer, login("bob"))
        :public => _ = send(newcomer, login("pat"))
        :private_words => must("mayor", ["SAY Two million"])
        :pause => wait(6s)
      }
    }

    for name in ["cy", "pat"] { expect send(name, "AGENDA 1") == "OK 0" }
    for name in ["cleo", "mayor", "ann", "bob"] { expect ask(name, "AGENDA 1") == "OK 0" }
  })
}

// ## The warning at startup

const no_seats = "the gallery has no seats"

// Cleo and the mayor are two of the council, and Pat is on the roll too.
fn roll_with_council_of(size: Int) -> Text {
  others = List.filled_by(size - 2, number => roll_of(["member{number}"]))
  roll_of(["cleo", "mayor", "pat"]) + others.join("")
}

test "a server with more members than places starts, and warns that the gallery has no seats" {
  with_eight_places(() => {
    since = checkpoint()
    restart_with(roll_with_council_of(5))
    expect not since.was_logged(no_seats)

    restart_with(roll_with_council_of(304))
    expect since.was_logged(no_seats) and since.was_logged("ulimit")
    sign_in(["mayor"])
  })
}

test "whatever the council's size, the server warns just when it would turn all the public away" {
  size = each(4..12)
  with_eight_places(() => {
    since = checkpoint()
    restart_with(roll_with_council_of(size))
    expect since.was_logged(no_seats) == is_turned_away("pat")
  })
}
