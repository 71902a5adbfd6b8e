// These tests run the real main on a simulated network, disk and clock.
import random
import server/listener
import server/scenarios { checkpoint, close, move_clock, send_sigterm, start, wait, write_bytes }
import ./scenes/helpers/clients {
  ask, catch_up, expect_true_reply, in_any_order, lines_from, listing, must, play, race, receive,
  reconnect, send, send_together, sign_in, sign_in_on,
}
import ./scenes/helpers/council { everyone, everyone_but, login, roll_of }
import ./scenes/helpers/meetings {
  divide, give_floor, in_meeting, ready_to_decide, strict_rules, take_turn, usual_rules,
}
import ./scenes/helpers/servers { flags, restart_after, restart_with }

with scenarios

// The real server is full only at tens of thousands of connections.
fn main_with_eight_places() -> u8 {
  run(listener.Options { ..talk.options, max_connections: 8 }) catch _ { return 1 }
  0
}

// Di isn't on this roll, so five places are kept for the council, and the gallery has three.
fn with_eight_places(scene: fn()) {
  text = roll_of(everyone_but(["di"]))
  scenarios.run(main_with_eight_places, settings: flags, files: [("roll.txt", text)], scene)
}

test "when the server is full, a newcomer takes only the place of someone who hasn't signed in" {
  with_eight_places(() => {
    seats: List<Text> = ["first seat", "second seat"]
    sign_in(["cleo", "mayor", "ann"])
    for number in 0..2 { sign_in_on("cleo's phone {number}", "cleo") }
    for seat in seats { sign_in_on(seat, "pat") }
    expect receive("stranger") == ""
    wait(4s)
    expect is_turned_away("bob")

    wait(2s)
    sign_in(["bob"])
    expect write_bytes("stranger", "", 100ms).is_closed()

    wait(1m)
    expect is_turned_away("pat") and is_turned_away("cy")
    for name in seats + ["cleo", "ann", "bob"] { expect send(name, "STATUS") == "OK 0" }
  })
}

fn is_turned_away(name: Str) -> Bool { send("{name} at the door", login(name)) == "BYE full" }

test "a crowd in the gallery doesn't keep the chair from reconnecting" {
  with_eight_places(() => {
    sign_in(["cleo"])
    for seat in 0..10 { _ = send("seat {seat}", login("pat")) }
    must("cleo", ["CHAIR mayor"])
    expect send("mayor", login("mayor")) == "OK mayor member"
  })
}

type GalleryStep = arrives | leaves | hangs_up_midline | hears_news | waits

test "whatever the public does, the gallery has the spare places and the council has its own" (
  steps: List<GalleryStep>,
) {
  with_eight_places(() => {
    sign_in(["cleo"])
    var seated = List<Text>()
    for number, step in steps + [:arrives; 9] {
      match step {
        :arrives => {
          reply = send("seat {number}", login("pat"))
          expect reply == if seated.size < 3 { "OK pat public" } else { "BYE full" }
          if seated.size < 3 { seated.push("seat {number}") }
        }
        :leaves | :hangs_up_midline => {
          seat = seated.pop() else continue
          if step is :hangs_up_midline { _ = write_bytes(seat, "STA", 100ms) }
          close(seat)
          wait(100ms)
        }
        :hears_news => must("cleo", ["CHAIR mayor"])
        :waits => wait(6s)
      }
    }

    sign_in(["mayor", "ann", "bob", "cy"])
  })
}

// Returns what Pat is sent when someone comes to a full server during a private item.
fn seen_from_full_gallery(is_debated: Bool) -> Text {
  var seen = ""
  with_eight_places(() => {
    sign_in(["cleo", "mayor", "ann", "bob", "cy"])
    must("cleo", ["CHAIR mayor", "ITEM private Rent", "RULES {usual_rules}"])
    must("mayor", ["OPEN 1"])
    for number in 0..2 { sign_in_on("cleo's phone {number}", "cleo") }
    sign_in(["pat"])
    wait(6s)
    if is_debated { must("mayor", ["SAY Two million"]) }
    seen = "{send("pat's phone", login("pat"))}, {receive("pat")}"
  })

  seen
}

test "a full server doesn't show an outsider whether anyone is speaking in private" {
  expect seen_from_full_gallery(is_debated: true) == seen_from_full_gallery(is_debated: false)
}

test "strangers with no token can't clear the gallery" {
  with_eight_places(() => {
    sign_in(["pat"])
    wait(6s)
    for number in 0..10 { _ = receive("stranger {number}") }
    expect send("pat", "STATUS") == "OK 0"
  })
}

type DoorStep = stranger | slow_stranger | member | public | private_words | pause

// Cy and Pat are excluded from the open item, so they should be sent nothing at all.
test "whoever comes to a full server, and whatever is said in private, nobody loses their place" (
  steps: List<DoorStep>,
) {
  with_eight_places(() => {
    sign_in(["cleo", "mayor", "cy"])
    must("cleo", ["CHAIR mayor", "ITEM private Rent", "RULES {usual_rules}"])
    must("mayor", ["OPEN 1"])
    must("cy", ["DECLARE 1"])
    sign_in(["pat", "ann", "bob"])
    sign_in_on("ann's phone", "ann")
    for number, step in steps {
      newcomer = "newcomer {number}"
      match step {
        :stranger => _ = receive(newcomer)
        :slow_stranger => _ = write_bytes(newcomer, "L", 100ms)
        :member => _ = send(newcomer, login("bob"))
        :public => _ = send(newcomer, login("pat"))
        :private_words => must("mayor", ["SAY Two million"])
        :pause => wait(6s)
      }
    }

    for name in ["cy", "pat"] { expect send(name, "AGENDA 1") == "OK 0" }
    for name in ["cleo", "mayor", "ann", "bob"] { expect ask(name, "AGENDA 1") == "OK 0" }
  })
}

test "a speech ends when its time is up, even across a restart" {
  in_meeting(["ann"], strict_rules, () => {
    give_floor("ann")
    wait(100s)
    restart_after(:power_failure, ["ann"])
    wait(75s)
    expect send("ann", "SAY Finally") == "OK\nLIVE 1 3 said ann Finally"
    wait(5s)
    expect receive("ann") == "LIVE 1 4 ended ann time_up"
    expect send("ann", "SAY One more thing") == "ERR no_floor"
  })
}

// ## The list of decisions

fn carry(words: Str) {
  take_turn("ann", ["MOVE {words}"])
  must("mayor", ["DECIDE carried"])
}

fn page_of(lines: [Text]) -> Text { "OK {lines.size}\n{lines.join("\n")}".trim_end() }

test "a decision is listed with its question and its totals, for everyone and after a crash" {
  ready_to_decide(() => {
    expect listing("pat") == "OK 0"
    divide([("ann", "for"), ("bob", "for"), ("cy", "against"), ("di", "abstain")])
    must("mayor", ["COUNT", "DECIDE lost"])
    expected = """
      OK 2
      DECISION 1 17 carried 2/1/1 amendment bob By 2%
      DECISION 1 19 lost - motion ann Raise the tax
      """
    for name in ["pat", "cleo", "ann"] { expect listing(name) == expected }

    restart_after(:crash, ["pat", "cleo", "ann"])
    for name in ["pat", "cleo", "ann"] { expect listing(name) == expected }
  })
}

test "nested amendments are listed as they end, without a casting vote or the pending motion" {
  ready_to_decide(() => {
    divide([("ann", "for"), ("bob", "against")])
    must("mayor", ["COUNT against"])
    take_turn("di", ["AMEND By 1%", "AMEND From May"])
    must("mayor", ["DECIDE withdrawn", "DECIDE carried"])
    expect listing("pat") == """
      OK 3
      DECISION 1 16 lost 1/1/0 amendment bob By 2%
      DECISION 1 23 withdrawn - amendment di From May
      DECISION 1 25 carried - amendment di By 1%
      """
  })
}

test "an inquorate count is no decision, and lends no totals to the next" {
  ready_to_decide(() => {
    must("mayor", ["DIVIDE", "COUNT"])
    expect listing("pat", "HISTORY 1 12") == "OK 1\nPAST 1 13 inquorate"
    expect listing("pat") == "OK 0"
    must("mayor", ["DECIDE carried"])
    expect listing("pat") == "OK 1\nDECISION 1 14 carried - amendment bob By 2%"
  })
}

test "decisions are listed by item, whichever was taken first, and after any place" {
  ready_to_decide(() => {
    must("mayor", ["DECIDE lost", "DECIDE lost", "CLOSE", "OPEN 3"])
    carry("Plant trees")
    must("mayor", ["CLOSE", "OPEN 2"])
    carry("Mend them")
    lines: List<Text> = [
      "DECISION 1 9 lost - amendment bob By 2%",
      "DECISION 1 11 lost - motion ann Raise the tax",
      "DECISION 2 5 carried - motion ann Mend them",
      "DECISION 3 5 carried - motion ann Plant trees",
    ]
    expect listing("pat") == page_of(lines)

    most = Int.max_value()
    for (item, line, skipped) in [
      (1, 9, 1),
      (2, 0, 2),
      (9, 0, 4),
      (0, 99, 0),
      (1, 10, 1),
      (1, most, 2),
      (most, most, 4),
    ] {
      expect listing("pat", "DECISIONS {item} {line}") == page_of(lines[skipped..])
    }
  })
}

test "decisions come 50 at a time" {
  ready_to_decide(() => {
    must("mayor", ["DECIDE lost", "DECIDE lost"])
    for _ in 0..58 { carry("Again") }
    _ = catch_up("pat")
    first = listing("pat")
    expect first.starts_with("OK 50\n") and first.lines().size == 51
    expect first.ends_with("\nDECISION 1 299 carried - motion ann Again")
    expect listing("pat", "DECISIONS 1 299")
      == page_of(List.filled_by(10, i => "DECISION 1 {305 + 6 * i} carried - motion ann Again"))
  })
}

test "the list takes two numbers or none, and records nothing" {
  ready_to_decide(() => {
    for arguments in ["1", "1 x", "-1 0", "1 2 3", "", "1 ", "1 -1", "1  2"] {
      expect listing("pat", "DECISIONS {arguments}") == "ERR bad_request"
    }

    expect listing("pat") == "OK 0"
    expect ask("pat", "HISTORY 1") == "OK 8"
  })
}

test "an abandoned item's decisions are listed, and its lapsed motion isn't" {
  ready_to_decide(() => {
    must("mayor", ["DECIDE lost", "DIVIDE", "VOTE for", "DECLARE 1"])
    must("cleo", ["ABANDON"])
    must("mayor", ["OPEN 2"])
    carry("Mend them")
    expect listing("pat") == """
      OK 2
      DECISION 1 9 lost - amendment bob By 2%
      DECISION 2 5 carried - motion ann Mend them
      """
  })
}

test "someone who is excluded from an item gets none of its decisions, and no shorter a page" {
  ready_to_decide(() => {
    must("mayor", ["DECIDE lost", "DECIDE lost"])
    for _ in 0..50 { carry("Again") }
    must("mayor", ["CLOSE", "OPEN 2"])
    carry("Mend them")
    must("cleo", ["PRIVATE 1"])
    must("bob", ["DECLARE 1"])
    for name in ["pat", "bob"] {
      _ = catch_up(name)
      for request in ["DECISIONS", "DECISIONS 1 0", "DECISIONS 1 9", "DECISIONS 1 999"] {
        expect listing(name, request) == "OK 1\nDECISION 2 5 carried - motion ann Mend them"
      }
    }

    for name in ["cleo", "ann"] {
      expect listing(name).starts_with("OK 50\nDECISION 1 9 lost - amendment bob By 2%\n")
    }
  })
}

test "a list that races with a count, and then an exclusion, has all of the decision or none" {
  ready_to_decide(() => {
    divide([("ann", "for"), ("bob", "against")])
    _ = receive("pat")
    heard = in_any_order(() => {
      rivals = [("mayor", "COUNT for"), ("cleo", "PRIVATE 1")]
      rivals.map(rival => send_together([rival, ("pat", "DECISIONS\nDECISIONS")])[1])
    })

    (earlier, later) = heard.join("\n").cut_text("NOTICE private 1")
    expect not (later else "").contains("DECISION")
    listed = earlier.lines().filter(line => line.starts_with("DECISION"))
    expect listed.size == earlier.count("OK 1")
    for line in listed {
      expect line == "DECISION 1 16 carried 1/1/0 amendment bob By 2%"
    }

    expect listing("pat") == "OK 0"
  })
}

test "whatever fails, a decision is listed just if its transcript has it" {
  ready_to_decide(() => {
    divide([("ann", "for"), ("bob", "abstain")])
    reply = simulate(() => ask("mayor", "COUNT"))

    reconnect(["pat"])
    is_decided = send("pat", "HISTORY 1").contains("PAST 1 15 decided carried")
    expect send("pat", "DECISIONS")
      == if is_decided { "OK 1\nDECISION 1 15 carried 1/0/1 amendment bob By 2%" } else { "OK 0" }
    expect_true_reply(reply, was_saved: is_decided)
  })
}

// ## Commands that say where they're meant for

test "words that are meant for a private item don't land on the public one before it" {
  in_meeting(everyone, () => {
    pasted = ["CLOSE", "OPEN 2", "AT 2 0 SAY The tenant owes 9,000"]
    must("ann", ["POINT"])
    expect pasted.map(line => ask("mayor", line))
      == ["ERR floor_taken", "ERR item_open", "ERR moved_on"]
    expect listing("pat", "HISTORY 1") == "OK 1\nPAST 1 1 point ann 60"

    must("ann", ["YIELD"])
    must("mayor", pasted)
    expect receive("cleo").ends_with("\nLIVE 2 1 said mayor The tenant owes 9,000")
    expect receive("pat") == "LIVE 1 2 ended ann yielded\nNOTICE closed 1\nNOTICE opened 2"
  })
}

test "a repeated decision doesn't land on the next question, even after a crash" {
  ready_to_decide(() => {
    expect ask("mayor", "AT 1 8 DECIDE carried") == "OK"
    expect ask("mayor", "AT 1 8 DECIDE carried") == "ERR moved_on"

    restart_after(:crash, ["mayor", "ann", "bob"])
    play([
      ("mayor", "AT 1 8 DECIDE carried", "ERR moved_on"),
      ("mayor", "AT 1 10 DIVIDE", "OK"),
      ("ann", "AT 1 10 VOTE for", "ERR moved_on"),
      ("ann", "AT 1 11 VOTE for", "OK"),
      ("bob", "AT 1 11 VOTE for", "OK"),
      ("mayor", "AT 1 11 COUNT", "OK"),
    ])
    expect listing("ann") == """
      OK 2
      DECISION 1 9 carried - amendment bob By 2%
      DECISION 1 17 carried 2/0/0 motion ann Raise the tax
      """
  })
}

test "a late STOP for a point of order doesn't end the speech that has resumed" {
  in_meeting(everyone, () => {
    play([
      ("ann", "QUEUE", "OK"),
      ("mayor", "CALL", "OK"),
      ("bob", "POINT", "OK"),
      ("bob", "YIELD", "OK"),
      ("mayor", "AT 1 3 STOP", "ERR moved_on"),
      ("ann", "SAY Thanks", "OK"),
      ("bob", "QUEUE", "OK"),
      ("mayor", "AT 1 8 STOP", "ERR moved_on"),
      ("bob", "AT 1 5 STOP", "ERR not_chair"),
    ])
    expect lines_from("mayor", "AT 1 5 STOP") == "LIVE 1 8 ended ann stopped"
  })
}

test "AT is refused for the item that it names, before any refusal of the command's own" {
  in_meeting(everyone, () => {
    play([
      ("di", "DECLARE 1", "OK"),
      ("di", "AT 1 0 QUEUE", "ERR excluded"),
      ("di", "AT 1 99 QUEUE", "ERR excluded"),
      ("di", "AT 2 0 QUEUE", "ERR moved_on"),
      ("pat", "AT 2 0 QUEUE", "ERR excluded"),
      ("pat", "AT 3 0 QUEUE", "ERR no_such_item"),
      ("pat", "AT 1 2 QUEUE", "ERR moved_on"),
      ("pat", "AT 1 1 QUEUE", "ERR not_member"),
      ("ann", "AT 3 0 QUEUE", "ERR no_such_item"),
      ("ann", "AT 0 0 QUEUE", "ERR no_such_item"),
      ("ann", "AT 1 {Int.max_value()} QUEUE", "ERR moved_on"),
      ("cleo", "AT 1 0 ABANDON", "ERR has_chair"),
      ("mayor", "AT 1 0 CLOSE", "OK"),
      ("mayor", "AT 1 0 CLOSE", "ERR moved_on"),
    ])
  })
}

test "AT takes two numbers and a command for the open item, with words as long as ever" {
  in_meeting(everyone, () => {
    for rest in ["", " 1 0", " 1 QUEUE", " 1 -1 QUEUE", " 1  0 QUEUE", " 1 0 AT 1 0 QUEUE"] {
      expect ask("mayor", "AT{rest}") == "ERR bad_request"
    }

    for command in [
      "STATUS",
      "AGENDA",
      "HISTORY 1",
      "DECISIONS",
      "OPEN 2",
      "PRIVATE 1",
      "DECLARE 1",
      "CHAIR ann",
      "RULES {usual_rules}",
      "ITEM public Parks",
      "ITEM public \u{1b}",
      "QUEUE 1",
      "",
    ] {
      for name in ["mayor", "cleo"] { expect ask(name, "AT 1 0 {command}") == "ERR bad_request" }
    }

    (longest, most) = ("x".repeat(2_000), Int.max_value())
    expect lines_from("mayor", "AT 1 0 SAY {longest}") == "LIVE 1 1 said mayor {longest}"
    expect ask("mayor", "AT 1 0 SAY {longest}x") == "ERR bad_words"
    expect ask("mayor", "AT {most} {most} AMEND {longest}") == "ERR no_such_item"
  })
}

test "when one decision is sent on three connections at once, it ends just its own question" {
  ready_to_decide(() => {
    connections = ["mayor", "mayor's phone", "mayor's tablet"]
    for connection in connections[1..] { sign_in_on(connection, "mayor") }
    replies = race(connections.map(it => (it, "AT 1 8 DECIDE carried")))

    expect replies.sorted() == ["ERR moved_on", "ERR moved_on", "OK"]
    expect listing("pat") == "OK 1\nDECISION 1 9 carried - amendment bob By 2%"
  })
}

test "when a STOP races with the end of its point of order, the speech goes on" {
  in_meeting(everyone, () => {
    play([("ann", "QUEUE", "OK"), ("mayor", "CALL", "OK"), ("bob", "POINT", "OK")])
    replies = race([("mayor", "AT 1 3 STOP"), ("bob", "AT 1 3 YIELD")])

    expect replies.sorted() == ["ERR moved_on", "OK"]
    expect listing("pat", "STATUS").contains("\nFLOOR ann ")
  })
}

test "whatever fails, a decision that's sent again with AT is made just once" {
  ready_to_decide(() => {
    _ = simulate(() => ask("mayor", "AT 1 8 DECIDE carried"))

    restart_after(:crash, ["mayor"])
    is_decided = listing("mayor") != "OK 0"
    expect ask("mayor", "AT 1 8 DECIDE carried") == if is_decided { "ERR moved_on" } else { "OK" }
    expect listing("mayor") == "OK 1\nDECISION 1 9 carried - amendment bob By 2%"
  })
}

const no_seats = "the gallery has no seats"

// Cleo and the mayor are two of the council, and Pat is on the roll too.
fn roll_with_council_of(size: Int) -> Text {
  others = List.filled_by(size - 2, number => roll_of(["member{number}"]))
  roll_of(["cleo", "mayor", "pat"]) + others.join("")
}

test "a server with more members than places starts, and warns that the gallery has no seats" {
  with_eight_places(() => {
    since = checkpoint()
    restart_with(roll_with_council_of(5))
    expect not since.was_logged(no_seats)

    restart_with(roll_with_council_of(304))
    expect since.was_logged(no_seats) and since.was_logged("ulimit")
    sign_in(["mayor"])
  })
}

test "whatever the council's size, the server warns just when it would turn all the public away" {
  size = each(4..12)
  with_eight_places(() => {
    since = checkpoint()
    restart_with(roll_with_council_of(size))
    expect since.was_logged(no_seats) == is_turned_away("pat")
  })
}

// ## The machine's clock

// Runs a scene in which Ann has just been called, for a speech of 600 seconds.
fn ann_has_the_floor(scene: fn()) {
  in_meeting(everyone, () => {
    give_floor("ann")
    scene()
  })
}

// The seconds that STATUS gives to Ann's speech, or none if she doesn't have the floor.
fn anns_seconds() -> Int? {
  sign_in_on("onlooker", "pat")
  status = send("onlooker", "STATUS")
  close("onlooker")
  status.cut_text("\nFLOOR ann ").1?.to_int()
}

test "a speech lasts its true time, though the clock is set back or forward an hour" {
  shift = each(-1h, 1h)
  ann_has_the_floor(() => {
    wait(100s)
    move_clock(shift)
    expect anns_seconds() == 500

    must("bob", ["POINT"])
    wait(10s)
    expect lines_from("bob", "YIELD") == "LIVE 1 4 ended bob yielded\nLIVE 1 5 floor ann 500"
    wait(499s)
    expect receive("bob") == ""
    wait(1s)
    expect receive("bob") == "LIVE 1 6 ended ann time_up"
  })
}

test "a speech's time runs on while the server is down" {
  ann_has_the_floor(() => {
    restart_after(:shutdown, [], down_for: 100s)
    expect anns_seconds() == 500
  })
}

test "a speech gains no time if the clock is set back while the server is down" {
  ann_has_the_floor(() => {
    send_sigterm()
    move_clock(-1h)
    start([])
    expect anns_seconds() == 600

    reconnect(["pat"])
    wait(600s)
    expect receive("pat") == "LIVE 1 3 ended ann time_up"
  })
}

type ClockStep = pause | point | yields | next_speech | restart | crash

// Returns all that Ann and Pat are told while the meeting takes some random steps. The clock is
// only set while the server runs, and each time that it stops, it's down for 20 seconds.
fn seen_of_turns(seed: Int, sets_clock: Bool) -> Text {
  var rng = random.new(seed), seen = ""
  ann_has_the_floor(() => {
    for _ in 0..20 {
      shift = [2s, 30s, 1h, 400 * 24h][rng.below(4)] * [-1, 1][rng.below(2)]
      if rng.below(2) == 0 and sets_clock { move_clock(shift) }

      step = ClockStep.all[rng.below(ClockStep.all.size)]
      match step {
        :pause => wait([5s, 70s][rng.below(2)])
        :point => _ = ask("bob", "POINT")
        :yields => _ = ask("bob", "YIELD")
        :next_speech => {
          for (name, line) in [("mayor", "STOP"), ("ann", "QUEUE"), ("mayor", "CALL")] {
            _ = ask(name, line)
          }
        }
        :restart => restart_after(:shutdown, everyone, down_for: 20s)
        :crash => {
          // If it crashed in the very instant after the clock was set, nothing would show that.
          wait(1s)
          restart_after(:crash, everyone, down_for: 20s)
        }
      }

      seen.add(ask("ann", "SAY Am I in time?") + send("pat", "STATUS"))
    }
  })

  seen
}

test "however the clock is set while the server runs, every turn goes as it would have" {
  seed = each(0..8)
  expect seen_of_turns(seed, sets_clock: true) == seen_of_turns(seed, sets_clock: false)
}
