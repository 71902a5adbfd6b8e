// Private items and declared interests, and what those who are excluded can learn.
import net
import server/listener
import server/scenarios { wait }
import ./helpers/clients {
  ask, in_any_order, must, play, receive, send, send_together, sign_in, sign_in_on,
}
import ./helpers/council { login }
import ./helpers/meetings { in_meeting, strict_rules, usual_rules }
import ./helpers/servers { restart_after }

with scenarios

// ## Private items

test "the public hears that a private item opens and closes, and nothing else of it" {
  in_meeting(["ann", "pat"], () => {
    must("mayor", ["CLOSE", "OPEN 2", "SAY The offer is two million", "CLOSE"])
    expect receive("pat") == "NOTICE closed 1\nNOTICE opened 2\nNOTICE closed 2"
    expect receive("ann").contains("LIVE 2 1 said mayor The offer is two million")
  })
}

test "history is for an item's audience, even after it has closed" {
  in_meeting([], () => {
    must("mayor", ["SAY Welcome", "CLOSE", "OPEN 2", "SAY Two million", "SAY Or three", "CLOSE"])
    sign_in(["ann", "pat"])
    expect send("pat", "HISTORY 1") == "OK 1\nPAST 1 1 said mayor Welcome"
    expect send("pat", "HISTORY 2") == "ERR excluded"
    expect send("pat", "HISTORY 3") == "ERR no_such_item"
    expect send("ann", "HISTORY 2 1") == "OK 1\nPAST 2 2 said mayor Or three"
    expect send("ann", "HISTORY 1 9223372036854775807") == "OK 0"
    expect send("ann", "HISTORY 1 -1") == "ERR bad_request"
  })
}

test "an item can go into private session partway through" {
  closer = each("mayor", "cleo")
  in_meeting(["ann", "pat"], () => {
    expect send("ann", "PRIVATE 1") == "ERR not_chair"
    expect send("pat", "DECLARE 1") == "ERR not_member"
    must("mayor", ["SAY In public"])
    must(closer, ["PRIVATE 1", "PRIVATE 1"])
    must("mayor", ["SAY In private"])
    expect receive("pat") == "LIVE 1 1 said mayor In public\nNOTICE private 1"
    expect receive("ann").ends_with("LIVE 1 2 said mayor In private")
    expect send("pat", "HISTORY 1") == "ERR excluded"
  })
}

// ## Interests

test "a member who declares an interest hears no more, on any connection or from history" {
  in_meeting(["ann", "bob", "pat"], () => {
    sign_in_on("ann's phone", "ann")
    expect send("ann", "DECLARE 1") == "OK"
    must("mayor", ["SAY Now that Ann has left"])
    for name in ["bob", "pat"] {
      expect receive(name) == "LIVE 1 1 interest ann\nLIVE 1 2 said mayor Now that Ann has left"
    }

    for connection in ["ann", "ann's phone"] { expect receive(connection) == "" }

    restart_after(:power_failure, ["ann", "mayor"])
    must("mayor", ["SAY As I was saying"])
    for line in ["HISTORY 1", "HISTORY 1 1", "SAY Hello?", "DECLARE 1"] {
      expect send("ann", line) == "ERR excluded"
    }

    expect send("ann", "AGENDA") == "OK 2\nITEM 1 public open\nITEM 2 private listed Rent"

    // She's back for the next item, but the last one stays closed to her.
    must("mayor", ["CLOSE", "OPEN 2", "SAY Next"])
    expect receive("ann") == "NOTICE closed 1\nNOTICE opened 2\nLIVE 2 1 said mayor Next"
    expect send("ann", "HISTORY 1") == "ERR excluded"
  })
}

test "a member who declares an interest loses the floor and their place in the queue" {
  in_meeting(["ann", "bob"], strict_rules, () => {
    play([
      ("ann", "QUEUE", "OK"),
      ("mayor", "CALL", "OK"),
      ("ann", "QUEUE", "OK"),
      ("bob", "QUEUE", "OK"),
      ("ann", "DECLARE 1", "OK"),
      ("ann", "QUEUE", "ERR excluded"),
      ("mayor", "CALL", "OK"),
    ])
    expect receive("bob")
      == "LIVE 1 5 interest ann\nLIVE 1 6 ended ann left\nLIVE 1 7 floor bob 180"
  })
}

test "a chair with an interest can't take that item, so the clerk appoints another" {
  in_meeting(["ann"], () => {
    must("mayor", ["DECLARE 2", "DECLARE 1"])
    for line in ["SAY One last thing", "PRIVATE 1", "CLOSE"] {
      expect ask("mayor", line) == "ERR excluded"
    }

    must("cleo", ["CHAIR ann"])
    must("ann", ["SAY I'll take over", "CLOSE"])
    must("cleo", ["CHAIR mayor"])
    expect receive("mayor") == "NOTICE chair ann\nNOTICE closed 1\nNOTICE chair mayor"
    expect send("mayor", "OPEN 2") == "ERR excluded"
    expect ask("ann", "OPEN 2") == "ERR not_chair"
  })
}

// ## What an outsider can learn

test "when words race with an exclusion, none from after it get through" {
  in_meeting(["ann", "pat"], () => {
    sign_in_on("ann's phone", "ann")
    steps = [
      ("mayor", "SAY one\nSAY two\nSAY three"),
      ("ann's phone", "DECLARE 1"),
      ("cleo", "PRIVATE 1"),
    ]
    replies = in_any_order(() => send_together(steps))

    // The clerk hears everything, so that's the order in which it happened.
    everything = "{replies[2]}\n{receive("cleo")}"
    expect everything.count(" said mayor ") == 3
    for (heard, exclusion) in [
      (receive("ann"), " interest ann"),
      (replies[1], " interest ann"),
      (receive("pat"), "NOTICE private 1"),
    ] {
      (earlier, _) = everything.cut_text(exclusion)
      for line in heard.lines() {
        if line.contains(" said ") { expect earlier.contains(line) }
      }
    }
  })
}

// Returns all that is sent to two people who are excluded from item 2, while it takes this course.
// For a time, one of them is in the chair.
fn seen_from_outside(debate: [(Str, Str)], ending: [Str]) -> Text {
  var seen = ""
  in_meeting(["ann", "bob", "cy", "pat"], () => {
    must("cy", ["DECLARE 2"])
    must("mayor", ["CLOSE", "OPEN 2"])
    for (name, line) in debate { must(name, [line]) }
    must("cleo", ["CHAIR cy"])
    seen.add(probe_from_outside())

    must("cleo", ["CHAIR mayor", "ITEM public Parks"])
    must("mayor", ending)
    must("mayor", ["CLOSE", "OPEN 3", "SAY Welcome back", "CLOSE"])
    seen.add(probe_from_outside())
  })

  seen
}

// Each of them sends a request of every kind.
fn probe_from_outside() -> Text {
  probes = "STATUS,AGENDA,AGENDA 1,HISTORY 1,HISTORY 2,HISTORY 2 1,HISTORY 2 99,SAY a,QUEUE,"
    + "UNQUEUE,CALL,YIELD,STOP,POINT,MOVE a,AMEND a,DECIDE lost,DECLARE 2,PRIVATE 2,OPEN 2,CLOSE,"
    + "DIVIDE,VOTE for,COUNT,COUNT for,ABANDON,CHAIR bob,ITEM public a,RULES {usual_rules},"
    + "DECISIONS,DECISIONS 2 0,DECISIONS 2 99,AT 2 0 CALL,AT 2 1 CALL,AT 2 9 CLOSE,AT 2 99 SAY a,"
    + "AT 1 0 QUEUE,AT 3 0 QUEUE"
  ["cy", "pat"].flat_map(name => probes.split(',').map(line => send(name, line))).join("\n")
}

test "outsiders are sent the same bytes whether an item is debated or passes in silence" {
  debate = [
    ("ann", "QUEUE"),
    ("mayor", "CALL"),
    ("ann", "MOVE Sell it"),
    ("bob", "QUEUE"),
    ("ann", "AMEND For two million"),
    ("bob", "POINT"),
    ("bob", "SAY I own it"),
    ("bob", "DECLARE 2"),
    ("mayor", "QUEUE"),
    ("ann", "SAY Really?"),
  ]
  silent = seen_from_outside([], [])
  expect silent.count("LIVE 3 1 said mayor Welcome back") == 2
  expect seen_from_outside(debate, ["STOP", "DECIDE carried", "DECIDE lost"]) == silent

  vote = [("mayor", "STOP"), ("mayor", "DIVIDE"), ("ann", "VOTE for"), ("mayor", "VOTE against")]
  counts = ["COUNT for", "DIVIDE", "COUNT", "DECIDE lost"]
  expect seen_from_outside(debate[..] + vote, counts) == silent
}

// Pat sends many requests, and reads nothing until the mayor has said some lines in private and
// closed the item. Returns how many lines Pat is sent before the notice of that.
fn lines_before_closing(item: Int, private_lines: Int) -> Int {
  must("mayor", ["OPEN {item}"])
  socket = net.connect("127.0.0.1", 8090)
  var pat = listener.wrap_outgoing(socket.id(), 60s), count = 0
  pat.send("{login("pat")}\n" + "HISTORY 1\n".repeat(300))
  pat.flush()
  wait(1s)
  for number in 0..private_lines { must("mayor", ["SAY {number}"]) }
  must("mayor", ["CLOSE"])
  while pat.read_line(4_096) != "NOTICE closed {item}" { count += 1 }

  count
}

test "an outsider can't count an item's lines by how replies and notices interleave" {
  in_meeting([], () => {
    must("cleo", ["ITEM private Sale of the yard"])
    must("mayor", ["SAY {"x".repeat(2_000)}", "CLOSE"])
    after_silence = lines_before_closing(2, private_lines: 0)
    expect 1 < after_silence < 600  // The server was held up partway through Pat's requests.
    expect lines_before_closing(3, private_lines: 120) == after_silence
  })
}
