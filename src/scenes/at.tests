// Commands that say, with AT, where they're meant for.
import server/scenarios
import ./helpers/clients { ask, lines_from, listing, must, play, race, receive, send, sign_in_on }
import ./helpers/council { everyone }
import ./helpers/meetings { in_meeting, ready_to_decide, usual_rules }
import ./helpers/servers { restart_after }

with scenarios

test "words that are meant for a private item don't land on the public one before it" {
  in_meeting(everyone, () => {
    pasted = ["CLOSE", "OPEN 2", "AT 2 0 SAY The tenant owes 9,000"]
    must("ann", ["POINT"])
    expect pasted.map(line => ask("mayor", line))
      == ["ERR floor_taken", "ERR item_open", "ERR moved_on"]
    expect listing("pat", "HISTORY 1") == "OK 1\nPAST 1 1 point ann 60"

    must("ann", ["YIELD"])
    must("mayor", pasted)
    expect receive("cleo").ends_with("\nLIVE 2 1 said mayor The tenant owes 9,000")
    expect receive("pat") == "LIVE 1 2 ended ann yielded\nNOTICE closed 1\nNOTICE opened 2"
  })
}

test "a repeated decision doesn't land on the next question, even after a crash" {
  ready_to_decide(() => {
    expect ask("mayor", "AT 1 8 DECIDE carried") == "OK"
    expect ask("mayor", "AT 1 8 DECIDE carried") == "ERR moved_on"

    restart_after(:crash, ["mayor", "ann", "bob"])
    play([
      ("mayor", "AT 1 8 DECIDE carried", "ERR moved_on"),
      ("mayor", "AT 1 10 DIVIDE", "OK"),
      ("ann", "AT 1 10 VOTE for", "ERR moved_on"),
      ("ann", "AT 1 11 VOTE for", "OK"),
      ("bob", "AT 1 11 VOTE for", "OK"),
      ("mayor", "AT 1 11 COUNT", "OK"),
    ])
    expect listing("ann") == """
      OK 2
      DECISION 1 9 carried - amendment bob By 2%
      DECISION 1 17 carried 2/0/0 motion ann Raise the tax
      """
  })
}

test "a late STOP for a point of order doesn't end the speech that has resumed" {
  in_meeting(everyone, () => {
    play([
      ("ann", "QUEUE", "OK"),
      ("mayor", "CALL", "OK"),
      ("bob", "POINT", "OK"),
      ("bob", "YIELD", "OK"),
      ("mayor", "AT 1 3 STOP", "ERR moved_on"),
      ("ann", "SAY Thanks", "OK"),
      ("bob", "QUEUE", "OK"),
      ("mayor", "AT 1 8 STOP", "ERR moved_on"),
      ("bob", "AT 1 5 STOP", "ERR not_chair"),
    ])
    expect lines_from("mayor", "AT 1 5 STOP") == "LIVE 1 8 ended ann stopped"
  })
}

test "AT doesn't notice a change of queue, of chair or of audience" {
  in_meeting(everyone, () => {
    play([("ann", "QUEUE", "OK"), ("bob", "QUEUE", "OK"), ("ann", "UNQUEUE", "OK")])
    must("cleo", ["CHAIR di", "PRIVATE 1"])
    expect ask("mayor", "AT 1 1 CALL") == "ERR not_chair"
    expect lines_from("di", "AT 1 1 CALL") == "LIVE 1 4 floor bob 600"

    play([("di", "DECLARE 1", "OK"), ("cleo", "AT 1 3 ABANDON", "ERR moved_on")])
    expect lines_from("cleo", "AT 1 4 ABANDON") == "LIVE 1 6 abandoned cleo\nNOTICE closed 1"
  })
}

test "AT is refused for the item that it names, before any refusal of the command's own" {
  in_meeting(everyone, () => {
    play([
      ("di", "DECLARE 1", "OK"),
      ("di", "AT 1 0 QUEUE", "ERR excluded"),
      ("di", "AT 1 99 QUEUE", "ERR excluded"),
      ("di", "AT 2 0 QUEUE", "ERR moved_on"),
      ("pat", "AT 2 0 QUEUE", "ERR excluded"),
      ("pat", "AT 3 0 QUEUE", "ERR no_such_item"),
      ("pat", "AT 1 2 QUEUE", "ERR moved_on"),
      ("pat", "AT 1 1 QUEUE", "ERR not_member"),
      ("ann", "AT 3 0 QUEUE", "ERR no_such_item"),
      ("ann", "AT 0 0 QUEUE", "ERR no_such_item"),
      ("ann", "AT 1 {Int.max_value()} QUEUE", "ERR moved_on"),
      ("cleo", "AT 1 0 ABANDON", "ERR has_chair"),
      ("mayor", "AT 1 0 CLOSE", "OK"),
      ("mayor", "AT 1 0 CLOSE", "ERR moved_on"),
    ])
  })
}

test "bad words and the pace limit are refused before AT is looked at" {
  in_meeting(["ann"], () => {
    expect send("ann", "AT 9 0 SAY Two\twords") == "ERR bad_words"
    arrived = send("ann", "AT 9 0 QUEUE\n".repeat(1_200).trim_end())
    replies = arrived.lines()
    expect replies[..1_000].all(reply => reply == "ERR no_such_item")
    expect replies[1_000..].has("ERR too_fast")
    expect send("ann", "HISTORY 1") == "OK 0"
  })
}

test "AT takes two numbers and a command for the open item, with words as long as ever" {
  in_meeting(everyone, () => {
    for rest in ["", " 1 0", " 1 QUEUE", " 1 -1 QUEUE", " 1  0 QUEUE", " 1 0 AT 1 0 QUEUE"] {
      expect ask("mayor", "AT{rest}") == "ERR bad_request"
    }

    for command in [
      "STATUS",
      "AGENDA",
      "HISTORY 1",
      "DECISIONS",
      "OPEN 2",
      "PRIVATE 1",
      "DECLARE 1",
      "CHAIR ann",
      "RULES {usual_rules}",
      "ITEM public Parks",
      "ITEM public \u{1b}",
      "QUEUE 1",
      "",
    ] {
      for name in ["mayor", "cleo"] { expect ask(name, "AT 1 0 {command}") == "ERR bad_request" }
    }

    (longest, most) = ("x".repeat(2_000), Int.max_value())
    expect lines_from("mayor", "AT 1 0 SAY {longest}") == "LIVE 1 1 said mayor {longest}"
    expect ask("mayor", "AT 1 0 SAY {longest}x") == "ERR bad_words"
    expect ask("mayor", "AT {most} {most} AMEND {longest}") == "ERR no_such_item"
  })
}

test "when one decision is sent on three connections at once, it ends just its own question" {
  ready_to_decide(() => {
    connections = ["mayor", "mayor's phone", "mayor's tablet"]
    for connection in connections[1..] { sign_in_on(connection, "mayor") }
    replies = race(connections.map(it => (it, "AT 1 8 DECIDE carried")))

    expect replies.sorted() == ["ERR moved_on", "ERR moved_on", "OK"]
    expect listing("pat") == "OK 1\nDECISION 1 9 carried - amendment bob By 2%"
  })
}

test "when a STOP races with the end of its point of order, the speech goes on" {
  in_meeting(everyone, () => {
    play([("ann", "QUEUE", "OK"), ("mayor", "CALL", "OK"), ("bob", "POINT", "OK")])
    replies = race([("mayor", "AT 1 3 STOP"), ("bob", "AT 1 3 YIELD")])

    expect replies.sorted() == ["ERR moved_on", "OK"]
    expect listing("pat", "STATUS").contains("\nFLOOR ann ")
  })
}

test "whatever fails, a decision that's sent again with AT is made just once" {
  ready_to_decide(() => {
    _ = simulate(() => ask("mayor", "AT 1 8 DECIDE carried"))

    restart_after(:crash, ["mayor"])
    is_decided = listing("mayor") != "OK 0"
    expect ask("mayor", "AT 1 8 DECIDE carried") == if is_decided { "ERR moved_on" } else { "OK" }
    expect listing("mayor") == "OK 1\nDECISION 1 9 carried - amendment bob By 2%"
  })
}
