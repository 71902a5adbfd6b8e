// A clerk abandons an item whose chair has an interest in it.
import server/scenarios { wait }
import ./helpers/clients {
  ask, expect_true_reply, must, play, race, receive, reconnect, send, sign_in, sign_in_on,
}
import ./helpers/council { Councillor, everyone_but, usual_roll }
import ./helpers/meetings { during_amendment }
import ./helpers/servers { restart_after, restart_with }

with scenarios

test "when every member has declared an interest, the clerk abandons the item" {
  during_amendment(() => {
    sign_in(["cy", "di"])
    members = everyone_but(["cleo", "pat"])
    for name in members { must(name, ["DECLARE 1"]) }
    for name in ["cleo", "pat"] { expect receive(name).ends_with("LIVE 1 14 interest di") }

    expect send("cleo", "ABANDON") == "OK\nLIVE 1 15 abandoned cleo\nNOTICE closed 1"
    expect receive("pat") == "LIVE 1 15 abandoned cleo\nNOTICE closed 1"
    for name in members { expect receive(name) == "NOTICE closed 1" }
    expect ask("mayor", "OPEN 2") == "OK"
  })
}

test "only a clerk abandons an item, and only while its chair has an interest in it" {
  during_amendment(() => {
    play([
      ("cleo", "ABANDON", "ERR has_chair"),
      ("cleo", "ABANDON 1", "ERR bad_request"),
      ("mayor", "DECLARE 1", "OK"),
      ("mayor", "ABANDON", "ERR not_clerk"),
      ("ann", "ABANDON", "ERR not_clerk"),
      ("pat", "ABANDON", "ERR not_clerk"),
      ("cleo", "STOP", "ERR not_member"),
      ("cleo", "DECIDE lost", "ERR not_member"),
      ("cleo", "CLOSE", "ERR not_chair"),
      ("cleo", "CHAIR ann", "OK"),
      ("cleo", "ABANDON", "ERR has_chair"),
    ])
    expect ask("pat", "HISTORY 1") == "OK 9"
    expect send("pat", "STATUS").contains("\nFLOOR bob ")
  })
}

test "a point of order and the speech that it paused end with an abandoned item" {
  during_amendment(() => {
    play([("ann", "POINT", "OK"), ("mayor", "DECLARE 1", "OK")])
    for name in ["ann", "bob"] { _ = receive(name) }
    must("cleo", ["ABANDON"])
    for name in ["ann", "bob"] {
      expect receive(name) == "LIVE 1 11 abandoned cleo\nNOTICE closed 1"
      expect send(name, "SAY Wait") == "ERR no_open_item"
    }

    play([("cleo", "ABANDON", "ERR no_open_item"), ("bob", "ABANDON", "ERR not_clerk")])
    wait(2m)
    expect receive("bob") == ""

    restart_after(:crash, ["pat", "mayor"])
    history = send("pat", "HISTORY 1")
    expect history.starts_with("OK 11\n") and history.ends_with("\nPAST 1 11 abandoned cleo")
    play([("mayor", "HISTORY 1", "ERR excluded"), ("mayor", "OPEN 2", "OK")])
  })
}

test "the public hears only that an abandoned private item has closed" {
  during_amendment(() => {
    play([("cleo", "PRIVATE 1", "OK"), ("mayor", "DECLARE 1", "OK"), ("cleo", "ABANDON", "OK")])
    expect receive("pat") == "NOTICE private 1\nNOTICE closed 1"
    expect send("pat", "AGENDA")
      == "OK 3\nITEM 1 private closed\nITEM 2 public listed Roads\nITEM 3 public listed Parks"
    expect send("mayor", "OPEN 1").ends_with("ERR excluded")
    play([("cleo", "CHAIR ann", "OK"), ("ann", "OPEN 1", "ERR item_closed")])
  })
}

test "a chair's interest outlasts their role, and as a clerk they can't abandon that item" {
  during_amendment(() => {
    must("mayor", ["DECLARE 1"])
    must("ann", ["DECLARE 1"])
    restart_with(usual_roll.replace("ann 1", "ann 2").replace("mayor 1", "mayor 0"))
    reconnect(["cleo", "ann"])
    play([
      ("ann", "ABANDON", "ERR excluded"),
      ("cleo", "ABANDON", "OK"),
      ("ann", "ABANDON", "ERR no_open_item"),
    ])
  })
}

test "a clerk who is excluded from an item isn't told whether its chair has an interest" {
  during_amendment(() => {
    must("ann", ["DECLARE 1"])
    restart_with(usual_roll.replace("ann 1", "ann 2"))
    reconnect(["ann"])
    expect send("ann", "ABANDON") == "ERR excluded"
  })
}

test "when abandoning races with a new chair and a speaker, nothing is recorded after the end" {
  during_amendment(() => {
    sign_in_on("cleo's phone", "cleo")
    must("mayor", ["DECLARE 1"])
    replies = race([("cleo", "ABANDON"), ("cleo's phone", "CHAIR ann"), ("bob", "SAY Wait")])

    (under_mayor, _) = receive("pat").cut_text("NOTICE chair ann")
    is_abandoned = under_mayor.ends_with(" abandoned cleo\nNOTICE closed 1\n")
    expect replies[0] == if is_abandoned { "OK" } else { "ERR has_chair" }

    history = send("pat", "HISTORY 1")
    expect history.ends_with(" abandoned cleo") == is_abandoned
    expect history.contains(" said bob Wait") == (replies[2] == "OK")
  })
}

test "whatever fails, an item is abandoned wholly or not at all" {
  during_amendment(() => {
    must("mayor", ["DECLARE 1"])
    reply = simulate(() => ask("cleo", "ABANDON"))
    heard = receive("pat")

    reconnect(["pat"])
    is_closed = send("pat", "AGENDA").contains("ITEM 1 public closed")
    expect send("pat", "HISTORY 1 9")
      == if is_closed { "OK 1\nPAST 1 10 abandoned cleo" } else { "OK 0" }
    expect send("pat", "STATUS").contains("\nFLOOR bob ") == not is_closed
    if heard.contains("abandoned") or heard.contains("closed") { expect is_closed }
    expect_true_reply(reply, was_saved: is_closed)
  })
}

type DebateStep =
  | declare
  | takes_chair
  | queue
  | call
  | point
  | amend
  | stop
  | decide
  | divide
  | vote

test "whoever has an interest and whatever is pending, the meeting can get past an item" (
  steps: List<(Councillor, DebateStep)>,
) {
  during_amendment(() => {
    var chair: Text = "mayor"
    for (member, step) in steps.first_items(20) {
      match step {
        :takes_chair => {
          chair = member.name
          must("cleo", ["CHAIR {chair}"])
        }
        :declare => _ = ask(member.name, "DECLARE 1")
        :queue | :point => _ = ask(member.name, step.name.upper_ascii())
        :amend => _ = ask(member.name, "AMEND By 3%")
        :vote => _ = ask(member.name, if member is :ann { "VOTE for" } else { "VOTE against" })
        :call | :stop | :divide => _ = ask(chair, step.name.upper_ascii())
        :decide => _ = ask(chair, "DECIDE lost")
      }
    }

    // The chair and the clerk each do what they can.
    for line in ["STOP", "STOP", "COUNT", "COUNT for"] { _ = ask(chair, line) }
    for line in ["DECIDE lost", "DECIDE lost", "DECIDE lost", "CLOSE"] { _ = ask(chair, line) }

    _ = ask("cleo", "ABANDON")
    expect ask(chair, "OPEN 2") == "OK"
  })
}
