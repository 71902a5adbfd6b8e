// The clerk and the chair take the council through its agenda.
import server/scenarios
import ./helpers/clients { must, play, receive, send, sign_in }
import ./helpers/meetings { in_meeting, usual_rules }
import ./helpers/servers { restart_after, with_server }

with scenarios

test "the clerk's agenda is saved, and the public doesn't see a private item's title" {
  with_server(() => {
    sign_in(["cleo", "ann"])
    expect send("cleo", "ITEM public Budget") == "OK 1"
    expect send("cleo", "ITEM private Rent") == "OK 2"
    expect send("ann", "ITEM public My own item") == "ERR not_clerk"
    expect send("ann", "AGENDA 1") == "OK 1\nITEM 2 private listed Rent"

    restart_after(:power_failure, [])
    sign_in(["pat"])
    expect send("pat", "AGENDA") == "OK 2\nITEM 1 public listed Budget\nITEM 2 private listed"
  })
}

test "the clerk appoints a member to the chair, who takes the items one at a time" {
  with_server(() => {
    sign_in(["cleo", "mayor", "ann", "pat"])
    must("cleo", ["ITEM public Budget", "ITEM private Rent"])
    play([
      ("ann", "CHAIR ann", "ERR not_clerk"),
      ("cleo", "CHAIR pat", "ERR not_member"),
      ("cleo", "CHAIR nobody", "ERR not_member"),
      ("cleo", "CHAIR mayor", "OK"),
      ("ann", "OPEN 1", "ERR not_chair"),
      ("mayor", "SAY Good evening", "ERR no_open_item"),
      ("mayor", "OPEN 2", "ERR no_rules"),
      ("mayor", "RULES {usual_rules}", "ERR not_clerk"),
      ("cleo", "RULES {usual_rules}", "OK"),
      ("mayor", "OPEN 3", "ERR no_such_item"),
      ("mayor", "OPEN 2", "OK"),
      ("mayor", "OPEN 1", "ERR item_open"),
      ("cleo", "CLOSE", "ERR not_chair"),
      ("mayor", "CLOSE", "OK"),
      ("mayor", "CLOSE", "ERR no_open_item"),
      ("mayor", "OPEN 2", "ERR item_closed"),
    ])

    expect receive("pat")
      == "NOTICE chair mayor\nNOTICE rules {usual_rules}\nNOTICE opened 2\nNOTICE closed 2"
  })
}

test "a refused CHAIR tells only a clerk who is on the roll, and sends no notice" {
  in_meeting(["ann", "pat"], () => {
    expect send("ann", "CHAIR nobody") == "ERR not_clerk"
    expect send("pat", "CHAIR nobody") == "ERR not_clerk"
    expect send("cleo", "CHAIR cleo") == "ERR not_member"
    for name in ["cleo", "ann"] { expect send(name, "CHAIR O'Neil") == "ERR bad_request" }
    for name in ["cleo", "mayor", "ann", "pat"] { expect receive(name) == "" }
  })
}

test "history and the agenda come 50 lines at a time" {
  in_meeting([], () => {
    for number in 1..=51 { must("mayor", ["SAY word {number}"]) }
    for number in 3..=51 { must("cleo", ["ITEM public title {number}"]) }
    sign_in(["pat"])
    expect send("pat", "HISTORY 1").ends_with("\nPAST 1 50 said mayor word 50")
    expect send("pat", "HISTORY 1 50") == "OK 1\nPAST 1 51 said mayor word 51"
    expect send("pat", "AGENDA").ends_with("\nITEM 50 public listed title 50")
    expect send("pat", "AGENDA 50") == "OK 1\nITEM 51 public listed title 51"
  })
}
