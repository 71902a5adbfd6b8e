// Who has the floor, who is waiting for it, and on which question.
import server/scenarios { wait }
import ./helpers/clients {
  ask, in_any_order, must, play, race, receive, reply_in, send, send_together, sign_in, sign_in_on,
}
import ./helpers/meetings { give_floor, in_meeting, move_amendment, strict_rules }
import ./helpers/servers { restart_after }

with scenarios

// ## The floor

test "the chair's words reach everyone, and other people's reach nobody" {
  in_meeting(["ann", "pat"], () => {
    expect send("ann", "SAY Rubbish!") == "ERR no_floor"
    expect send("pat", "SAY Shame!") == "ERR not_member"
    expect send("cleo", "SAY Ahem") == "ERR not_member"
    expect send("mayor", "SAY Order, s’il vous plaît")
      == "OK\nLIVE 1 1 said mayor Order, s’il vous plaît"
    for name in ["ann", "pat", "cleo"] {
      expect receive(name) == "LIVE 1 1 said mayor Order, s’il vous plaît"
    }
  })
}

test "members speak in the order that they queued, and only while they have the floor" {
  in_meeting(["ann", "bob", "cy", "pat"], strict_rules, () => {
    play([
      ("mayor", "CALL", "ERR queue_empty"),
      ("bob", "QUEUE", "OK"),
      ("cy", "QUEUE", "OK"),
      ("ann", "QUEUE", "OK"),
      ("bob", "QUEUE", "ERR already_queued"),
      ("cy", "UNQUEUE", "OK"),
      ("cy", "UNQUEUE", "ERR not_queued"),
      ("bob", "CALL", "ERR not_chair"),
      ("mayor", "CALL", "OK"),
      ("mayor", "CALL", "ERR floor_taken"),
      ("mayor", "CLOSE", "ERR floor_taken"),
      ("bob", "SAY Open on Sundays", "OK"),
      ("ann", "SAY Never", "ERR no_floor"),
      ("ann", "YIELD", "ERR no_floor"),
      ("ann", "STOP", "ERR not_chair"),
      ("mayor", "SAY Briefly, please", "OK"),
      ("bob", "YIELD", "OK"),
      ("bob", "SAY And another thing", "ERR no_floor"),
      ("mayor", "CALL", "OK"),
      ("mayor", "STOP", "OK"),
      ("mayor", "STOP", "ERR no_speaker"),
      ("ann", "SAY But", "ERR no_floor"),
    ])
    expect receive("pat") == """
      LIVE 1 1 queued bob
      LIVE 1 2 queued cy
      LIVE 1 3 queued ann
      LIVE 1 4 unqueued cy
      LIVE 1 5 floor bob 180
      LIVE 1 6 said bob Open on Sundays
      LIVE 1 7 said mayor Briefly, please
      LIVE 1 8 ended bob yielded
      LIVE 1 9 floor ann 180
      LIVE 1 10 ended ann stopped
      """
  })
}

test "the clerk's rules limit speeches, and new rules begin with the next item" {
  in_meeting(["ann"], strict_rules, () => {
    must("cleo", ["RULES {strict_rules.replace("speeches=2", "speeches=1")}"])
    for allowed in [2, 1] {
      for _ in 0..allowed {
        must("ann", ["QUEUE"])
        must("mayor", ["CALL", "STOP"])
      }

      expect ask("ann", "QUEUE") == "ERR no_speeches_left"
      if allowed == 2 { must("mayor", ["CLOSE", "OPEN 2"]) }
    }
  })
}

test "a point of order takes the floor, and then gives it back" {
  in_meeting(["ann", "bob", "cy", "pat"], strict_rules, () => {
    play([("ann", "QUEUE", "OK"), ("mayor", "CALL", "OK"), ("ann", "POINT", "ERR own_speech")])
    wait(60s)
    play([
      ("bob", "POINT", "OK"),
      ("cy", "POINT", "ERR on_point"),
      ("ann", "SAY As I was saying", "ERR no_floor"),
      ("bob", "MOVE That I speak next", "ERR on_point"),
      ("bob", "SAY Is this relevant?", "OK"),
      ("mayor", "SAY It is", "OK"),
    ])
    wait(30s)
    play([("ann", "SAY Thank you", "OK"), ("bob", "POINT", "ERR no_points_left")])
    expect receive("pat") == """
      LIVE 1 1 queued ann
      LIVE 1 2 floor ann 180
      LIVE 1 3 point bob 30
      LIVE 1 4 said bob Is this relevant?
      LIVE 1 5 said mayor It is
      LIVE 1 6 ended bob time_up
      LIVE 1 7 floor ann 120
      LIVE 1 8 said ann Thank you
      """
  })
}

test "the rules may allow no points of order, no amendments and just one speech" {
  in_meeting(["ann", "bob"], () => {
    must("mayor", ["CLOSE"])
    must("cleo", [
      "RULES speech_seconds=600 speeches=1 amendment_depth=0 point_seconds=60 points=0",
    ])
    must("mayor", ["OPEN 2"])
    expect ask("bob", "POINT") == "ERR no_points_left"
    give_floor("ann")
    play([
      ("ann", "MOVE Raise it", "OK"),
      ("ann", "AMEND By 2%", "ERR too_deep"),
      ("ann", "QUEUE", "ERR no_speeches_left"),
      ("ann", "HISTORY 2", "OK 3"),
    ])
  })
}

// ## Amendments

test "an amendment has its own queue, and the motion's resumes when it ends" {
  outcome = each("carried", "lost", "withdrawn")
  in_meeting(["ann", "bob", "cy", "pat"], strict_rules, () => {
    move_amendment(waiting: ["cy", "mayor", "ann"])
    expect send("pat", "HISTORY 1 2").contains("PAST 1 3 motion ann Raise the tax")
    play([
      ("bob", "AMEND From May", "ERR too_deep"),
      ("bob", "MOVE That we go home", "ERR undecided"),
      ("cy", "AMEND Out of turn", "ERR no_floor"),
      ("cy", "UNQUEUE", "ERR not_queued"),
      ("ann", "QUEUE", "OK"),
      ("cy", "QUEUE", "OK"),
      ("mayor", "DECIDE {outcome}", "ERR floor_taken"),
      ("bob", "YIELD", "OK"),
      ("mayor", "CALL", "OK"),
      ("ann", "YIELD", "OK"),
      ("bob", "DECIDE {outcome}", "ERR not_chair"),
      ("mayor", "DECIDE {outcome}", "OK"),
      ("mayor", "CLOSE", "ERR undecided"),
      ("mayor", "CALL", "OK"),
    ])
    expect receive("pat") == """
      LIVE 1 11 queued ann
      LIVE 1 12 queued cy
      LIVE 1 13 ended bob yielded
      LIVE 1 14 floor ann 180
      LIVE 1 15 ended ann yielded
      LIVE 1 16 decided {outcome}
      LIVE 1 17 resumed cy mayor ann
      LIVE 1 18 floor cy 180
      """
    must("mayor", ["STOP", "DECIDE carried"])
    play([("mayor", "DECIDE lost", "ERR no_motion"), ("mayor", "CLOSE", "OK")])
  })
}

test "a suspended queue outlasts a power failure, and loses only a member with an interest" {
  in_meeting(["ann", "bob", "cy"], () => {
    move_amendment(waiting: ["cy", "mayor", "ann"])
    must("cy", ["DECLARE 1"])
    restart_after(:power_failure, ["mayor"])
    must("mayor", ["STOP"])
    expect send("mayor", "DECIDE lost").ends_with(" resumed mayor ann")
  })
}

test "a latecomer can ask where the debate stands, unless they're excluded from it" {
  in_meeting(["ann", "bob", "cy"], strict_rules, () => {
    move_amendment(waiting: ["cy", "mayor", "ann"])
    sign_in(["pat"])
    expect send("pat", "STATUS").ends_with("\nQUEUE\nFLOOR bob 180")
    must("cy", ["QUEUE", "POINT"])
    _ = receive("pat")
    expect send("pat", "STATUS") == """
      OK 11
      CHAIR mayor
      RULES {strict_rules}
      ITEM 1 public open Budget
      QUESTION discussion
      QUEUE
      QUESTION motion ann Raise the tax
      QUEUE cy mayor ann
      QUESTION amendment bob By 2%
      QUEUE cy
      POINT cy 30
      PAUSED bob 180
      """

    must("cy", ["DECLARE 1"])
    expect send("cy", "STATUS") == "OK 3\nCHAIR mayor\nRULES {strict_rules}\nITEM 1 public open"
  })
}

// ## Races

test "members who queue at once get a place each, and two calls at once give the floor to one" {
  in_meeting(["ann", "bob", "cy", "pat"], strict_rules, () => {
    sign_in_on("mayor's phone", "mayor")
    calls = in_any_order(() => {
      queued = send_together([("ann", "QUEUE"), ("bob", "QUEUE"), ("cy", "QUEUE")])
      expect queued.all(arrived => reply_in(arrived) == "OK")
      send_together([("mayor", "CALL"), ("mayor's phone", "CALL")])
    })

    expect calls.map(arrived => reply_in(arrived)).sorted() == ["ERR floor_taken", "OK"]

    heard = receive("pat")
    names = heard.lines()[..3].map(line => copy line.cut_last(' ').1 else "")
    expect names.sorted() == ["ann", "bob", "cy"]
    expect heard.lines()[3..] == ["LIVE 1 4 floor {names[0]} 180"]
    expect send("pat", "STATUS").contains("\nQUEUE {names[1]} {names[2]}\n")
  })
}

test "when the chair and a member speak at once, everyone gets each word once, in the same order" {
  in_meeting(["ann", "bob", "pat"], () => {
    give_floor("ann")
    for name in ["bob", "pat"] { _ = receive(name) }
    speech = "SAY one\nSAY two\nSAY three"
    _ = race([("ann", speech), ("mayor", speech)])

    heard = receive("pat")
    expect receive("bob") == heard
    expect send("pat", "HISTORY 1 2") == "OK 6\n{heard.replace("LIVE", "PAST")}"
    for name in ["ann", "mayor"] {
      words = heard.lines().filter_map(line => line.cut_text(" said {name} ").1)
      expect words == ["one", "two", "three"]
    }
  })
}
