// Recorded votes, quorums and casting votes.
import server/scenarios
import ./helpers/clients {
  ask, expect_true_reply, lines_from, must, play, race, receive, reconnect, send, sign_in,
  sign_in_on,
}
import ./helpers/council { everyone_but, roll_of }
import ./helpers/meetings { divide, ready_to_decide, usual_rules }
import ./helpers/servers { restart_after, restart_with }

with scenarios

// Item 1 has ten lines, and Di and then Cy are waiting to speak on the motion.
fn with_quorum_of_three(scene: fn()) {
  ready_to_decide("{usual_rules} quorum=3", ["di", "cy"], scene)
}

test "members vote without the floor, and each one's latest vote is counted" {
  with_quorum_of_three(() => {
    divide([("cy", "against"), ("bob", "for"), ("ann", "for"), ("di", "abstain"), ("cy", "for")])
    must("mayor", ["COUNT"])
    expect receive("pat") == """
      LIVE 1 11 division mayor
      LIVE 1 12 voted cy against
      LIVE 1 13 voted bob for
      LIVE 1 14 voted ann for
      LIVE 1 15 voted di abstain
      LIVE 1 16 voted cy for
      LIVE 1 17 votes for 3 ann bob cy
      LIVE 1 18 votes against 0
      LIVE 1 19 votes abstain 1 di
      LIVE 1 20 decided carried
      LIVE 1 21 resumed di cy
      """

    divide([])
    expect send("pat", "STATUS")
      .ends_with("\nQUEUE di cy\nVOTES for 0\nVOTES against 0\nVOTES abstain 0")
  })
}

test "the status has the totals so far, between the queues and the floor" {
  with_quorum_of_three(() => {
    divide([("di", "against"), ("bob", "against"), ("cy", "for"), ("ann", "abstain")])
    play([("cy", "DECLARE 1", "OK"), ("ann", "QUEUE", "OK"), ("di", "POINT", "OK")])
    _ = receive("pat")
    expect send("pat", "STATUS").cut_text("QUESTION amendment bob By 2%\n").1 == """
      QUEUE ann
      VOTES for 0
      VOTES against 2 bob di
      VOTES abstain 1 ann
      POINT di 60
      """
    expect send("cy", "STATUS").ends_with("\nITEM 1 public open")
  })
}

test "a tie waits for the chair's casting vote, which isn't in the totals" {
  with_quorum_of_three(() => {
    divide([("mayor", "for"), ("ann", "against"), ("bob", "abstain")])
    expect ask("mayor", "COUNT") == "ERR tied"
    expect lines_from("mayor", "COUNT against") == """
      LIVE 1 15 votes for 1 mayor
      LIVE 1 16 votes against 1 ann
      LIVE 1 17 votes abstain 1 bob
      LIVE 1 18 casting mayor against
      LIVE 1 19 decided lost
      LIVE 1 20 resumed di cy
      """
  })
}

test "an open vote holds up the debate, but not the queue or a point of order" {
  with_quorum_of_three(() => {
    play([
      ("ann", "VOTE for", "ERR no_vote"),
      ("mayor", "COUNT", "ERR no_vote"),
      ("ann", "DIVIDE", "ERR not_chair"),
      ("mayor", "DIVIDE", "OK"),
      ("ann", "QUEUE", "OK"),
      ("mayor", "CALL", "ERR voting"),
      ("mayor", "DECIDE withdrawn", "ERR voting"),
      ("mayor", "DIVIDE", "ERR voting"),
      ("mayor", "CLOSE", "ERR undecided"),
      ("cleo", "VOTE for", "ERR not_member"),
      ("pat", "VOTE for", "ERR not_member"),
      ("ann", "COUNT", "ERR not_chair"),
      ("ann", "VOTE", "ERR bad_request"),
      ("ann", "VOTE yes", "ERR bad_request"),
      ("mayor", "COUNT abstain", "ERR bad_request"),
      ("mayor", "DIVIDE 1", "ERR bad_request"),
      ("di", "POINT", "OK"),
      ("bob", "VOTE for", "OK"),
    ])
    for line in ["COUNT", "COUNT for", "CALL", "DECIDE lost", "DIVIDE"] {
      expect ask("mayor", line) == "ERR floor_taken"
    }

    expect ask("pat", "HISTORY 1") == "OK 14"
  })
}

test "votes stand through a crash and a new chair, but not their member's interest" {
  with_quorum_of_three(() => {
    divide([("mayor", "for"), ("ann", "for"), ("bob", "against"), ("di", "against")])
    restart_after(:crash, ["mayor", "cleo", "ann"])
    play([
      ("mayor", "DECLARE 1", "OK"),
      ("mayor", "COUNT", "ERR excluded"),
      ("cleo", "CHAIR ann", "OK"),
      ("ann", "COUNT for", "ERR not_tied"),
    ])
    expect lines_from("ann", "COUNT") == """
      LIVE 1 17 votes for 1 ann
      LIVE 1 18 votes against 2 bob di
      LIVE 1 19 votes abstain 0
      LIVE 1 20 decided lost
      LIVE 1 21 resumed di cy
      """
  })
}

test "the public learns nothing of a private vote, and abandoning the item drops it uncounted" {
  with_quorum_of_three(() => {
    must("cleo", ["PRIVATE 1"])
    expect receive("pat") == "NOTICE private 1"
    status = send("pat", "STATUS")
    divide([("ann", "for"), ("bob", "for"), ("cy", "for")])
    expect send("pat", "STATUS") == status

    must("mayor", ["DECLARE 1"])
    _ = receive("ann")
    must("cleo", ["ABANDON"])
    expect receive("ann") == "LIVE 1 16 abandoned cleo\nNOTICE closed 1"
    expect receive("pat") == "NOTICE closed 1"
    expect send("ann", "VOTE for") == "ERR no_open_item"
  })
}

test "a count with too few votes is no tie, and leaves the question pending" {
  with_quorum_of_three(() => {
    divide([("ann", "for"), ("bob", "against"), ("cy", "for")])
    play([
      ("cy", "DECLARE 1", "OK"),
      ("cy", "VOTE for", "ERR excluded"),
      ("mayor", "COUNT for", "ERR not_tied"),
      ("mayor", "DECIDE carried", "ERR voting"),
    ])
    expect lines_from("mayor", "COUNT") == """
      LIVE 1 16 votes for 1 ann
      LIVE 1 17 votes against 1 bob
      LIVE 1 18 votes abstain 0
      LIVE 1 19 inquorate
      """
    expect receive("cy") == ""
    expect ask("mayor", "DECIDE carried") == "ERR vote_required"
    expect lines_from("mayor", "DECIDE withdrawn")
      == "LIVE 1 20 decided withdrawn\nLIVE 1 21 resumed di"
  })
}

test "an item keeps the quorum that it opened with, and one with none needs no vote" {
  with_quorum_of_three(() => {
    for quorum in [0, 1_001] {
      expect ask("cleo", "RULES {usual_rules} quorum={quorum}") == "ERR bad_request"
    }

    expect send("cleo", "RULES {usual_rules}") == "OK\nNOTICE rules {usual_rules}"
    expect send("cleo", "STATUS").contains("\nRULES {usual_rules} quorum=3\n")
    play([
      ("mayor", "DECIDE lost", "ERR vote_required"),
      ("mayor", "DECIDE withdrawn", "OK"),
      ("mayor", "DECIDE withdrawn", "OK"),
      ("mayor", "DECIDE lost", "ERR no_motion"),
      ("mayor", "CLOSE", "OK"),
      ("mayor", "OPEN 2", "OK"),
      ("mayor", "DIVIDE", "ERR no_motion"),
      ("mayor", "COUNT", "ERR no_vote"),
      ("ann", "QUEUE", "OK"),
      ("mayor", "CALL", "OK"),
    ])
    must("ann", ["MOVE Mend them", "YIELD"])
    must("mayor", ["DIVIDE", "COUNT"])
    expect receive("pat").cut_text("LIVE 2 4 ended ann yielded\n").1 == """
      LIVE 2 5 division mayor
      LIVE 2 6 votes for 0
      LIVE 2 7 votes against 0
      LIVE 2 8 votes abstain 0
      LIVE 2 9 inquorate
      """
    expect ask("mayor", "DECIDE carried") == "OK"
  })
}

test "abstentions make up a quorum, and then nought each is a tie" {
  with_quorum_of_three(() => {
    divide([("ann", "abstain"), ("bob", "abstain"), ("cy", "abstain")])
    expect ask("mayor", "COUNT") == "ERR tied"
    expect lines_from("mayor", "COUNT for")
      .ends_with("LIVE 1 18 casting mayor for\nLIVE 1 19 decided carried\nLIVE 1 20 resumed di cy")
  })
}

test "votes stand when their members leave the roll, and are listed in byte order" {
  with_quorum_of_three(() => {
    divide([("di", "for"), ("bob", "for"), ("ann", "for")])
    restart_with(roll_of(everyone_but(["di"]) + ["Zed"]).replace("bob 1", "bob 0"))
    reconnect(["mayor", "bob"])
    sign_in(["Zed"])
    play([("bob", "VOTE against", "ERR not_member"), ("Zed", "VOTE for", "OK")])
    expect lines_from("mayor", "COUNT").starts_with("LIVE 1 16 votes for 4 Zed ann bob di\n")
  })
}

test "an interest that's declared after the count changes no result" {
  with_quorum_of_three(() => {
    divide([("ann", "for"), ("bob", "for"), ("cy", "against")])
    must("mayor", ["COUNT"])
    _ = receive("pat")
    history = send("pat", "HISTORY 1 14")
    must("ann", ["DECLARE 1"])
    expect receive("pat") == "LIVE 1 20 interest ann"
    expect send("pat", "HISTORY 1 14")
      == "{history.replace("OK 5", "OK 6")}\nPAST 1 20 interest ann"
  })
}

test "when votes and an interest race with two counts, one count has just what came before it" {
  with_quorum_of_three(() => {
    divide([("mayor", "for"), ("ann", "for"), ("bob", "for"), ("cy", "for")])
    sign_in_on("mayor's phone", "mayor")
    replies = race([
      ("mayor", "COUNT"),
      ("mayor's phone", "COUNT"),
      ("ann", "VOTE abstain"),
      ("di", "VOTE against"),
      ("cy", "DECLARE 1"),
    ])
    expect replies[..2].sorted() == ["ERR no_vote", "OK"]

    (earlier, rest) = receive("pat").cut_text(" votes for ")
    (ann_changed, di_voted) = (earlier.contains("ann abstain"), earlier.contains("di against"))
    expect replies[2] == if ann_changed { "OK" } else { "ERR no_vote" }
    expect replies[3] == if di_voted { "OK" } else { "ERR no_vote" }

    var ayes: List<Text> = ["ann", "bob", "cy", "mayor"]
    if ann_changed { ayes.retain(name => name != "ann") }
    if earlier.contains("interest cy") { ayes.retain(name => name != "cy") }
    count = (rest else "").lines()
    expect count[0] == "{ayes.size} {ayes.join(" ")}"
    expect count[1].ends_with(if di_voted { " against 1 di" } else { " against 0" })
    expect count[2].ends_with(if ann_changed { " abstain 1 ann" } else { " abstain 0" })
    expect count[3].ends_with(" decided carried")
  })
}

test "whatever fails, a confirmed vote stands, and there's all of a count or none" {
  with_quorum_of_three(() => {
    divide([("ann", "for"), ("bob", "against"), ("cy", "abstain")])
    (voted, counted) = simulate(() => (ask("di", "VOTE abstain"), ask("mayor", "COUNT for")))
    heard = receive("pat")

    reconnect(["pat"])
    history = send("pat", "HISTORY 1 14").lines()[1..].map(line => copy line[10..])
    status = send("pat", "STATUS")
    has_voted = history.first() == "voted di abstain"
    is_counted = not status.contains("VOTES")
    abstaining = if has_voted { "abstain 2 cy di" } else { "abstain 1 cy" }
    count: List<Text> = [
      "votes for 1 ann",
      "votes against 1 bob",
      "votes {abstaining}",
      "casting mayor for",
      "decided carried",
      "resumed di cy",
    ]
    expect history[Int(has_voted)..] == if is_counted { count } else { [] }
    expect status.ends_with(if is_counted { "\nQUEUE di cy" } else { "\nVOTES {abstaining}" })

    if heard.contains(" votes ") { expect is_counted }
    expect_true_reply(voted, was_saved: has_voted)
    expect_true_reply(counted, was_saved: is_counted)
  })
}
