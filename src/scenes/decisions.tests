// The list of decisions.
import server/scenarios
import ./helpers/clients {
  ask, catch_up, expect_true_reply, in_any_order, listing, must, receive, reconnect, send,
  send_together,
}
import ./helpers/meetings { divide, ready_to_decide, take_turn }
import ./helpers/servers { restart_after }

with scenarios

fn carry(words: Str) {
  take_turn("ann", ["MOVE {words}"])
  must("mayor", ["DECIDE carried"])
}

fn page_of(lines: [Text]) -> Text { "OK {lines.size}\n{lines.join("\n")}".trim_end() }

test "a decision is listed with its question and its totals, for everyone and after a crash" {
  ready_to_decide(() => {
    expect listing("pat") == "OK 0"
    divide([("ann", "for"), ("bob", "for"), ("cy", "against"), ("di", "abstain")])
    must("mayor", ["COUNT", "DECIDE lost"])
    expected = """
      OK 2
      DECISION 1 17 carried 2/1/1 amendment bob By 2%
      DECISION 1 19 lost - motion ann Raise the tax
      """
    for name in ["pat", "cleo", "ann"] { expect listing(name) == expected }

    restart_after(:crash, ["pat", "cleo", "ann"])
    for name in ["pat", "cleo", "ann"] { expect listing(name) == expected }
  })
}

test "nested amendments are listed as they end, without a casting vote or the pending motion" {
  ready_to_decide(() => {
    divide([("ann", "for"), ("bob", "against")])
    must("mayor", ["COUNT against"])
    take_turn("di", ["AMEND By 1%", "AMEND From May"])
    must("mayor", ["DECIDE withdrawn", "DECIDE carried"])
    expect listing("pat") == """
      OK 3
      DECISION 1 16 lost 1/1/0 amendment bob By 2%
      DECISION 1 23 withdrawn - amendment di From May
      DECISION 1 25 carried - amendment di By 1%
      """
  })
}

test "an inquorate count is no decision, and lends no totals to the next" {
  ready_to_decide(() => {
    must("mayor", ["DIVIDE", "COUNT"])
    expect listing("pat", "HISTORY 1 12") == "OK 1\nPAST 1 13 inquorate"
    expect listing("pat") == "OK 0"
    must("mayor", ["DECIDE carried"])
    expect listing("pat") == "OK 1\nDECISION 1 14 carried - amendment bob By 2%"
  })
}

test "decisions are listed by item, whichever was taken first, and after any line" {
  ready_to_decide(() => {
    must("mayor", ["DECIDE lost", "DECIDE lost", "CLOSE", "OPEN 3"])
    carry("Plant trees")
    must("mayor", ["CLOSE", "OPEN 2"])
    carry("Mend them")
    lines: List<Text> = [
      "DECISION 1 9 lost - amendment bob By 2%",
      "DECISION 1 11 lost - motion ann Raise the tax",
      "DECISION 2 5 carried - motion ann Mend them",
      "DECISION 3 5 carried - motion ann Plant trees",
    ]
    expect listing("pat") == page_of(lines)

    most = Int.max_value()
    for (item, line, skipped) in [
      (1, 9, 1),
      (2, 0, 2),
      (9, 0, 4),
      (0, 99, 0),
      (1, 10, 1),
      (1, most, 2),
      (most, most, 4),
    ] {
      expect listing("pat", "DECISIONS {item} {line}") == page_of(lines[skipped..])
    }
  })
}

test "decisions come 50 at a time" {
  ready_to_decide(() => {
    must("mayor", ["DECIDE lost", "DECIDE lost"])
    for _ in 0..58 { carry("Again") }
    _ = catch_up("pat")
    first = listing("pat")
    expect first.starts_with("OK 50\n") and first.lines().size == 51
    expect first.ends_with("\nDECISION 1 299 carried - motion ann Again")
    expect listing("pat", "DECISIONS 1 299")
      == page_of(List.filled_by(10, i => "DECISION 1 {305 + 6 * i} carried - motion ann Again"))
  })
}

test "the list takes two numbers or none, and records nothing" {
  ready_to_decide(() => {
    for arguments in ["1", "1 x", "-1 0", "1 2 3", "", "1 ", "1 -1", "1  2"] {
      expect listing("pat", "DECISIONS {arguments}") == "ERR bad_request"
    }

    expect listing("pat") == "OK 0"
    expect ask("pat", "HISTORY 1") == "OK 8"
  })
}

test "an abandoned item's decisions are listed, and its lapsed motion isn't" {
  ready_to_decide(() => {
    must("mayor", ["DECIDE lost", "DIVIDE", "VOTE for", "DECLARE 1"])
    must("cleo", ["ABANDON"])
    must("mayor", ["OPEN 2"])
    carry("Mend them")
    expect listing("pat") == """
      OK 2
      DECISION 1 9 lost - amendment bob By 2%
      DECISION 2 5 carried - motion ann Mend them
      """
  })
}

test "someone who is excluded from an item gets none of its decisions, and no shorter a page" {
  ready_to_decide(() => {
    must("mayor", ["DECIDE lost", "DECIDE lost"])
    for _ in 0..50 { carry("Again") }
    must("mayor", ["CLOSE", "OPEN 2"])
    carry("Mend them")
    must("cleo", ["PRIVATE 1"])
    must("bob", ["DECLARE 1"])
    for name in ["pat", "bob"] {
      _ = catch_up(name)
      for request in ["DECISIONS", "DECISIONS 1 0", "DECISIONS 1 9", "DECISIONS 1 999"] {
        expect listing(name, request) == "OK 1\nDECISION 2 5 carried - motion ann Mend them"
      }
    }

    for name in ["cleo", "ann"] {
      expect listing(name).starts_with("OK 50\nDECISION 1 9 lost - amendment bob By 2%\n")
    }
  })
}

test "a list that races with a count, and then an exclusion, has all of the decision or none" {
  ready_to_decide(() => {
    divide([("ann", "for"), ("bob", "against")])
    _ = receive("pat")
    heard = in_any_order(() => {
      rivals = [("mayor", "COUNT for"), ("cleo", "PRIVATE 1")]
      rivals.map(rival => send_together([rival, ("pat", "DECISIONS\nDECISIONS")])[1])
    })

    (earlier, later) = heard.join("\n").cut_text("NOTICE private 1")
    expect not (later else "").contains("DECISION")
    listed = earlier.lines().filter(line => line.starts_with("DECISION"))
    expect listed.size == earlier.count("OK 1")
    for line in listed {
      expect line == "DECISION 1 16 carried 1/1/0 amendment bob By 2%"
    }

    expect listing("pat") == "OK 0"
  })
}

test "whatever fails, a decision is listed just if its transcript has it" {
  ready_to_decide(() => {
    divide([("ann", "for"), ("bob", "abstain")])
    reply = simulate(() => ask("mayor", "COUNT"))

    reconnect(["pat"])
    is_decided = send("pat", "HISTORY 1").contains("PAST 1 15 decided carried")
    expect send("pat", "DECISIONS")
      == if is_decided { "OK 1\nDECISION 1 15 carried 1/0/1 amendment bob By 2%" } else { "OK 0" }
    expect_true_reply(reply, was_saved: is_decided)
  })
}
