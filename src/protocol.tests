const good_rules = "RULES speeches=2 speech_seconds=180 amendment_depth=1 point_seconds=30 points=1"

test "the rules have to be complete, in range, and given once each" {
  expect parse(good_rules)
    is :command(:set_rules(Rules { speech_seconds: 180, speeches: 2, .. }), none)
  for replacement in [
    "",
    "speeches ",
    "speeches=0 ",
    "speeches=2 speeches=2 ",
    "speeches=2 tea=1 ",
  ] {
    expect parse(good_rules.replace("speeches=2 ", replacement)) fails :bad_request
  }
}

test "the rules may also give a quorum" {
  expect parse(good_rules) is :command(:set_rules(Rules { quorum: none, .. }), none)
  for quorum in [1, 1_000] {
    expect parse(good_rules.replace("RULES", "RULES quorum={quorum}"))
        is :command(:set_rules(rules), none)
      and rules.quorum == quorum
  }

  for extra in ["quorum=0", "quorum=1001", "quorum=", "quorum", "quorum=3 quorum=3"] {
    expect parse("{good_rules} {extra}") fails :bad_request
  }
}

test "any line is either parsed or refused" (line: List<u8>) {
  _ = parse(line) catch _ { return }
}
