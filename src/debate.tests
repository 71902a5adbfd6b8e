const rules = Rules { speech_seconds: 180, speeches: 2 }

fn at(seconds: Int) -> Moment { Moment.from_seconds(seconds) }
fn member(name: Name) -> Actor { Actor { name, is_chair: false } }
fn chair() -> Actor { Actor { name: "mayor", is_chair: true } }

// Ann's speech began at 0, and these members are waiting.
fn ann_is_speaking(waiting: [Name]) -> Debate {
  var debate = Debate(rules)
  _ = debate.act(member("ann"), :join_queue, at(0))
  _ = debate.act(chair(), :call_next, at(0))
  for name in waiting { _ = debate.act(member(name), :join_queue, at(0)) }

  debate
}

test "words are refused from the moment that time is up, before the turn has been ended" {
  var debate = ann_is_speaking([])
  expect debate.act(member("ann"), :say("a"), at(180) - 1ms) == [:said("ann", "a")]
  expect debate.end_overdue_turn(at(180) - 1ms) == []
  expect debate.act(member("ann"), :say("b"), at(180)) fails :no_floor
  expect debate.end_overdue_turn(at(180)) == [:ended("ann", :time_up)]
}
