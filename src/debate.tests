const rules = Rules {
  speech_seconds: 180,
  speeches: 2,
  amendment_depth: 2,
  point_seconds: 30,
  points: 1,
}

fn at(seconds: Int) -> Moment { Moment.from_seconds(seconds) }
fn member(name: Name) -> Actor { Actor { name, is_chair: false } }
fn chair() -> Actor { Actor { name: "mayor", is_chair: true } }

// Ann's speech began at 0, and these members are waiting.
fn ann_is_speaking(waiting: [Name]) -> Debate {
  var debate = Debate(rules)
  _ = debate.act(member("ann"), :join_queue, at(0))
  _ = debate.act(chair(), :call_next, at(0))
  for name in waiting { _ = debate.act(member(name), :join_queue, at(0)) }

  debate
}

test "words are refused from the moment that time is up, before the turn has been ended" {
  var debate = ann_is_speaking([])
  expect debate.act(member("ann"), :say("a"), at(180) - 1ms) == [:said("ann", "a")]
  expect debate.end_overdue_turn(at(180) - 1ms) == []
  expect debate.act(member("ann"), :say("b"), at(180)) fails :no_floor
  expect debate.end_overdue_turn(at(180)) == [:ended("ann", :time_up)]
}

test "amendments nest as deep as the rules allow, and each queue comes back in turn" {
  var debate = ann_is_speaking(["bob", "cy"])
  ann = member("ann")
  expect debate.act(ann, :amend("nothing yet"), at(0)) fails :no_motion
  _ = debate.act(ann, :move("motion"), at(0))
  for name in ["cy", "bob"] { _ = debate.act(member(Name(name)), :join_queue, at(0)) }
  _ = debate.act(ann, :amend("first"), at(0))
  _ = debate.act(member("di"), :join_queue, at(0))
  _ = debate.act(ann, :amend("second"), at(100))
  expect debate.act(ann, :amend("third"), at(100)) fails :too_deep

  // All that moving has won Ann no extra time.
  expect debate.end_overdue_turn(at(180)) == [:ended("ann", :time_up)]
  expect debate.act(chair(), :decide(:lost), at(180))[1] == :resumed(["di"])
  expect debate.act(chair(), :decide(:lost), at(180))[1] == :resumed(["cy", "bob"])
  expect debate.act(chair(), :decide(:lost), at(180))[1] == :resumed(["bob", "cy"])
}

test "a speaker who leaves during a point of order doesn't get the floor back" {
  var debate = ann_is_speaking([])
  _ = debate.act(member("bob"), :raise_point, at(10))
  expect debate.remove("ann", at(11)) == [:ended("ann", :left)]
  expect debate.act(member("bob"), :yield_floor, at(12)) == [:ended("bob", :yielded)]
  expect debate.floor is :free
}

test "a speaker gets the floor back when the member on a point of order leaves" {
  var debate = ann_is_speaking([])
  _ = debate.act(member("bob"), :raise_point, at(10))
  expect debate.remove("bob", at(25)) == [:ended("bob", :left), :floor("ann", 170)]
}

test "a point of order doesn't revive a speech whose time was up" {
  var debate = ann_is_speaking([])
  _ = debate.act(member("bob"), :raise_point, at(181))
  _ = debate.act(member("bob"), :yield_floor, at(182))
  expect debate.act(member("ann"), :say("more"), at(182)) fails :no_floor
}
