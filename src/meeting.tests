// These tests break each of the store's rules on purpose, which the commands never do.

// Returns whether the rules allow this edit while the mayor is chairing item 1, which is private.
// Ann has declared an interest in it, and Bob has the floor.
fn is_allowed(make_edit: fn(edit Meeting)) -> Bool {
  (clerk, mayor) = (Person { name: "cleo", role: :clerk }, Person { name: "mayor", role: :member })
  rules = Rules { speech_seconds: 60, speeches: 1, amendment_depth: 1, point_seconds: 9, points: 1 }
  now = Moment.epoch()
  var before = Meeting.new()
  _ = before.run(clerk, :appoint_chair("mayor"), now)
  _ = before.run(clerk, :set_rules(rules), now)
  _ = before.run(clerk, :add_item(:private, "Depot"), now)
  _ = before.run(mayor, :open_item(ItemId(1)), now)
  _ = before.run(Person { name: "ann", role: :member }, :declare_interest(ItemId(1)), now)
  _ = before.run(Person { name: "bob", role: :member }, :act(:join_queue), now)
  _ = before.run(mayor, :act(:call_next), now)

  var after = copy before, tx = saved_state.fake_tx("", now)
  make_edit(edit after)
  saved_state.run_rules(before, after, edit tx)
  tx.broken_rule is none
}

test "words are saved only for the chair and the member holding the floor" {
  expect is_allowed(meeting => meeting.transcribe(ItemId(1), [
    :said("mayor", "a"),
    :said("bob", "b"),
  ]))
  expect not is_allowed(meeting => meeting.transcribe(ItemId(1), [:said("cy", "c")]))
  expect not is_allowed(meeting => meeting.transcribe(ItemId(2), [:said("bob", "elsewhere")]))
}

test "the record can't be rewritten" {
  expect not is_allowed(meeting => meeting.record.put(Position(1), :notice(:chair("ann"))))
}

test "an exclusion can't be lifted" {
  expect not is_allowed(meeting => meeting.items.put(ItemId(1), Item("Depot", :private)))
  expect not is_allowed(meeting => {
    var item = Item("Depot", :public)
    _ = item.declare_interest("ann", Moment.epoch())
    meeting.items.put(ItemId(1), item)
  })
}
