// The meetings that scenes begin from, and the steps that move them on.
import ./clients { ask, must, play, receive, sign_in }
import ./council { everyone, everyone_but }
import ./servers { with_server }

pub const usual_rules =
  "speech_seconds=600 speeches=100 amendment_depth=2 point_seconds=60 points=2"

pub const strict_rules = "speech_seconds=180 speeches=2 amendment_depth=1 point_seconds=30 points=1"

const usual_agenda: List<Str> = ["public Budget", "private Rent"]
const public_agenda: List<Str> = ["public Budget", "public Roads", "public Parks"]

// ## Where a scene begins

// Runs a scene in which the mayor is in the chair and has just opened item 1. Cleo, the mayor and
// the named people are signed in, and have nothing waiting to be read.
pub fn in_meeting(
  names: [Str],
  rules: Str = usual_rules,
  agenda: [Str] = usual_agenda,
  scene: fn(),
) {
  with_server(() => {
    sign_in(["cleo", "mayor"])
    must("cleo", ["RULES {rules}", "CHAIR mayor"])
    for item in agenda { must("cleo", ["ITEM {item}"]) }
    must("mayor", ["OPEN 1"])
    _ = receive("cleo")
    sign_in(names.filter(name => name is not ("cleo" | "mayor")))
    scene()
  })
}

// Runs a scene in which Bob has the floor on his amendment, and Ann is waiting to speak on her
// motion. Item 1 has eight lines, and every item is public. Cy and Di haven't signed in.
pub fn during_amendment(scene: fn()) {
  present = everyone_but(["cy", "di"])
  in_meeting(present, agenda: public_agenda, () => {
    move_amendment(waiting: ["ann"])
    for name in present { _ = receive(name) }
    scene()
  })
}

// Runs a scene in which Bob has yielded, so that his amendment can be decided. Item 1 has eight
// lines and one for each who is waiting, and every item is public.
pub fn ready_to_decide(rules: Str = usual_rules, waiting: [Str] = [], scene: fn()) {
  in_meeting(everyone, rules, public_agenda, () => {
    move_amendment(waiting)
    must("bob", ["YIELD"])
    for name in everyone { _ = receive(name) }
    scene()
  })
}

// ## Steps

// The member queues and is called.
pub fn give_floor(name: Str) { play([(name, "QUEUE", "OK"), ("mayor", "CALL", "OK")]) }

// The member is given the floor, sends these lines and yields.
pub fn take_turn(name: Str, lines: [Str]) {
  give_floor(name)
  must(name, lines)
  must(name, ["YIELD"])
}

// Ann moves a motion, and Bob moves an amendment to it and keeps the floor. That makes seven lines,
// and one more for each member who is left waiting to speak on the motion.
pub fn move_amendment(waiting: [Str]) {
  give_floor("ann")
  must("ann", ["MOVE Raise the tax"])
  for name in ["bob"] + waiting { must(name, ["QUEUE"]) }
  play([("ann", "YIELD", "OK"), ("mayor", "CALL", "OK"), ("bob", "AMEND By 2%", "OK")])
}

// The mayor opens a vote, and these members vote in turn.
pub fn divide(votes: [(Str, Str)]) {
  must("mayor", ["DIVIDE"])
  for (name, choice) in votes { expect ask(name, "VOTE {choice}") == "OK" }
}
