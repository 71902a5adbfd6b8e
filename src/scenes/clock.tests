// How long a turn lasts, through restarts and however the machine's clock is set.
import random
import server/scenarios { close, move_clock, send_sigterm, start, wait }
import ./helpers/clients { ask, lines_from, listing, must, receive, reconnect, send, sign_in_on }
import ./helpers/council { everyone }
import ./helpers/meetings { give_floor, in_meeting, strict_rules }
import ./helpers/servers { restart_after }

with scenarios

// Runs a scene in which Ann has just been called, for a speech of 600 seconds.
fn during_speech(scene: fn()) {
  in_meeting(everyone, () => {
    give_floor("ann")
    scene()
  })
}

// The seconds that STATUS gives to Ann's speech, or none if she doesn't have the floor.
fn anns_seconds() -> Int? {
  sign_in_on("onlooker", "pat")
  status = send("onlooker", "STATUS")
  close("onlooker")
  status.cut_text("\nFLOOR ann ").1?.to_int()
}

test "a speech ends when its time is up, even across a restart" {
  in_meeting(["ann"], strict_rules, () => {
    give_floor("ann")
    wait(100s)
    restart_after(:power_failure, ["ann"])
    wait(75s)
    expect send("ann", "SAY Finally") == "OK\nLIVE 1 3 said ann Finally"
    wait(5s)
    expect receive("ann") == "LIVE 1 4 ended ann time_up"
    expect send("ann", "SAY One more thing") == "ERR no_floor"
  })
}

test "a speech lasts its true time, though the clock is set back or forward an hour" {
  shift = each(-1h, 1h)
  during_speech(() => {
    wait(100s)
    move_clock(shift)
    expect anns_seconds() == 500

    must("bob", ["POINT"])
    wait(10s)
    expect lines_from("bob", "YIELD") == "LIVE 1 4 ended bob yielded\nLIVE 1 5 floor ann 500"
    wait(499s)
    expect receive("bob") == ""
    wait(1s)
    expect receive("bob") == "LIVE 1 6 ended ann time_up"
  })
}

test "a speech's time runs on while the server is down" {
  during_speech(() => {
    restart_after(:shutdown, [], down_for: 100s)
    expect anns_seconds() == 500
  })
}

test "a speech gains no time if the clock is set back while the server is down" {
  during_speech(() => {
    send_sigterm()
    move_clock(-1h)
    start([])
    expect anns_seconds() == 600

    reconnect(["pat"])
    wait(600s)
    expect receive("pat") == "LIVE 1 3 ended ann time_up"
  })
}

test "a point of order keeps its time if the clock is set, and then the power fails" {
  shift = each(-1h, 1h)
  during_speech(() => {
    wait(100s)
    must("bob", ["POINT"])
    wait(20s)
    move_clock(shift)
    expect listing("pat", "STATUS").ends_with("\nPOINT bob 40\nPAUSED ann 500")

    wait(1s)
    restart_after(:power_failure, ["pat"], down_for: 9s)
    expect send("pat", "STATUS").ends_with("\nPOINT bob 30\nPAUSED ann 500")
    wait(28s)
    expect receive("pat") == ""
    wait(2s)
    expect receive("pat") == "LIVE 1 4 ended bob time_up\nLIVE 1 5 floor ann 500"
  })
}

type ClockStep = pause | point | yields | next_speech | restart | crash

// Returns all that Ann and Pat are told while the meeting takes some random steps. The clock is
// only set while the server runs, and each time that it stops, it's down for 20 seconds.
fn seen_of_turns(seed: Int, sets_clock: Bool) -> Text {
  var rng = random.new(seed), seen = ""
  during_speech(() => {
    for _ in 0..20 {
      shift = [2s, 30s, 1h, 400 * 24h][rng.below(4)] * [-1, 1][rng.below(2)]
      if rng.below(2) == 0 and sets_clock { move_clock(shift) }

      step = ClockStep.all[rng.below(ClockStep.all.size)]
      match step {
        :pause => wait([5s, 70s][rng.below(2)])
        :point => _ = ask("bob", "POINT")
        :yields => _ = ask("bob", "YIELD")
        :next_speech => {
          for (name, line) in [("mayor", "STOP"), ("ann", "QUEUE"), ("mayor", "CALL")] {
            _ = ask(name, line)
          }
        }
        :restart => restart_after(:shutdown, everyone, down_for: 20s)
        :crash => {
          // If it crashed in the very instant after the clock was set, nothing would show that.
          wait(1s)
          restart_after(:crash, everyone, down_for: 20s)
        }
      }

      seen.add(ask("ann", "SAY Am I in time?") + send("pat", "STATUS"))
    }
  })

  seen
}

test "however the clock is set while the server runs, every turn goes as it would have" {
  seed = each(0..8)
  expect seen_of_turns(seed, sets_clock: true) == seen_of_turns(seed, sets_clock: false)
}
