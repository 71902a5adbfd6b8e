// A disk that is full, failing or in use. Other subjects have their own tests of crashes.
import server/scenarios { set_disk_fault, start_command, wait }
import ./helpers/clients { ask, expect_true_reply, must, receive, reconnect, send }
import ./helpers/meetings { give_floor, in_meeting, strict_rules }

with scenarios

test "words that can't be saved aren't broadcast" {
  in_meeting(["pat"], () => {
    set_disk_fault(:full)
    expect send("mayor", "SAY Lost") == "ERR not_saved"
    set_disk_fault(:ok)
    wait(1m)
    must("mayor", ["SAY Kept"])
    expect receive("pat") == "LIVE 1 1 said mayor Kept"
  })
}

test "words whose sync fails aren't broadcast, and the speaker is told that they may be saved" {
  in_meeting(["pat"], () => {
    set_disk_fault(:error)
    expect ask("mayor", "SAY In doubt") == "ERR maybe_saved"
    expect not receive("pat").contains("In doubt")
  })
}

test "a turn that ran out while the disk was full is ended once there's room" {
  in_meeting(["ann"], strict_rules, () => {
    give_floor("ann")
    set_disk_fault(:full)
    wait(200s)
    expect receive("ann") == "LIVE 1 2 floor ann 180"
    set_disk_fault(:ok)
    wait(1m)
    expect receive("ann") == "LIVE 1 3 ended ann time_up"
  })
}

test "a second server on the same data folder exits with 3, and the first goes on" {
  in_meeting([], () => {
    second = start_command("--listen 127.0.0.1:8091 --roll roll.txt")
    expect second.wait_for_exit(1m) == 3
    expect second.stdout() == ""
    expect ask("mayor", "SAY Still here") == "OK"
  })
}

// This runs many times, with a crash, a power loss, a full disk or a failed sync at each write.
test "whatever fails, what was confirmed or broadcast is kept, and so is an exclusion" {
  in_meeting(["ann", "pat"], () => {
    (declared, spoke) = simulate(() => (ask("ann", "DECLARE 1"), ask("mayor", "SAY Sensitive")))
    (heard, heard_by_ann) = (receive("pat"), receive("ann"))

    reconnect(["pat", "ann"])
    history = send("pat", "HISTORY 1")
    for line in heard.lines() {
      if line.strip_prefix("LIVE ") is some(rest) { expect history.contains("PAST {rest}") }
    }

    expect_true_reply(spoke, was_saved: history.contains("said mayor Sensitive"))
    if declared == "OK" {
      expect not heard_by_ann.contains("Sensitive")
      expect send("ann", "HISTORY 1") == "ERR excluded"
    }
  })
}
