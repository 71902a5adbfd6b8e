// What a connection may send, and what happens to one that is slow to write or to read.
import server/scenarios { checkpoint, send_sigterm, wait, write_bytes, write_bytes_until }
import ./helpers/clients { ask, catch_up, must, receive, reconnect, send, sign_in, sign_in_on }
import ./helpers/council { login }
import ./helpers/meetings { give_floor, in_meeting }
import ./helpers/servers { with_server }

with scenarios

// ## Lines

test "words can't be made to look like someone else's line" {
  in_meeting(["pat"], () => {
    for words in ["a\rLIVE 1 2 said ann b", "a\u{1b}[2K", "a\u{2028}b", "a\u{202e}b", " "] {
      expect send("mayor", "SAY {words}") == "ERR bad_words"
    }

    expect receive("pat") == ""
  })
}

test "a line may end with a carriage return, which isn't passed on" {
  in_meeting(["pat"], () => {
    expect send("mayor's phone", "{login("mayor")}\r") == "OK mayor member"
    expect ask("mayor's phone", "SAY Order\r") == "OK"
    expect write_bytes("pat", "", 200ms).bytes() == "LIVE 1 1 said mayor Order\n"
  })
}

test "a speaker whose line is too long is told so, and stays connected" {
  in_meeting(["pat"], () => {
    longest = "x".repeat(2_000)
    expect send("mayor", "SAY {longest}x") == "ERR bad_words"
    expect send("mayor", "SAY {longest.repeat(10)}") == "ERR too_long"
    expect send("mayor", "{"x".repeat(2_064)}SAY The end of a long line") == "ERR too_long"
    must("mayor", ["SAY {longest}"])
    expect receive("pat") == "LIVE 1 1 said mayor {longest}"
  })
}

test "a speaker may take over a minute to type a line" {
  in_meeting(["ann"], () => {
    give_floor("ann")
    for word in ["SAY ", "I ", "type ", "slowly"] {
      _ = write_bytes("ann", word, 100ms)
      wait(20s)
    }

    expect send("ann", "") == "OK\nLIVE 1 3 said ann I type slowly"
  })
}

test "a member who is partway through too long a line still hears the debate" {
  in_meeting(["ann"], () => {
    _ = write_bytes("ann", "SAY {"x".repeat(3_000)}", 100ms)
    must("mayor", ["SAY Order!"])
    expect receive("ann") == "LIVE 1 1 said mayor Order!"
    expect send("ann", "") == "ERR too_long"
  })
}

type Piece = word | half_a_line | whole_line | pause

test "however a line arrives, its sender hears everything meanwhile and gets one reply" (
  pieces: List<Piece>,
) {
  in_meeting(["ann"], () => {
    var size = 0
    _ = write_bytes("ann", "SAY x", 100ms)
    for number, piece in pieces.first_items(12) {
      text = "x".repeat(match piece {
        :word => 4
        :half_a_line => 1_030
        :whole_line => 2_065
        :pause => 0
      })

      size += text.size
      expect write_bytes("ann", text, 100ms).bytes() == ""
      if piece is :pause { wait(70s) }
      must("mayor", ["SAY Order!"])
      expect receive("ann") == "LIVE 1 {number + 1} said mayor Order!"
    }

    // The whole line may have 2,064 bytes, and its words 2,000.
    reason = if size > 2_059 { "too_long" } else if size > 1_999 { "bad_words" } else { "no_floor" }
    expect send("ann", "\nAGENDA 2") == "ERR {reason}\nOK 0"
  })
}

// ## The pace limit

test "a flood of commands is refused, and others can still speak" {
  in_meeting(["ann"], () => {
    flood = write_bytes("ann", "SAY Me me me\n".repeat(1_100), 10s).bytes().utf8_lossy()
    expect flood.ends_with("ERR too_fast\n")
    must("mayor", ["SAY Order!"])
    wait(1s)
    must("ann", ["QUEUE"])
  })
}

// Returns how many of these commands, sent at once, get past the limit on a person's pace.
fn heckles_allowed(connection: Str, count: Int) -> Int {
  send(connection, "SAY Me\n".repeat(count).trim_end()).count("ERR no_floor")
}

test "a person may send 1,000 commands and then 10 a second, and listings don't count" {
  in_meeting(["ann"], () => {
    sign_in_on("ann's phone", "ann")
    expect send("ann", "AGENDA 2\n".repeat(1_100).trim_end()).count("OK 0") == 1_100
    expect send("ann", "DECISIONS\n".repeat(1_100).trim_end()).count("OK 0") == 1_100
    expect heckles_allowed("ann", 1_100) == 1_000
    wait(4_900ms)  // The last reply took 100 ms to end.
    expect heckles_allowed("ann's phone", 100) == 50
  })
}

// ## Listeners

test "a listener may be silent for hours, and a shutdown doesn't wait for them" {
  with_server(() => {
    sign_in(["pat"])
    wait(3h)
    since = checkpoint()
    send_sigterm()
    expect since.exit_codes() == [0]
    expect checkpoint().at - since.at < 1000
    expect write_bytes("pat", "", 1s).bytes() == "BYE shutting_down\n"
  })
}

test "listeners who stop reading hold up nobody, and then get just what they may still hear" {
  in_meeting(["ann", "bob"], () => {
    filler = "x".repeat(1_990)
    for number in 1..=150 { must("mayor", ["SAY {number} {filler}"]) }
    sign_in_on("ann's phone", "ann")
    must("ann's phone", ["DECLARE 1"])
    must("mayor", ["SAY secret", "CLOSE"])

    spoken = List.filled_by(150, i => "LIVE 1 {i + 1} said mayor {i + 1} {filler}")
    ending: List<Text> = [
      "LIVE 1 151 interest ann",
      "LIVE 1 152 said mayor secret",
      "NOTICE closed 1",
    ]
    expect catch_up("bob") == spoken + ending

    // Ann gets what was already on its way to her, but not the rest of her backlog.
    heard = catch_up("ann")
    expect heard.size < 100
    expect heard == spoken[..heard.size - 1] + ending[2..]
  })
}

test "a listener who reads nothing for a minute is dropped, and can catch up from history" {
  in_meeting(["ann", "bob"], () => {
    filler = "x".repeat(1_990)
    spoken = List.filled_by(50, i => "LIVE 1 {i + 1} said mayor {i + 1} {filler}")
    for number in 1..=50 { must("mayor", ["SAY {number} {filler}"]) }

    // Their buffers filled about two seconds ago.
    wait(55s)
    expect catch_up("ann") == spoken
    wait(3s)
    dropped = write_bytes_until("bob", "", 2s, _ => false)
    expect dropped.is_closed()
    expect not dropped.bytes().contains(spoken[49])
    expect send("ann", "HISTORY 1 50") == "OK 0"

    reconnect(["bob"])
    expect send("bob", "HISTORY 1") == "OK 50\n{spoken.join("\n").replace("LIVE", "PAST")}"
  })
}
