// Signing in, and how long a client has to do it.
import server/scenarios { wait, write_bytes }
import ./helpers/clients { receive, send, sign_in_on }
import ./helpers/council { login }
import ./helpers/servers { with_server }

with scenarios

test "a token says who a person is" {
  with_server(() => {
    expect send("a", login("cleo")) == "OK cleo clerk"
    expect send("b", login("ann")) == "OK ann member"
    expect send("c", login("pat")) == "OK pat public"
    expect send("b", login("pat")) == "ERR bad_request"
  })
}

test "a connection that doesn't begin with a good token is closed" {
  (line, refusal) = each(("LOGIN guess", "bad_token"), ("AGENDA", "sign_in_first"))
  with_server(() => {
    reply = write_bytes("stranger", "{line}\nAGENDA\n", 1s)
    expect reply.bytes() == "ERR {refusal}\n"
    expect reply.is_closed()
  })
}

test "a connection whose first line is too long is closed" {
  with_server(() => {
    goodbye = write_bytes("stranger", "{"x".repeat(3_000)}\n", 1s)
    expect goodbye.bytes() == "BYE too_long\n"
    expect goodbye.is_closed()
  })
}

test "a client has 30 seconds to sign in" {
  with_server(() => {
    for connection in ["prompt", "silent"] { expect receive(connection) == "" }
    wait(28s)
    sign_in_on("prompt", "ann")
    expect receive("silent") == ""
    wait(2s)
    goodbye = write_bytes("silent", "", 100ms)
    expect goodbye.bytes() == "BYE idle\n"
    expect goodbye.is_closed()
    expect send("prompt", "STATUS") == "OK 0"
  })
}

test "a client can't keep its place by sending its token a byte at a time" {
  with_server(() => {
    for _ in 0..3 {
      expect not write_bytes("slow", "L", 100ms).is_closed()
      wait(21s)
    }

    goodbye = write_bytes("slow", "", 100ms)
    expect goodbye.bytes() == "BYE idle\n"
    expect goodbye.is_closed()
  })
}
