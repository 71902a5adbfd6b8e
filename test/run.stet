// Checks the built server on real sockets. It runs in an empty folder, with the program's path in
// PROGRAM and a free port in PORT.
import exec
import io
import net
import settings

fn main() {
  program = Env.get("PROGRAM") else panic("PROGRAM isn't set")
  port = settings.port("PORT") else panic("PORT isn't set")
  io.save("roll.txt", "cleo 2 token-of-cleo-0123456789\n")
  command = exec.any_program(program, ["--listen", "127.0.0.1:{port}", "--roll", "roll.txt"])
  :started(server) = exec.start(command, exec.Start { output: :pipe, error: :inherit })
    else panic("the server didn't start")
  if Exec.stream(server, :output)?.next() is none { panic("the server didn't start") }

  client = net.connect("127.0.0.1", port)
  client.add("LOGIN token-of-cleo-0123456789\n".bytes)
  if (client.next() else []) != "OK cleo clerk\n" { panic("the clerk couldn't sign in") }

  if exec.stop(server, :term, 10s) is not :exited(0) { panic("the server didn't stop cleanly") }
}
