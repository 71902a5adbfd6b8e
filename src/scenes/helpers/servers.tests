// Starts and stops the real main, on a simulated network, disk and clock.
import server/scenarios {
  kill, power_loss, program_is_running, send_sigterm, start, start_command, wait, write_file,
}
import ../../main
import ./clients { reconnect }
import ./council { usual_roll }

pub const flags: List<Str> = ["--listen", "127.0.0.1:8090", "--roll", "roll.txt"]

pub fn with_server(scene: fn()) {
  scenarios.run(main.main, settings: flags, files: [("roll.txt", usual_roll)], scene)
}

// Runs a scene in which no server has started yet.
pub fn before_starting(scene: fn()) {
  scenarios.run(main.main, autostart: false, settings: flags, scene)
}

pub type Stop = shutdown | crash | power_failure

// Stops the server in that way and starts it again. The named people then reconnect.
pub fn restart_after(stop: Stop, names: [Str], down_for: Duration = 0s) {
  match stop {
    :shutdown => send_sigterm()
    :crash => kill()
    :power_failure => power_loss()
  }

  wait(down_for)
  start([])
  reconnect(names)
}

pub fn restart_with(new_roll: Str) {
  write_file("roll.txt", new_roll)
  start([])
}

// Stops the server, and runs it with this roll. Returns its standard error, if it exits with 2
// without having listened.
pub fn complaint_about(new_roll: Str) -> Text? {
  if program_is_running() { send_sigterm() }
  write_file("roll.txt", new_roll)
  server = start_command(flags.join(" "))
  exit_code = server.wait_for_exit(5s)
  if exit_code is none {
    server.signal(:term)
    expect server.wait_for_exit(10s) == 0
    return none
  }

  expect exit_code == 2 and server.stdout() == ""
  server.stderr()
}
