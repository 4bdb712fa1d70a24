// The server says why it can't start, and its exit code tells a bad setting from another failure.
import exec
import ./helpers/harness {
  ask_for_a_week, full, largest_config, log_level, noon_offset, save_config, server_command,
  with_server,
}

fn main() {
  save_config(largest_config, noon_offset())
  log_level(full)
  expect_exit(["--config", "village.json"], 2, "--readings is needed")
  expect_exit(["--config", "missing.json", "--readings", "readings.log"], 2, "missing.json")
  with_server(socket => {
    expect_exit(["--config", "village.json", "--readings", "readings.log"], 1, "already in use")
    ask_for_a_week(socket, 1, 'F')
  })
}

fn expect_exit(options: [Text], code: Int, reason: Str) {
  run = exec.run(server_command(options), timeout: 20s)
  said = run.error.utf8_lossy()
  if run.code() != code or not said.contains(reason) {
    panic("the server exited with {run.code()}, and said: {said}")
  }
}
