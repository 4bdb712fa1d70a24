// A log that's a pipe is refused, and doesn't keep the server waiting.
import ./helpers/harness {
  ask, expect_report, largest_config, make_pipe, noon_offset, save_config, with_server,
}

fn main() {
  save_config(largest_config, noon_offset())
  make_pipe("readings.fifo")
  with_server(log: "readings.fifo", socket => {
    if ask(socket, 1, 15) != ['W', '-', 0, 1] { panic("there was a plan from a pipe") }
  })

  expect_report("readings.fifo (a pipe")
  expect_report("there's no recent one")
}
