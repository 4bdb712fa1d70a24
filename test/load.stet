// Tries the largest villages with a long log, thousands of requests and a flood of junk, and then
// with a fast clock and a reset one.
import io
import net
import time
import ./helpers/harness {
  ask, ask_for_a_week, config_with_most_ranks, expect_needs, full, largest_config,
  let_the_server_notice, noon_offset, save_config, with_server,
}

fn main() {
  log = old_log()
  for (village, needs) in [(copy largest_config, u8(3)), (config_with_most_ranks(), u8(255))] {
    save_config(village, noon_offset())
    io.save("readings.log", log)
    with_server(socket => {
      try_many_requests(socket, log, needs)
      try_a_flood(socket)
      try_wrong_clocks(socket, log)
    })
  }
}

// A year of readings, one a minute. They stopped six days ago, which leaves the most to work out.
fn old_log() -> Text {
  var log = ""
  end = Clock.now() - 24h * 6
  for minutes in reverse 0..365 * 24 * 60 {
    log.add("{time.format(end - 1m * minutes)} {full} {full}\n")
  }

  log
}

fn try_many_requests(socket: net.Socket, log: Str, needs: u8) {
  // The last reading will have expired for the plan's last six days, so those aren't firm.
  for id in 0..5000 { ask_for_a_week(socket, u16(id), 'S') }
  for id in 10_000..15_000 { expect_needs(socket, u16(id), needs) }
  split = ask(socket, 5000, 60)
  is_firm_now = split.size == 18 and split.be32(4) == 0 and split[10] == 'F'
  if not (is_firm_now and split.be16(15) == 6 * 24 * 60 and split[17] == 'S') {
    panic("wrong reply: {split}")
  }

  io.save("readings.log", "{log}{time.format(Clock.now())} {full} 0\n")
  let_the_server_notice()
  ask_for_a_week(socket, 5001, 'F')
}

fn try_a_flood(socket: net.Socket) {
  junk = List.filled(65_000, u8('W'))
  for count in 0..10_000 {
    _ = Udp.write(socket, junk[..[1, 32, 33, 36, 37, 65_000][count % 6]])
  }

  if ask(socket, 0xffff, 0xffff) != ['W', '+', 0xff, 0xff] { panic("wrong reply after the flood") }
}

fn try_wrong_clocks(socket: net.Socket, log: Str) {
  // A real file's time dates this line, whose clock is fast.
  io.save("readings.log", "{time.format(Clock.now() + 345m)} 0 0\n")
  let_the_server_notice()
  if ask(socket, 5002, 0).size != 4 { panic("an empty battery was offered") }

  // It dates this one too, whose clock was reset.
  io.save("readings.log", "{log}1970-01-01T00:05:00Z {full} 0\n")
  let_the_server_notice()
  ask_for_a_week(socket, 5003, 'F')
}
