// What the scripts share: villages at the limits, and the built server on a real socket.
import exec
import io
import net
import settings
import tasks
import time

// ## The files

// The longest plan and protection, and the largest energies.
pub const largest_config = `
  {
    "days_ahead": 7,
    "protect_days": 14,
    "battery": {"capacity": 1000000000000, "reserve": 1, "awake_cost": 1000000, "asleep_cost": 1},
    "needs": [
      {"name": "clinic calls", "times": [{"from": "09:00", "to": "11:00"}]},
      {"name": "anything else", "times": [{"from": "00:00", "to": "24:00"}]}
    ]
  }
  `

// Each quarter hour of the week is a need of its own, whose wake level is built on all those above.
pub fn config_with_most_ranks() -> Text {
  var needs = ""
  for day in ["sun", "mon", "tue", "wed", "thu", "fri", "sat"] {
    for slot in 0..96 {
      period = `"days": ["` + day + `"], "from": "` + clock(slot) + `", "to": "` + clock(slot + 1)
      needs.add(`{"name": "` + "{day} {slot}" + `", "times": [{` + period + `"}]},`)
    }
  }

  largest_config.replace(`"needs": [`, `"needs": [` + needs)
}

pub fn clock(slot: Int) -> Text { "{(slot / 4).zero_pad(2)}:{(slot % 4 * 15).zero_pad(2)}" }

// Picks a time zone in which it's about noon, so that midnight can't pass during the test.
pub fn noon_offset() -> Int { 720 - Clock.now().seconds() % 86_400 / 900 * 15 }

pub fn save_config(village: Str, offset: Int) {
  zone = `"utc_offset_minutes": ` + "{offset}"
  io.save("village.json", village.replace(`"days_ahead"`, zone + `, "days_ahead"`))
}

pub const full = 1_000_000_000_000

// Replaces the log with one line.
pub fn log_level(level: Int) {
  io.save("readings.log", "{time.format(Clock.now())} {level} 0\n")
}

// A new reading or a change of the dates counts within five seconds.
pub fn let_the_server_notice() { _ = tasks.sleep(5100ms) }

// ## The server

pub fn server_port() -> net.Port { settings.port("PORT") else panic("PORT isn't set") }

pub fn server_command(options: [Text]) -> exec.Command {
  program = Env.get("PROGRAM") else panic("PROGRAM isn't set")
  listen: List<Text> = ["--listen", "127.0.0.1:{server_port()}"]
  exec.any_program(program, listen + options)
}

// Starts the server on village.json, runs the trial with a socket that's connected to it, and
// checks that it then stops cleanly.
pub fn with_server<E>(
  log: Str = "readings.log",
  dates: Str? = none,
  trial: fn(net.Socket) fails E,
) {
  var options: List<Text> = ["--config", "village.json", "--readings", log]
  if dates is some(path) { options.extend(["--dates", path]) }
  streams = exec.Start { output: :pipe, error: :file("errors.txt", :truncate) }
  :started(server) = exec.start(server_command(options), streams) else panic("it didn't start")
  if Exec.stream(server, :output)?.next() is none { panic("it didn't start: {reports()}") }
  :ok(socket) = Udp.connect("127.0.0.1", server_port()) else panic("no socket")
  trial(socket)
  if exec.stop(server, :term, 10s) is not :exited(0) {
    panic("it didn't stop cleanly: {reports()}")
  }
}

fn reports() -> Text { io.read("errors.txt").utf8_lossy() }

pub fn expect_report(words: Str) {
  if not reports().contains(words) { panic("the operator wasn't told: {words}") }
}

// This has to be a real one, since the scenes' disk gives a pipe a size.
pub fn make_pipe(path: Str) {
  if exec.run(exec.any_program("mkfifo", [path])).code() != 0 { panic("no pipe") }
}

// ## Asking it

fn request(letter: u8, id: u16, minutes: u16) -> List<u8> {
  var bytes: List<u8> = [letter, '?']
  bytes.put_be16(id)
  bytes.put_be16(minutes)
  bytes.grow_to(if letter == 'N' { 36 } else { 32 }, 0)
  bytes
}

// Asks again if there's no reply, as a phone does, and skips late replies to earlier requests.
pub fn ask(socket: net.Socket, id: u16, minutes: u16, letter: u8 = 'W') -> List<u8> {
  for _ in 0..20 {
    _ = Udp.write(socket, request(letter, id, minutes))
    loop {
      var reply = List<u8>()
      if tasks.limit_waits(500ms, () => Udp.receive(socket, edit reply, 1500)) is not :ok(_, _) {
        break
      }

      if reply.be16(2) == id { return reply }
    }
  }

  panic("the server didn't reply")
}

// The battery is huge, so a week's connection gets one window, from now to the end of the plan.
pub fn ask_for_a_week(socket: net.Socket, id: u16, mark: u8) {
  week: u16 = 7 * 24 * 60
  reply = ask(socket, id, week)
  is_long = reply.be16(8) is some(minutes) and week <= minutes <= week + 24 * 60
  if not (reply.size == 11 and reply.be32(4) == 0 and is_long and reply[10] == mark) {
    panic("wrong reply: {reply}")
  }
}

// The same window has every slot of the plan, so it's the most that N? can look through.
pub fn expect_needs(socket: net.Socket, id: u16, needs: u8) {
  reply = ask(socket, id, 7 * 24 * 60, letter: 'N')
  if not (reply.size == 12 and reply.starts_with("N+") and reply[11] == needs) {
    panic("wrong reply: {reply}")
  }
}
