// Tries the built server on real sockets, with the longest plan and protection, the largest
// energies, the most ranks, a long log, a flood of junk, a fast clock, a reset one, a log that's a
// pipe, and the most dates. It tries the example phone too.
import exec
import io
import net
import settings
import tasks
import time

const config = `
  {
    "days_ahead": 7,
    "protect_days": 14,
    "battery": {"capacity": 1000000000000, "reserve": 1, "awake_cost": 1000000, "asleep_cost": 1},
    "needs": [
      {"name": "clinic calls", "times": [{"from": "09:00", "to": "11:00"}]},
      {"name": "anything else", "times": [{"from": "00:00", "to": "24:00"}]}
    ]
  }
  `

// Each quarter hour of the week is a need of its own, whose wake level is built on all those above.
fn config_with_most_ranks() -> Text {
  var needs = ""
  for day in ["sun", "mon", "tue", "wed", "thu", "fri", "sat"] {
    for slot in 0..96 {
      period = `"days": ["` + day + `"], "from": "` + clock(slot) + `", "to": "` + clock(slot + 1)
      needs.add(`{"name": "` + "{day} {slot}" + `", "times": [{` + period + `"}]},`)
    }
  }

  config.replace(`"needs": [`, `"needs": [` + needs)
}

fn clock(slot: Int) -> Text { "{(slot / 4).zero_pad(2)}:{(slot % 4 * 15).zero_pad(2)}" }

fn request(letter: u8, id: u16, minutes: u16) -> List<u8> {
  var bytes: List<u8> = [letter, '?']
  bytes.put_be16(id)
  bytes.put_be16(minutes)
  bytes.grow_to(if letter == 'N' { 36 } else { 32 }, 0)
  bytes
}

// Asks again if there's no reply, as a phone does, and skips late replies to earlier requests.
fn ask(socket: net.Socket, id: u16, minutes: u16, letter: u8 = 'W') -> List<u8> {
  for _ in 0..20 {
    _ = Udp.write(socket, request(letter, id, minutes))
    loop {
      var reply = List<u8>()
      if tasks.limit_waits(500ms, () => Udp.receive(socket, edit reply, 1500)) is not :ok(_, _) {
        break
      }

      if reply.be16(2) == id { return reply }
    }
  }

  panic("the server didn't reply")
}

// A year of readings, one a minute. They stopped six days ago, which leaves the most to work out.
fn old_log() -> Text {
  var log = ""
  end = Clock.now() - 24h * 6
  for minutes in reverse 0..365 * 24 * 60 {
    log.add("{time.format(end - 1m * minutes)} 1000000000000 1000000000000\n")
  }

  log
}

// Picks a time zone in which it's about noon, so that midnight can't pass during the test.
fn noon_offset() -> Int { 720 - Clock.now().seconds() % 86_400 / 900 * 15 }

fn at_noon(village: Str) -> Text { in_zone(village, noon_offset()) }

fn in_zone(village: Str, offset: Int) -> Text {
  village.replace(`"days_ahead"`, `"utc_offset_minutes": ` + "{offset}" + `, "days_ahead"`)
}

// The battery is huge, so a week's connection gets one window, from now to the end of the plan.
fn ask_for_a_week(socket: net.Socket, id: u16, mark: u8) {
  week: u16 = 7 * 24 * 60
  reply = ask(socket, id, week)
  is_long = reply.be16(8) is some(minutes) and week <= minutes <= week + 24 * 60
  if not (reply.size == 11 and reply.be32(4) == 0 and is_long and reply[10] == mark) {
    panic("wrong reply: {reply}")
  }
}

// The same window has every slot of the plan, so it's the most that N? can look through.
fn expect_needs(socket: net.Socket, id: u16, needs: u8) {
  reply = ask(socket, id, 7 * 24 * 60, letter: 'N')
  if not (reply.size == 12 and reply.starts_with("N+") and reply[11] == needs) {
    panic("wrong reply: {reply}")
  }
}

fn main() {
  try_a_pipe()
  log = old_log()
  try_server(config, log, needs: 3)
  try_server(config_with_most_ranks(), log, needs: 255)
  try_dates()
  try_the_phone()
  try_a_week_away()
}

// Starts the server on village.json and this log, and connects to it.
fn start_server(log: Str, error: exec.Stdio, options: [Text] = []) -> (exec.Child, net.Socket) {
  program = Env.get("PROGRAM") else panic("PROGRAM isn't set")
  port = settings.port("PORT") else panic("PORT isn't set")
  address = "127.0.0.1:{port}"
  usual: List<Text> = ["--listen", address, "--config", "village.json", "--readings", log]
  command = exec.any_program(program, usual + options)
  :started(server) =
    exec.start(command, exec.Start { output: :pipe, error }) else panic("the server didn't start")
  if Exec.stream(server, :output)?.next() is none { panic("the server didn't start") }
  :ok(socket) = Udp.connect("127.0.0.1", port) else panic("no socket")
  (server, socket)
}

// This needs a real pipe, since the fake disk gives one a size.
fn try_a_pipe() {
  io.save("village.json", config)
  if exec.run(exec.any_program("mkfifo", ["readings.fifo"])).code() != 0 { panic("no pipe") }
  (server, socket) = start_server("readings.fifo", :file("errors.txt", :truncate))
  if ask(socket, 1, 15) != ['W', '-', 0, 1] { panic("there was a plan from a pipe") }
  if exec.stop(server, :term, 10s) is not :exited(0) { panic("the server didn't stop cleanly") }

  report = io.read("errors.txt")
  if not report.contains("readings.fifo (a pipe") { panic("the pipe wasn't reported") }
  if not report.contains("there's no recent one") { panic("the lack of a reading wasn't reported") }
}

fn try_server(village: Str, log: Str, needs: u8) {
  io.save("village.json", at_noon(village))
  io.save("readings.log", log)
  (server, socket) = start_server("readings.log", :inherit)

  // The last reading will have expired for the plan's last six days, so those aren't firm.
  for id in 0..5000 { ask_for_a_week(socket, u16(id), 'S') }
  for id in 10_000..15_000 { expect_needs(socket, u16(id), needs) }
  split = ask(socket, 5000, 60)
  is_firm_now = split.size == 18 and split.be32(4) == 0 and split[10] == 'F'
  if not (is_firm_now and split.be16(15) == 6 * 24 * 60 and split[17] == 'S') {
    panic("wrong reply: {split}")
  }

  io.save("readings.log", "{log}{time.format(Clock.now())} 1000000000000 0\n")
  _ = tasks.sleep(5100ms)
  ask_for_a_week(socket, 5001, 'F')

  junk = List.filled(65_000, u8('W'))
  for count in 0..10_000 {
    _ = Udp.write(socket, junk[..[1, 32, 33, 36, 37, 65_000][count % 6]])
  }

  if ask(socket, 0xffff, 0xffff) != ['W', '+', 0xff, 0xff] { panic("wrong reply after the flood") }

  // A real file's time dates this line, whose clock is fast.
  io.save("readings.log", "{time.format(Clock.now() + 345m)} 0 0\n")
  _ = tasks.sleep(5100ms)
  if ask(socket, 5002, 0).size != 4 { panic("an empty battery was offered") }

  // It dates this one too, whose clock was reset.
  io.save("readings.log", "{log}1970-01-01T00:05:00Z 1000000000000 0\n")
  _ = tasks.sleep(5100ms)
  ask_for_a_week(socket, 5003, 'F')

  if exec.stop(server, :term, 10s) is not :exited(0) { panic("the server didn't stop cleanly") }
}

// Every entry runs for as long as dates can, so the most days are laid out. They leave gaps
// in the week, unless it's kept.
fn most_dates() -> Text {
  always = `"date": "0001-01-01", "until": "9999-12-31"`
  var dates = "["
  for at in 0..199 {
    hours = if at % 2 == 0 { `"off": true` } else { `"from": "23:00", "to": "01:00"` }
    name = "{["mon", "wed", "fri"][at / 96]} {at % 96}"
    dates.add(`{"need": "` + name + `", ` + "{always}, {hours}" + `},`)
  }

  dates + `{"need": "anything else", "off": true, ` + always + `}]`
}

fn expect_report(words: Str) {
  if not io.read("errors.txt").contains(words) { panic("the operator wasn't told: {words}") }
}

// The dates file's folder is missing at first. The file is then a pipe, and is then saved by a
// rename, as an editor does.
fn try_dates() {
  io.save("village.json", at_noon(config_with_most_ranks()))
  io.save("readings.log", "{time.format(Clock.now())} 1000000000000 0\n")
  options: List<Text> = ["--dates", "operator/dates.json"]
  (server, socket) = start_server("readings.log", :file("errors.txt", :truncate), options)
  ask_for_a_week(socket, 1, 'F')
  expect_report("no such file")

  // Datagrams that are too long never reach the server's loop, but they mustn't hold it up.
  io.make_folders("operator")
  made = exec.run(exec.any_program("mkfifo", ["operator/dates.json"]))
  if made.code() != 0 { panic("no pipe") }
  for _ in 0..500 {
    _ = Udp.write(socket, List.filled(37, u8('W')))
    _ = tasks.sleep(10ms)
  }

  expect_report("a pipe")
  io.save("dates.new", most_dates())
  io.rename("dates.new", "operator/dates.json")
  _ = tasks.sleep(5100ms)
  ask_for_a_week(socket, 2, 'F')
  expect_needs(socket, 4, 255)
  expect_report("200 entries taken")

  // The battery drops while the whole plan is kept, so the dates are all laid out again.
  io.save("readings.log", "{time.format(Clock.now())} 0 0\n")
  _ = tasks.sleep(5100ms)
  if ask(socket, 5, 7 * 24 * 60).size != 4 { panic("an empty battery was offered") }
  expect_report("promises are off")
  if exec.stop(server, :term, 10s) is not :exited(0) { panic("the server didn't stop cleanly") }

  // A restart forgets what was kept.
  io.save("readings.log", "{time.format(Clock.now())} 1000000000000 0\n")
  (restarted, new_socket) = start_server("readings.log", :inherit, options)
  if ask(new_socket, 3, 7 * 24 * 60).size != 4 { panic("the dates weren't applied") }
  if exec.stop(restarted, :term, 10s) is not :exited(0) { panic("the server didn't stop cleanly") }
}

const phone: Str = embed "../example/ask.py"

// Nine needs, which give two windows each afternoon. The third to the seventh have no hours.
fn config_for_the_phone() -> Text {
  names: List<Text> = ["clinic", "पाठ", "c", "d", "e", "f", "g", "radio", "games"]
  hours: List<Int?> = [14, 15, none, none, none, none, none, 18, 19]
  needs = List.filled_by(names.size, rank => {
    times = if hours[rank] is some(hour) {
      `{"from": "` + clock(4 * hour) + `", "to": "` + clock(4 * hour + 4) + `"}`
    } else {
      ""
    }

    `{"name": "` + names[rank] + `", "times": [` + times + `]}`
  })

  "{config.cut_text(`"needs"`).0}" + `"needs": [` + needs.join(", ") + `]}`
}

// Checks what the phone shows of today's two windows and tomorrow's, apart from when they start.
fn expect_phone(options: [Text], first: Str, second: Str) {
  port = Env.get("PORT") else panic("PORT isn't set")
  usual: List<Text> = ["-X", "utf8", "ask.py", "127.0.0.1", "{port}", "30"]
  shown = exec.output(exec.any_program("python3", usual + options), timeout: 20s)
  purposes = shown.lines().map(line => line.cut_text(" for 120 minutes, firm: ").1 else line)
  if purposes != [first, second, first, second] { panic("the phone showed: {shown}") }
}

fn try_the_phone() {
  io.save("ask.py", phone)
  io.save("village.json", at_noon(config_for_the_phone()))
  io.save("readings.log", "{time.format(Clock.now())} 1000000000000 0\n")
  io.save("dates.json", "[]")
  (server, _) = start_server("readings.log", :inherit, ["--dates", "dates.json"])
  expect_phone([], "need 1, need 2", "need 8 or later")
  expect_phone(["village.json"], "clinic, पाठ", "radio or games")

  // The first window is kept, though nobody wants it now.
  off = `", "date": "0001-01-01", "until": "9999-12-31", "off": true}`
  io.save("dates.json", `[{"need": "clinic` + off + `, {"need": "पाठ` + off + `]`)
  _ = tasks.sleep(5100ms)
  expect_phone(["village.json"], "no particular need", "radio or games")
  if exec.stop(server, :term, 10s) is not :exited(0) { panic("the server didn't stop cleanly") }
}

// The clinic is at 18:00 on today's day of the week, and the phone is in the village's time zone.
fn try_a_week_away() {
  offset = noon_offset()
  noon = Clock.now() + 1m * offset
  day = ["Thu", "Fri", "Sat", "Sun", "Mon", "Tue", "Wed"][noon.seconds() / 86_400 % 7]
  dates = [noon, noon + 24h * 7].map(moment => copy time.format(moment)[..10])
  lines = dates.map(date => "{day} {date} 18:00 for 120 minutes, firm: clinic")
  times = `{"days": ["` + day.lower_ascii() + `"], "from": "18:00", "to": "20:00"}`
  village =
    "{config.cut_text(`"needs"`).0}" + `"needs": [{"name": "clinic", "times": [` + times + `]}]}`
  io.save("village.json", in_zone(village, offset))
  io.save("readings.log", "{time.format(Clock.now())} 1000000000000 0\n")

  // TZ counts west from Greenwich.
  zone = "TZ=VIL{if offset > 0 { "-" } else { "+" }}{clock(offset.abs() / 15)}"
  port = Env.get("PORT") else panic("PORT isn't set")
  command: List<Text> = [zone, "python3", "ask.py", "127.0.0.1", "{port}", "15", "village.json"]
  for is_off in [false, true] {
    off = `[{"need": "clinic", "off": true, "date": "` + dates[0] + `"}]`
    io.save("dates.json", if is_off { off } else { "[]" })
    (server, _) = start_server("readings.log", :inherit, ["--dates", "dates.json"])
    shown = exec.output(exec.any_program("env", command), timeout: 20s)
    if shown.trim() != lines[if is_off { 1 } else { 0 }..].join("\n") {
      panic("the phone showed: {shown}")
    }

    if exec.stop(server, :term, 10s) is not :exited(0) { panic("the server didn't stop cleanly") }
  }
}
