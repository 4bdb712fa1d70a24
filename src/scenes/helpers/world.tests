// Runs the real main on a simulated network and clock, and plays the operator, the charge
// controller and the relay.
import time
import server/scenarios {
  Checkpoint, kill, move_clock, read_file, remove_file, start, udp_connect_to, wait, write_file,
}
import /src/main
import ./phone { windows_for }
import ./villages { two_needs, weekly_clinic }

// ## The server

pub const arguments = "--listen 127.0.0.1:8090 --config village.json --readings readings.log"

// The server has no dates file. The scenario begins on Thursday, by default just after 09:00 in
// Nepal.
pub fn with_server(config: Str = two_needs, start: Str = "09:00:00.001+05:45", scenario: fn()) {
  scenarios.run(
    main.main,
    settings: arguments.words().list(),
    files: [("village.json", config)],
    () => {
      move_clock(moment("2027-01-07T{start}") - Clock.now())
      udp_connect_to("phone", 8090)
      scenario()
    },
  )
}

// The server starts at `when`, with a fresh reading. The dates file is missing if `dates` is none.
pub fn with_dates(
  dates: Str?,
  level: Int = 10_000,
  config: Str = weekly_clinic,
  when: Str = "2027-01-07T00:00:00Z",
  scenario: fn(),
) {
  options = "{arguments} --dates dates.json"
  scenarios.run(
    main.main,
    autostart: false,
    settings: options.words().list(),
    files: [("village.json", config)],
    () => {
      move_clock(moment(when) + 1ms - Clock.now())
      if dates is some(text) { write_file("dates.json", text) }
      log_level(level)
      start([])
      udp_connect_to("phone", 8090)
      scenario()
    },
  )
}

// Starting takes a little time, which this gives back.
pub fn restart() {
  now = Clock.now()
  kill()
  start([])
  move_clock(now - Clock.now())
}

// What the operator has been told about the "dates" or the "readings".
pub fn reports_on(subject: Str, since: Checkpoint = Checkpoint {}) -> List<Text> {
  since.log_lines().filter(line => line.contains("{subject}:"))
}

pub fn times_logged(words: Str) -> Int {
  Checkpoint {}.log_lines().count(line => line.contains(words))
}

// ## The clock

pub fn moment(text: Str) -> Moment { time.parse(text) else panic("it's a time") }

// Only `move_clock` turns the clock back, so that no scene does so by accident.
pub fn go_to(when: Str) {
  step = moment(when) + 1ms - Clock.now()
  expect step >= 0s
  move_clock(step)
}

// Gives the server its five seconds, and goes on to this time.
pub fn on_thursday(clock: Str) {
  wait(5s)
  go_to("2027-01-07T{clock}Z")
}

// ## The files

// Replaces the log with one line.
pub fn log_level(level: Int) {
  write_file("readings.log", "{time.format(Clock.now())} {level} 0\n")
}

// Replaces the log with a line for each hour of the last three days, ending now.
pub fn log_three_days(level: Int, rate: Int) {
  var log = ""
  for hours in reverse 0..72 {
    log.add("{time.format(Clock.now() - 1h * hours)} {level} {rate}\n")
  }

  write_file("readings.log", log)
}

pub fn append_to_log(text: Str) {
  write_file("readings.log", "{read_file("readings.log") else ""}{text}")
}

// `skew` is how fast the controller's clock is.
pub fn append_level(level: Int, skew: Duration = 0s) {
  append_to_log("{time.format(Clock.now() + skew)} {level} 0\n")
}

// Saves the dates file, or removes it, and gives the server its five seconds.
pub fn save_dates(dates: Str?) {
  if dates is some(text) { write_file("dates.json", text) } else { remove_file("dates.json") }
  wait(5s)
}

// ## The relay

// A slot that the relay was on for, counted from Thursday's start, and its window's mark.
pub data Waking { slot: Int, mark: Char }

// Runs a relay that obeys the server in the dark, from Thursday's slot `from` until `to`. It's read
// as each slot begins, and then asks for `minutes`. `costs` are those of being awake and asleep.
pub fn obey(
  start: Int,
  from: Int,
  to: Int,
  costs: (Int, Int) = (100, 1),
  minutes: u16 = 0,
) -> List<Waking> {
  // The clock moves by whole milliseconds, so aiming at a slot's very start would fall short.
  midnight = Clock.now().round_down(24h) + 10ms
  var level = start, wakings = List<Waking>()
  for slot in from..to {
    move_clock(midnight + 15m * slot - Clock.now())
    log_level(level)
    if windows_for(minutes).first() is some((0, _, mark)) {
      wakings.push(Waking { slot, mark })
      level -= costs.0
    } else {
      level = max(level - costs.1, 0)
    }
  }

  wakings
}

// When each stretch of these slots began, and its minutes.
pub fn stretches_of(wakings: [Waking]) -> List<Text> {
  var runs = List<(Int, Int)>()
  for waking in wakings {
    if edit runs.last() is some(run) and run.1 == waking.slot {
      run.1 += 1
    } else {
      runs.push((waking.slot, waking.slot + 1))
    }
  }

  thursday = moment("2027-01-07T00:00:00Z")
  runs.map(((from, to)) => "{time.format(thursday + 15m * from)[8..16]} {15 * (to - from)}")
}
