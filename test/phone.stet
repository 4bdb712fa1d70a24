// Checks what the example phone shows, against the built server.
import exec
import io
import time
import ./helpers/harness {
  clock, full, largest_config, let_the_server_notice, log_level, noon_offset, save_config,
  server_port, with_server,
}

const phone: Str = embed "../example/ask.py"

fn main() {
  io.save("ask.py", phone)
  offset = noon_offset()
  try_names_of_needs(offset)
  try_a_week_away(offset)
  try_no_windows(offset)
}

// The phone is in the village's time zone, which is `offset` minutes ahead of UTC.
fn run_phone(offset: Int, arguments: [Text]) -> exec.RunResult {
  // TZ counts west from Greenwich.
  zone = "TZ=VIL{if offset > 0 { "-" } else { "+" }}{clock(offset.abs() / 15)}"
  command: List<Text> = [zone, "python3", "-X", "utf8", "ask.py", "127.0.0.1", "{server_port()}"]
  exec.run(exec.any_program("env", command + arguments), timeout: 20s)
}

fn lines_shown(offset: Int, arguments: [Text]) -> List<Text> {
  run = run_phone(offset, arguments)
  shown = run.output_if_ok()?.utf8() else panic("the phone failed: {run.error.utf8_lossy()}")
  shown.lines().map(line => copy line)
}

fn village_with(needs: [Text]) -> Text {
  "{largest_config.cut_text(`"needs"`).0}" + `"needs": [` + needs.join(", ") + `]}`
}

// Nine needs, which give two windows each afternoon. The third to the seventh have no hours.
fn nine_needs() -> Text {
  names: List<Text> = ["clinic", "पाठ", "c", "d", "e", "f", "g", "radio", "games"]
  hours: List<Int?> = [14, 15, none, none, none, none, none, 18, 19]
  needs = List.filled_by(names.size, rank => {
    times = if hours[rank] is some(hour) {
      `{"from": "` + clock(4 * hour) + `", "to": "` + clock(4 * hour + 4) + `"}`
    } else {
      ""
    }

    `{"name": "` + names[rank] + `", "times": [` + times + `]}`
  })

  village_with(needs)
}

// Checks what the phone shows of today's two windows and tomorrow's, apart from when they start.
fn expect_purposes(offset: Int, arguments: [Text], first: Str, second: Str) {
  shown = lines_shown(offset, arguments)
  purposes = shown.map(line => copy (line.cut_text(" for 120 minutes, firm: ").1 else line))
  if purposes != [first, second, first, second] { panic("the phone showed: {shown}") }
}

fn try_names_of_needs(offset: Int) {
  save_config(nine_needs(), offset)
  log_level(full)
  io.save("dates.json", "[]")
  with_server(dates: "dates.json", _ => {
    expect_purposes(offset, ["30"], "need 1, need 2", "need 8 or later")
    expect_purposes(offset, ["30", "village.json"], "clinic, पाठ", "radio or games")

    // The first window is kept, though nobody wants it now.
    off = `", "date": "0001-01-01", "until": "9999-12-31", "off": true}`
    io.save("dates.json", `[{"need": "clinic` + off + `, {"need": "पाठ` + off + `]`)
    let_the_server_notice()
    expect_purposes(offset, ["30", "village.json"], "no particular need", "radio or games")
  })
}

// The clinic is at 18:00 on today's day of the week.
fn try_a_week_away(offset: Int) {
  noon = Clock.now() + 1m * offset
  day = ["Thu", "Fri", "Sat", "Sun", "Mon", "Tue", "Wed"][noon.seconds() / 86_400 % 7]
  dates = [noon, noon + 24h * 7].map(moment => copy time.format(moment)[..10])
  lines = dates.map(date => "{day} {date} 18:00 for 120 minutes, firm: clinic")
  times = `{"days": ["` + day.lower_ascii() + `"], "from": "18:00", "to": "20:00"}`
  save_config(village_with([`{"name": "clinic", "times": [` + times + `]}`]), offset)
  log_level(full)
  for is_off in [false, true] {
    off = `[{"need": "clinic", "off": true, "date": "` + dates[0] + `"}]`
    io.save("dates.json", if is_off { off } else { "[]" })
    with_server(dates: "dates.json", _ => {
      shown = lines_shown(offset, ["15", "village.json"])
      if shown != lines[if is_off { 1 } else { 0 }..] { panic("the phone showed: {shown}") }
    })
  }
}

const weekly_clinic = `
  {
    "utc_offset_minutes": 0,
    "battery": {"capacity": 10000, "reserve": 1000, "awake_cost": 100, "asleep_cost": 1},
    "needs": [
      {"name": "clinic", "times": [{"from": "09:00", "to": "11:00", "days": ["mon"]}]},
      {"name": "anything", "times": [{"from": "00:00", "to": "24:00"}]}
    ]
  }
  `

// The log is empty at first, and then has the battery at its reserve.
fn try_no_windows(offset: Int) {
  io.save("village.json", weekly_clinic)
  io.save("readings.log", "")
  with_server(_ => {
    run = run_phone(offset, ["15"])
    said = run.error.utf8_lossy()
    is_silent = run.code() == 1 and run.unchecked_output.is_empty()
    if not is_silent or said != "The relay doesn't know its battery level.\n" {
      panic("the phone exited with {run.code()}, and said: {said}")
    }

    log_level(1000)
    let_the_server_notice()
    shown = lines_shown(offset, ["15"])
    if shown != ["No window is that long."] { panic("the phone showed: {shown}") }
  })
}
