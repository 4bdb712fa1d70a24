import system { FakeDisk }

fn at(text: Str) -> Moment { time.parse(text) else panic("not a time") }

fn outlook_at_noon(lines: [Str]) -> Outlook? {
  parse("{lines.join("\n")}\n", 1000).outlook(at("2027-01-07T12:00:00+05:45"), 345)
}

test "a line has a time, a level and a rate of charging" {
  log = each("2027-01-07T06:15:00Z 1000 7\n", "\n2027-01-07T12:00:00+05:45\t1000  7\r\n")
  expect parse(log, 1000) == History {
    readings: [Reading { at: at("2027-01-07T06:15:00Z"), level: 1000, charging: 7 }],
    bad_lines: 0,
    end: log.size,
  }
}

test "a damaged line is counted and skipped" {
  damaged = each(
    "2027-01-07T06:00:00Z 1001 0",
    "2027-01-07T06:00:00Z -1 0",
    "2027-01-07T06:00:00Z 1.5 0",
    "2027-01-07T06:00:00Z 5 1000000000001",
    "2027-01-07T06:00:00Z 5 99999999999999999999",
    "2027-01-07T06:00:00Z 5",
    "2027-01-07T06:00:00Z 52027-01-07T06:01:00Z 500 0",
    "2027-01-07T06:00:00 5 0",
    "\0\0\0",
  )
  history = parse("2027-01-07T05:00:00Z 300 0\n{damaged}\n", 1000)
  expect history.readings.map(reading => reading.level) == [300] and history.bad_lines == 1
  expect history.end == "2027-01-07T05:00:00Z 300 0\n".size
}

test "a line that's still being written is ignored" {
  expect parse("2027-01-07T06:00:00Z 500 1", 1000) == History { readings: [], bad_lines: 0 }
}

test "any bytes can be parsed" (log: List<u8>) {
  history = parse(log, 1000)
  (lines, with_nuls) =
    (log.count(byte => byte == '\n'), log.split('\n').filter(line => line.has(0)))
  expect history.readings.size <= lines and history.bad_lines <= lines
  expect history.readings.size + history.bad_lines <= lines + with_nuls.size
}

test "the latest reading is the last in the log that isn't from the future" {
  expect outlook_at_noon([]) is none
  expect outlook_at_noon(["2027-01-07T12:00:01+05:45 900 0"]) is none
  outlook = outlook_at_noon([
    "2027-01-07T11:59:00+05:45 700 0",
    "2027-01-07T11:50:00+05:45 600 0",
    "9999-01-01T00:00:00Z 900 0",
  ])
  expect outlook?.latest.level == 600
}

test "a controller whose clock is fast can't hide a falling level" {
  outlook = outlook_at_noon(["2027-01-07T12:00:00+05:45 700 0", "2027-01-07T13:00:00+05:45 660 0"])
  expect outlook?.latest.level == 660
}

test "the forecast is each hour's average over the last three days, rounded down" {
  outlook = outlook_at_noon([
    "2027-01-04T10:00:00+05:45 500 900",
    "2027-01-04T13:00:00+05:45 500 8",
    "2027-01-05T10:00:00+05:45 500 10",
    "2027-01-07T10:59:00+05:45 500 21",
    "2027-01-08T10:00:00+05:45 500 900",
  ]) else panic("there are readings")
  expect [39, 40, 43, 44, 52, 96 + 40].map(slot => outlook.sun_in(slot)) == [0, 15, 15, 0, 8, 15]
}

type HoursAgo = Int where -2 <= it <= 75
type Zone = Int where -48 <= it <= 56

test "the forecast goes by the village's own clock" (zone: Zone, rates: List<(HoursAgo, Energy)>) {
  now = at("2027-01-07T00:10:00Z")
  readings = rates.map(((hours, charging)) => Reading { at: now - 1h * hours, level: 0, charging })
  outlook = History { readings, bad_lines: 0 }.outlook(now, zone * 15) else return
  for hours in 0..24 {
    same_hour = rates.filter(rate => 0 <= rate.0 < 72 and rate.0 % 24 == hours)
    expected = if same_hour.is_empty() { 0 } else { same_hour.sum(rate => rate.1) / same_hour.size }
    expect outlook.sun_in(zone - 4 * hours) == expected
  }
}

test "only the end of a long log is read" with Fs, Disk, FileInfo, FileControl = FakeDisk.new() {
  line = "2027-01-07T05:00:00Z 300 0\n"
  io.save("log", "{line.repeat(40_000)}2027-01-07T06:00:00Z 400 0\n")
  history = load("log", 1000).history
  expect history.bad_lines == 0 and history.readings.size == tail_size / line.size
  expect history.readings.last()?.level == 400 and history.end == 40_001 * line.size
}

test "whatever a power cut leaves before its NULs, the next line is read" (
  before: List<u8>,
  nuls: u8,
) {
  log = concat([before, List.filled(Int(nuls) + 1, u8(0)), "2027-01-07T06:00:00Z 400 0\n"])
  history = parse(log, 1000)
  expect history.readings.last()?.level == 400 and history.end == log.size
  expect history.bad_lines > 0
}

test "a line after NULs is read even if the log's last MiB begins among them, or just before"
    with Fs, Disk, FileInfo, FileControl = FakeDisk.new() {
  line = "2027-01-07T06:00:00Z 400 0\n"
  nuls = tail_size - line.size + each(-5, 0, 5)
  io.save("log", "{line}2027-01-07T06:1{"\0".repeat(nuls)}{line}")
  history = load("log", 1000).history
  expect history.readings.size == 1 and history.bad_lines == 1
  expect history.end == 2 * line.size + 15 + nuls
}
