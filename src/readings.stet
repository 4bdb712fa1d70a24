// The log that the charge controller appends to. Each line is `TIME LEVEL CHARGING`.
import io
import time
import ./battery { Energy }
import ./calendar { UtcOffset, slots_per_day, slots_per_hour }

// Only the end of the log is read, so it can grow for years.
const tail_size = 1 << 20

// The forecast is made from this much history.
const recent = 72h

pub data Reading {
  at: Moment,
  level: Energy,
  charging: Energy,  // what the panel would add in one slot, at its present rate
}

pub data History {
  readings: List<Reading>,
  bad_lines: Size,
  end: Int = 0,  // how many bytes into the log the last reading ends
}

// The end of the log, how long the file is, and when it was last written.
pub data Tail { history: History, size: Int, modified: Moment }

// What the plan needs from the log.
pub data Outlook { latest: Reading, sun_by_hour: [Energy; 24] }

pub fn load(path: Path, capacity: Energy) -> Tail {
  claim if succeeds {
    every reading in result.history.readings { reading.level <= capacity }
  }

  file = io.open(path)
  size = file.size()  // This refuses a pipe, which stat would take for an empty file.
  modified = file.stat().modified.moment()
  start = max(size - tail_size, 0)
  var tail = List.filled(size - start, u8(0))
  tail.truncate(file.read_at(start, edit tail))

  // The tail probably begins partway through a line. The next begins after a newline or a NUL.
  skipped = if start > 0 { tail.find_where(byte => byte is '\n' | 0) else tail.size } else { 0 }
  var history = parse(tail[skipped..], capacity)
  history.end += start + skipped
  Tail { history, size, modified }
}

// A power cut can leave a damaged line anywhere, so those are counted and skipped. It can also
// leave NULs with no newline, and the next line then follows the last of them. A last line with no
// newline is ignored, since the controller may still be writing it.
pub fn parse(log: [u8], capacity: Energy) -> History {
  claim every reading in result.readings { reading.level <= capacity }

  var history = History { readings: [], bad_lines: 0 }, offset = 0
  end = log.find_last('\n') else return history
  for line in log[..end].split('\n') {
    offset += line.size + 1
    after_nuls = line.cut_last(0).1
    if parse_line(after_nuls else line) is some(reading) and reading.level <= capacity {
      history.readings.push(reading)
      history.end = offset
      if after_nuls is not none { history.bad_lines += 1 }
    } else if not line.trim().is_empty() {
      history.bad_lines += 1
    }
  }

  history
}

fn parse_line(line: [u8]) -> Reading? {
  [at, level, charging] = line.words().list()[..] else return none
  Reading {
    at: try time.parse(at),
    level: try parse_energy(level),
    charging: try parse_energy(charging),
  }
}

fn parse_energy(digits: [u8]) -> Energy? { Energy.of(try digits.parse_digits(10)) }

// The latest reading is the last in the log that isn't dated in the future, since that order stays
// true when the controller's clock is corrected. Any lines after that one are really newer, so they
// can lower the level, though not raise it.
pub fn History.outlook(self, now: Moment, offset: UtcOffset) -> Outlook? {
  claim (result is none) == every reading in @readings { reading.at > now }
  claim if result is some(outlook) {
    any at in 0..@readings.size { is_latest(outlook.latest, @readings[at..], now) }
  }

  last = try @readings.find_last_where(reading => reading.at <= now)
  var latest = @readings[last]
  for newer in @readings[last + 1..] { latest.level = min(latest.level, newer.level) }

  var totals = [0; 24], counts = [0; 24]
  for reading in @readings {
    if now - recent < reading.at <= now {
      hour = hour_of(calendar.slot_at(reading.at, offset))
      totals[hour] += reading.charging
      counts[hour] += 1
    }
  }

  var sun_by_hour = [Energy(0); 24]
  for hour, count in counts {
    if count > 0 { sun_by_hour[hour] = totals[hour] / count }
  }

  Outlook { latest, sun_by_hour }
}

// The forecast for a slot is the recent average for its hour of the day.
pub fn Outlook.sun_in(self, slot: Int) -> Energy { @sun_by_hour[hour_of(slot)] }

fn hour_of(slot: Int) -> Size { slot.floor_mod(slots_per_day) / slots_per_hour }

// ## The terms that the claims use

// Only the first of these last lines isn't dated in the future. `latest` has that line's time, and
// the lowest level of them all.
spec fn is_latest(latest: Reading, lines: [Reading], now: Moment) -> Bool {
  lines.size > 0
    and latest.at == lines[0].at
    and latest.at <= now
    and (every line in lines[1..] { line.at > now })
    and (every line in lines { latest.level <= line.level })
    and any line in lines { latest.level == line.level }
}
