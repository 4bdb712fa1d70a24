// Follows the log from one look to the next, and decides which reading to plan from. The
// controller's clock may be wrong, but the file's own time comes from the server's.
import ./calendar
import ./readings { History, Outlook, Reading, Tail }
import ./village { Village }

// A file's time can be this much earlier than its last write, as on a FAT disk.
const disk_tick = 2s

// A clock that's further behind than this is taken to have been reset.
const most_behind = 24h * 365

// The log's last reading, as the controller dated it, and a time by which it had been written.
data Sighting { line: Reading, written: Moment, is_reset: Bool }

pub type Tracker {
  last: Sighting? = none,
  end: Int = 0,   // where that line ended in the file at the previous look, or 0 if it had gone
  size: Int = 0,  // how long the file was then
  pub readonly outlook: Outlook? = none,
}

pub fn Tracker.new() -> Tracker { Tracker {} }

// If the log has nothing to offer, as when it's just been rotated, the outlook stays as it was.
pub fn Tracker.after(self, village: Village, tail: Tail, now: Moment) -> Tracker {
  proved require @fits(village)
  proved require every reading in tail.history.readings {
    reading.level <= village.battery.capacity
  }

  claim result.fits(village)
  claim if tail.history.readings.is_empty() { result.outlook == @outlook }
  claim result.end == tail.history.end and result.size == tail.size

  // A reset clock's new line counts at once, as taken when the file was written.
  claim if @new_line(tail) is some(line)
      and tail.modified <= now
      and is_from_reset_clock(line, tail) {
    result.outlook is some(seen)
      and seen.latest.level == line.level
      and tail.modified <= seen.latest.at <= min(tail.modified + 2s, now)
  }

  // Any other new line never counts as newer than it is, however fast the clock that dated it. It
  // counts at once, unless it's dated before the slot in which it was written.
  claim if @new_line(tail) is some(line)
      and tail.modified <= now
      and not is_from_reset_clock(line, tail) {
    result.outlook is some(seen)
      and (is_dated_fairly(seen.latest, line, tail.modified, now)
        or (seen.latest == @outlook?.latest
          and calendar.slot_at(line.at, village.offset)
            < calendar.slot_at(min(tail.modified + 2s, now), village.offset)))
  }

  // However slow that clock, a plausible line takes back nothing that was promised.
  claim if @new_line(tail) is some(line) and tail.modified <= now and @outlook is some(held) {
    slot = calendar.slot_at(min(tail.modified + 2s, now), village.offset)
    if calendar.slot_at(line.at, village.offset) < slot
        and not is_from_reset_clock(line, tail)
        and is_consistent(village, held.latest, line, slot) {
      result.outlook is some(seen)
        and every later in calendar.slot_at(now, village.offset)..village.expiry(held.latest) {
          village.is_good_for(seen.latest, later)
            and village.least_level(seen.latest, later) >= village.least_level(held.latest, later)
        }
    }
  }

  // A line doesn't grow newer, even if junk is added to the file.
  claim if @last is some(known)
      and not tail.history.readings.is_empty()
      and @new_line(tail) is none {
    result.last == known
      and if known.written <= now {
        result.outlook is some(seen)
          and (seen.latest.at <= known.written or seen.latest == @outlook?.latest)
      }
  }

  (end, size) = (tail.history.end, tail.size)
  line = tail.history.readings.last() else return Tracker { ..self, end, size }

  // A reset clock may have stopped, and then its new line is just like the one before. But it's in
  // another place, or the log has been rotated. Junk only makes a log longer.
  is_rewritten = end != @end or size < @size
  last = if @last is some(known) and known.line == line and not (known.is_reset and is_rewritten) {
    known
  } else {
    sight(line, tail, now)
  }

  var history: History = tail.history
  history.readings[history.readings.size - 1].at = last.taken()
  var outlook = history.outlook(now, village.offset)
    else return Tracker { last, end, size, outlook: @outlook }

  // Until a reset clock's last line counts, the latest would be an earlier one from that clock.
  arrived_in = calendar.slot_at(min(last.written, now), village.offset)
  is_late = if last.written <= now {
    calendar.slot_at(last.taken(), village.offset) < arrived_in
  } else {
    last.is_reset
  }

  if is_late
      and @outlook is some(held)
      and calendar.slot_at(now, village.offset) < village.expiry(held.latest) {
    outlook.latest = better_reading(village, held.latest, outlook.latest, arrived_in)
  }

  Tracker { last, end, size, outlook }
}

// Chooses between the reading that's in use and a newer one, which arrived in `slot` with an
// earlier date. If its clock is slow, it would be charged for slots that it has already paid for.
fn better_reading(village: Village, held: Reading, late: Reading, slot: Int) -> Reading {
  claim result == held or result == late

  // It takes back nothing that was promised, unless something else has drained the battery.
  claim if is_consistent(village, held, late, slot) {
    every later in slot..village.end_of_plan(calendar.slot_at(held.at, village.offset)) {
      village.is_good_for(result, later)
        and village.least_level(result, later) >= village.least_level(held, later)
    }
  } else {
    result == late
  }

  // Good news isn't ignored.
  claim if held.at <= late.at
      and village.is_good_for(late, slot)
      and village.least_level(late, slot) >= village.least_level(held, slot) {
    result == late
  }

  least = village.level_at(slot, held) else return late
  if late.level < least - village.battery.awake_cost { return late }
  level = village.level_at(slot, late) else return held
  if level < least or village.expiry(late) < village.expiry(held) { return held }

  late
}

// A file that's dated in the future tells us nothing of how old its last line is.
fn sight(line: Reading, tail: Tail, now: Moment) -> Sighting {
  written = tail.modified + disk_tick
  Sighting {
    line,
    written: if tail.modified <= now + disk_tick { min(written, now) } else { written },
    is_reset: min(tail.modified, now) - line.at > most_behind,
  }
}

// When the line counts as taken.
fn Sighting.taken(self) -> Moment {
  if @is_reset { @written } else { min(@line.at, @written) }
}

// The last line's date is more than a quarter hour from when it was written.
pub fn Tracker.clocks_disagree(self) -> Bool {
  @last is some(known) and not known.written - 15m <= known.line.at <= known.written + 15m
}

// ## The terms that the claims use

pub spec fn Tracker.fits(self, village: Village) -> Bool {
  if @outlook is some(seen) { seen.latest.level <= village.battery.capacity } else { true }
}

// The earlier reading is still good, and the other's level could have followed from it by the end
// of the slot.
spec fn is_consistent(village: Village, earlier: Reading, other: Reading, slot: Int) -> Bool {
  village.is_good_for(earlier, slot)
    and other.level >= village.least_level(earlier, slot) - village.battery.awake_cost
}

spec fn is_from_reset_clock(line: Reading, tail: Tail) -> Bool {
  tail.modified.micros() - line.at.micros() > 365 * 86_400 * 1_000_000
}

// It has the line's level. It has its date too, unless the line had been written before then.
spec fn is_dated_fairly(reading: Reading, line: Reading, modified: Moment, now: Moment) -> Bool {
  reading.level == line.level
    and min(line.at, modified) <= reading.at <= min(line.at, min(modified + 2s, now))
}

// The log's last reading, unless it was also the last at the previous look. A reset clock's is new
// if it has been added again, or the log has become shorter.
spec fn Tracker.new_line(self, tail: Tail) -> Reading? {
  line = tail.history.readings.last()
  is_added_again = @last?.is_reset == true and (tail.history.end != @end or tail.size < @size)
  if line == @last?.line and not is_added_again { none } else { line }
}
