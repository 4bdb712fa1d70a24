// A controller whose clock has been reset, and may have stopped there.
import random
import server/scenarios { checkpoint, kill, move_clock, start, write_file }
import ./helpers/phone {
  firm_stretches, for_anything, has_plan, is_told_on, leaving_monday, local_windows, needs_for,
  windows_for,
}
import ./helpers/villages { always, weekly_clinic }
import ./helpers/world { append_level, append_to_log, go_to, with_server }

with scenarios

const reset_line = "1970-01-01T00:05:00Z 10000 0\n"

test "a reset clock's line counts as taken when it was written" {
  with_server(weekly_clinic, "00:00:00.001Z", () => {
    since = checkpoint()
    write_file("readings.log", "{each("", "2027-01-06T23:45:00Z 3000 0\n")}{reset_line}")
    expect windows_for(15) == leaving_monday and since.was_logged("controller's clock")

    // It lasts as long as any reading from Thursday.
    move_clock(72h - 1s)
    expect has_plan()
    move_clock(1s)
    expect not has_plan()
  })
}

test "a clock is taken for reset only if it's over 365 days behind" {
  (behind, is_reset) =
    each((24h * 364, false), (24h * 365, false), (24h * 365 + 1s, true), (24h * 366, true))
  with_server(weekly_clinic, "00:00:00.001Z", () => {
    append_level(10_000, skew: -behind)
    if is_reset { expect windows_for(15) == leaving_monday } else { expect not has_plan() }
  })
}

test "a log that stopped two years ago isn't taken for a reset clock's" {
  with_server(weekly_clinic, "00:00:00.001Z", () => {
    move_clock(-24h * 730)
    write_file("readings.log", "2025-01-07T00:00:00Z 10000 0\n")
    move_clock(24h * 730)
    expect not has_plan()
  })
}

test "a reset clock's earlier lines add nothing to the forecast" {
  (skew, expects_sun) = each((0s, true), (-24h * 366, false))
  with_server(always, () => {
    for hours in reverse 1..24 { append_to_log("{Clock.now() + skew - 1h * hours} 100 50\n") }
    append_level(100, skew)
    expect has_plan() and local_windows(15).is_empty() != expects_sun
  })
}

test "a reset clock's line doesn't grow newer when junk is added" {
  with_server(always, () => {
    append_to_log("1970-01-01T00:05:00+05:45 200 0\n")
    expect local_windows(15)[0] == "07T09:00 135 F"
    move_clock(2h)
    append_to_log("junk\n")
    expect local_windows(15) == ["07T11:00 15 F", "07T11:15 15 S"]
  })
}

test "a reset clock's firm window stands while the file is dated in the future" {
  with_server(always, () => {
    append_to_log("1970-01-01T00:05:00Z 200 0\n")
    expect local_windows(15)[0] == "07T09:00 135 F"
    move_clock(1h + 1m)
    append_to_log("1970-01-01T01:06:00Z 160 0\n")
    move_clock(-1m)
    expect local_windows(15)[0] == "07T10:00 75 F"
  })
}

test "a file that's dated years ahead doesn't make a right clock look reset" {
  with_server(always, () => {
    move_clock(24h * 730)
    append_level(200, skew: -24h * 730 - 1s)
    move_clock(-24h * 730 + 15m)
    expect is_told_on()
  })
}

// The controller logs in every slot, for longer than a reading lasts. Its clock is reset now and
// then, may stop there, and is sometimes put right. The server may restart at any time.
test "while a reset clock keeps logging, there's a plan, and its firm windows come" (seed: u16) {
  set_time_limit(120s)
  var rng = random.new(seed)
  with_server(always, () => {
    began = Clock.now()
    var level = 100 + rng.below(300), skew = 0s, promised = List<(Moment, Moment)>()
    var is_stuck = false
    for slot in 0..3 * 96 {
      move_clock(began + 15m * slot + 1s * (1 + rng.below(400)) - Clock.now())
      if rng.below(48) == 0 {
        skew = [Moment.epoch() - Clock.now(), -24h * 365 * 27, -24h * 366, 0s][rng.below(4)]
        is_stuck = rng.below(4) == 0
      }

      if is_stuck {
        append_to_log("{Moment.epoch()} {level} 0\n")
      } else {
        append_level(level, skew)
      }

      move_clock(1s * rng.below(400))
      if rng.below(48) == 0 {
        kill()
        start([])
      }

      expect has_plan()
      for stretch in firm_stretches(0) { promised.push_unique(stretch) }
      now = Clock.now()
      if is_told_on() {
        level -= 10
        expect level >= 100
      } else {
        expect level < 110 and not promised.any(((from, to)) => from <= now < to)
      }

      // The sun often pays for just the slot, so that a line is like the one before.
      level = min(level + if rng.below(16) == 0 { rng.below(100) } else { 10 * rng.below(2) }, 1000)
    }
  })
}

// ## A clock that's stuck

test "a clock that's stuck in 1970 keeps the relay on, though its lines are all alike" {
  with_server(always, () => {
    for hour in 0..72 {
      if hour == 12 { write_file("readings.log", "") }  // The log is rotated.
      append_to_log("1970-01-01T00:00:00Z 1000 0\n")
      expect is_told_on()
      move_clock(1h)
    }
  })
}

const stuck_line = "1970-01-01T00:00:00Z 10000 0\n"

test "a stuck clock's line is new after the log is rotated" {
  with_server(weekly_clinic, "00:00:00.001Z", () => {
    write_file("readings.log", stuck_line.repeat(3))
    expect needs_for(15) == for_anything
    go_to("2027-01-08T00:00:00Z")
    write_file("readings.log", stuck_line)
    go_to("2027-01-08T00:01:00Z")
    expect needs_for(15) == [(0, 1124, 'F', 2), (67_440, 15, 'S', 2)]
  })
}

type Edit = add_line | add_junk | touch | empty | rotate | rotate_and_add_junk

// The battery is always full, so its firm window ends 89 quarter hours after the reading's began.
test "a stuck clock's reading dates from when its line was last written" (edits: [Edit; 8]) {
  set_time_limit(120s)
  line = "1970-01-01T00:00:00Z 1000 0\n"
  with_server(always, () => {
    var log: Text = line, read_at = Clock.now()
    write_file("readings.log", log)
    expect is_told_on()
    for change in edits {
      move_clock(15m)
      before = log
      log = match change {
        :add_line => log + line
        :add_junk => log + "junk\n"
        :touch => log
        :empty => ""
        :rotate => line
        :rotate_and_add_junk => line + "junk\n".repeat(20)
      }

      // A rotation that leaves just what adding junk would have can't be told from that.
      is_rotated = change is :rotate | :rotate_and_add_junk
        and not (before.starts_with(line) and log.starts_with(before))
      if change is :add_line or is_rotated { read_at = Clock.now() }
      write_file("readings.log", log)
      [(_, end)] = firm_stretches(0)[..] else panic("there's one firm window")
      expect (end + 1m).round_down(15m) == read_at.round_down(15m) + 15m * 89
    }
  })
}
