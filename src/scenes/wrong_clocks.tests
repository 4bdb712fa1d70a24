// A controller whose clock is fast or slow, and a log that's dated in the future.
import random
import server/scenarios { checkpoint, kill, move_clock, start, wait, write_file }
import ./helpers/phone { firm_stretches, has_plan, is_told_on, local_windows }
import ./helpers/villages { always, june_off, list_of }
import ./helpers/world { append_level, append_to_log, times_logged, with_dates, with_server }

with scenarios

test "a reading from a fast clock isn't taken for a new one when its date comes" {
  with_server(always, () => {
    append_level(200)
    append_level(200, skew: 2h)
    expect local_windows(15)[0] == "07T09:00 135 F"

    // The relay uses 80 while the log is silent, and that leaves two quarter hours.
    move_clock(2h)
    if each(false, true) {
      kill()
      start([])
    }

    expect local_windows(15) == ["07T11:00 15 F", "07T11:15 15 S"]
  })
}

test "a fast clock doesn't cut a firm window short" {
  with_server(always, () => {
    append_level(130)
    expect local_windows(15)[0] == "07T09:00 30 F"
    move_clock(22m)
    append_level(115, skew: each(1s, 10m, 345m))
    expect is_told_on()
  })
}

test "a clock that's set back doesn't turn the relay off in a firm window" {
  with_server(always, () => {
    append_level(200)
    expect local_windows(15)[0] == "07T09:00 135 F"
    move_clock(1h)
    append_level(160, skew: each(-3h, -24h * 365 * 27))
    expect local_windows(15) == ["07T10:00 75 F", "07T11:15 15 S"]
  })
}

test "a line that shows an unexpected drain counts, whatever its date" {
  (skew, expected) =
    each((-15m, "07T10:00 30 F"), (-24h * 365, "no plan"), (-24h * 366, "07T10:00 45 F"))
  with_server(always, () => {
    append_level(200)
    expect is_told_on()
    move_clock(1h)
    append_level(149, skew)
    expect local_windows(15)[0] == expected
  })
}

test "a slow clock's reading counts if it leaves more than the one in use" {
  with_server(always, () => {
    append_level(200)
    expect is_told_on()
    move_clock(1h)
    append_level(300, skew: -15m)
    expect local_windows(15)[0] == "07T10:00 270 F"
  })
}

test "a slow clock's reading takes over when the one in use expires" {
  with_server(always, () => {
    append_level(200)
    expect is_told_on()
    move_clock(38h)
    append_level(95, skew: -15m)
    expect local_windows(0).is_empty()
    move_clock(1h)
    expect local_windows(0).is_empty()
    move_clock(24h)
    expect not has_plan()
  })
}

test "the operator is told of a clock that's off by more than a quarter hour" {
  (skew, is_told) = each((-16m, true), (-14m, false), (14m, false), (16m, true))
  with_server(always, () => {
    since = checkpoint()
    append_level(200, skew)
    expect is_told_on() and since.was_logged("controller's clock") == is_told
  })
}

test "a log that's dated in the future isn't taken for a fresh one" {
  with_server(always, () => {
    append_level(200)
    move_clock(-24h)
    expect not has_plan()
    move_clock(24h)
    expect local_windows(15)[0] == "07T09:00 135 F"
  })
}

// ## A relay that obeys the server

// Runs a relay that obeys the server. Its controller's clock is off by one of `skews`, and is set
// to another now and then. The log stops for good at some time, though it may still get junk.
fn keeps_its_word(seed: u16, skews: [Duration], changes_dates: Bool = false) {
  var rng = random.new(seed)
  (began, last_logged) = (Clock.now(), rng.below(24))
  var level = 100 + rng.below(150), skew = 0s, promised = List<(Moment, Moment)>()
  append_level(level)
  for slot in 0..48 {
    var has_paid = false
    for half in 0..2 {
      move_clock(began + 15m * slot + 1s * (450 * half + rng.below(440)) - Clock.now())
      if rng.below(6) == 0 { skew = skews[rng.below(skews.size)] }
      if rng.below(2) == 0 {
        if slot <= last_logged { append_level(level, skew) } else { append_to_log("junk\n") }
      }

      if changes_dates and rng.below(8) == 0 {
        write_file("dates.json", list_of(List.filled(slot, june_off.replace("anything", "calls"))))
      }

      wait(5s)
      for stretch in firm_stretches(0) { promised.push_unique(stretch) }
      now = Clock.now()
      if not is_told_on() {
        expect not promised.any(((from, to)) => from <= now < to)
      } else if not has_paid {
        (level, has_paid) = (level - 10, true)
        expect level >= 100
      }

      if rng.below(8) == 0 { level += rng.below(60) }
    }
  }

  // Refusing every reading won't do.
  append_level(1000)
  wait(5s)
  expect is_told_on()
}

test "the reserve and firm windows hold, however fast the controller's clock is" (seed: u16) {
  set_time_limit(120s)
  with_server(always, () => keeps_its_word(seed, [0s, 1s, 20s, 10m, 1h, 345m, 24h * 365]))
}

const mostly_slow: List<Duration> = [
  0s,
  10m,
  345m,
  -1s,
  -20s,
  -10m,
  -1h,
  -345m,
  -24h,
  -24h * 365 * 27,
]

test "the reserve and firm windows hold if the controller's clock is slow, or is reset" (
  seed: u16,
) {
  set_time_limit(120s)
  with_server(always, () => keeps_its_word(seed, mostly_slow))
}

test "a wrong clock never has the promises called off" (seed: u16) {
  set_time_limit(120s)
  with_dates("[]", 100, always, () => {
    keeps_its_word(seed, mostly_slow, changes_dates: true)
    expect times_logged("promises are off") == 0
  })
}
