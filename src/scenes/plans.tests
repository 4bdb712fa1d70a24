// Which hours are offered in an ordinary week, and that they come.
import random
import time
import server/scenarios { Checkpoint, move_clock, write_file }
import ./helpers/phone {
  firm_stretches, has_plan, is_told_on, leaving_monday, local_windows, needs_for, utc_windows,
  windows_for,
}
import ./helpers/villages { example, protecting, three_needs, weekly_clinic }
import ./helpers/world {
  append_to_log, log_level, log_three_days, moment, obey, stretches_of, with_server,
}

with scenarios

// ## Firm windows and sunshine

fn from_midnight(level: Int, rate: Int = 0, config: Str = three_needs, scenario: fn()) {
  with_server(config, "00:00:00.001Z", () => {
    log_three_days(level, rate)
    scenario()
  })
}

test "windows that need the forecast sun are marked" {
  with_server(() => {
    write_file(
      "readings.log",
      "2027-01-06T11:30:00+05:45 120 20\n2027-01-07T08:59:00+05:45 150 0\n",
    )
    expect local_windows(15) == ["07T11:45 15 S", "07T14:00 60 F", "08T14:00 60 S"]
  })
}

test "the example in README.md gets the windows that it shows" {
  with_server(example, "23:02:00.001+05:45", () => {
    append_to_log("{time.format(Clock.now())} 72000 150\n")
    expect local_windows(30)
      == ["08T09:00 120 F", "08T12:00 30 S", "08T17:00 60 F", "09T09:00 120 F"]
    expect needs_for(30).map(window => window.3) == [1, 2, 1, 1]
  })
}

test "a battery at its reserve offers what the forecast will pay for" {
  from_midnight(100, rate: 50, () => {
    expect utc_windows(120) == ["07T10:00 120 S", "08T10:00 120 S"]
  })
}

test "the highest need may use all that's above the reserve" {
  from_midnight(180, () => { expect utc_windows(60) == ["07T14:00 60 F", "08T14:00 60 S"] })
}

// The log is written at some time in each slot, until it stops for good. The power switch and a
// phone ask some time after that.
test "the power switch is on for every firm window that a phone was told of" (seed: u16) {
  set_time_limit(120s)
  var rng = random.new(seed)
  (offset, days_ahead) = (15 * rng.below(105) - 720, 1 + rng.below(7))
  config = three_needs
    .replace(`"utc_offset_minutes": 0`, `"utc_offset_minutes": ` + "{offset}")
    .replace(`"days_ahead": 1`, `"days_ahead": ` + "{days_ahead}")
    .replace(`"protect_days": 1`, `"protect_days": ` + "{1 + rng.below(14)}")
  with_server(config, "00:00:00.001Z", () => {
    (midnight, last_logged) = (Clock.now(), rng.below(2 * 96))
    var level = 100 + rng.below(901), promised = List<(Moment, Moment)>()
    for slot in 0..last_logged + (days_ahead + 2) * 96 {
      move_clock(midnight + 15m * slot + 1s * rng.below(400) - Clock.now())
      if slot <= last_logged { log_level(level) }
      move_clock(1s * rng.below(400))
      for stretch in firm_stretches(u16(rng.below(70))) { promised.push_unique(stretch) }

      now = Clock.now()
      if is_told_on() {
        level -= 10
        local_hour = (slot * 15 + offset).floor_mod(24 * 60) / 60
        expect level >= 100 and local_hour is 6 | 10 | 11 | 14
      } else {
        expect not promised.any(((from, to)) => from <= now < to)
      }

      level = min(level + rng.below(3), 1000)
    }

    expect not has_plan()
  })
}

// ## Priority in the planned days

test "a full battery serves every need" {
  from_midnight(1000, () => {
    expect utc_windows(60) == ["07T06:00 60 F", "07T10:00 120 F", "07T14:00 60 F", "08T06:00 60 F"]
  })
}

test "a full battery serves all four needs of the example village" {
  with_server(example, () => {
    expect not Checkpoint {}.was_logged("even a full battery")
    for start in ["07T09:00", "07T12:00", "07T19:00", "07T22:00"] {
      move_clock(moment("2027-01-{start}:00.001+05:45") - Clock.now())
      log_level(120_000)
      expect local_windows(60)[0].starts_with(start)
    }
  })
}

test "tomorrow's lessons are offered only for as long as they'll last" {
  from_midnight(350, () => {
    expect utc_windows(120) == ["07T10:00 120 F"]
    expect utc_windows(60) == ["07T10:00 120 F", "07T14:00 60 F", "08T10:00 60 S", "08T14:00 60 F"]
    expect stretches_of(obey(350, 0, 2 * 96, costs: (10, 0)))
      == ["07T10:00 120", "07T14:00 60", "08T10:00 60", "08T14:00 60"]
  })
}

test "family calls don't take tomorrow's lessons" {
  from_midnight(390, () => {
    expect utc_windows(0) == ["07T10:00 120 F", "07T14:00 60 F", "08T10:00 105 F", "08T11:45 15 S"]
    expect stretches_of(obey(390, 0, 2 * 96, costs: (10, 0)))
      == ["07T10:00 120", "07T14:00 60", "08T10:00 120", "08T14:00 60"]
  })
}

test "family calls begin at the level that leaves all of tomorrow's lessons firm" {
  (level, expected) = each(
    (409, ["07T10:00 120 F", "07T14:00 60 F", "08T10:00 120 F", "08T14:00 60 F"]),
    (410, ["07T06:00 15 S", "07T10:00 120 F", "07T14:00 60 F", "08T10:00 120 F"]),
  )
  from_midnight(level, () => { expect utc_windows(0).join(", ") == expected.join(", ") })
}

test "a need that a full battery can't serve isn't offered, however sunny it is" {
  from_midnight(199, rate: 50, config: three_needs.replace("1000", "199"), () => {
    log = Checkpoint {}
    expect log.was_logged("lessons") and log.was_logged("family") and not log.was_logged("clinic")
    expect utc_windows(120).is_empty()
    expect utc_windows(60) == ["07T14:00 60 F", "08T14:00 60 F"]
  })
}

// ## The protected days

test "an all-day need on Thursday leaves Monday's clinic all of its hours, if they're protected" {
  (config, expected): (Text, (Text, Int)) =
    each((weekly_clinic, ("FFFFFFFF", 75)), (protecting(2), ("", 85)))
  with_server(config, "00:00:00.001Z", () => {
    wakings = obey(10_000, 0, 5 * 96, minutes: 15)
    clinic = wakings.filter(waking => 0 <= waking.slot - (4 * 96 + 9 * 4) < 8)
    expect (clinic.map(waking => "{waking.mark}").join(""), wakings.size - clinic.size) == expected
  })
}

// Checks what a phone is offered as Thursday begins.
fn expect_windows(config: Str, level: Int, expected: [(Int, Int, Char)]) {
  with_server(config, "00:00:00.001Z", () => {
    log_level(level)
    expect windows_for(15) == expected
  })
}

test "a lower need may use all that the clinic's protected hours leave" {
  config: Text = each(weekly_clinic, protecting(4), protecting(10))
  expect_windows(config, 10_000, leaving_monday)
  expect_windows(config, 2663, [(0, 15, 'S')])
  expect_windows(config, 2662, [])
}

test "nothing is held back for a clinic that's past the protected days" {
  expect_windows(protecting(each(1, 2, 3)), 10_000, [(0, 1260, 'F'), (75_600, 15, 'S')])
}

test "eleven days protect a second Monday" {
  expect_windows(protecting(11), 4127, [(0, 15, 'S')])
  expect_windows(protecting(11), 4126, [])
}

test "the example village's lessons leave a week of clinic calls" {
  (config, least): (Text, Int) = each((example, 68_230), (protecting(2, example), 40_030))
  short_by = each(0, 1)
  with_server(config, "12:00:00.001+05:45", () => {
    log_level(least - short_by)
    expect is_told_on() == (short_by == 0)
  })
}
