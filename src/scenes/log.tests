// How long a reading lasts, and what the operator is told when the log is damaged or stops.
import server/scenarios { checkpoint, move_clock, read_file, remove_file, wait, write_file }
import ./helpers/phone {
  WindowsWithNeeds, for_anything, has_plan, is_told_on, local_windows, needs_for,
}
import ./helpers/villages { always, clinic_alone, list_of, visit, weekly_clinic }
import ./helpers/world {
  append_level, append_to_log, log_level, log_three_days, on_thursday, reports_on, restart,
  times_logged, with_dates, with_server,
}

with scenarios

// ## New readings and old ones

test "a new reading counts within five seconds, and at once when a slot begins" {
  with_server(() => {
    log_level(1000)
    expect local_windows(120) == ["07T10:00 120 F"]
    log_level(100)
    wait(5s)
    expect local_windows(0).is_empty()
    log_level(1000)
    move_clock(15m)
    expect local_windows(120) == ["07T10:00 120 F"]
  })
}

test "firm windows outlast the log, until its last reading is too old" {
  with_server(() => {
    log_level(1000)
    expect local_windows(60).has("08T14:00 60 F")
    if each(true, false) { remove_file("readings.log") } else { write_file("readings.log", "") }
    move_clock(28h)
    expect local_windows(60)[0] == "08T14:00 60 F"
    move_clock(11h)
    expect not has_plan()
  })
}

test "a window isn't firm if it would outlast the reading that it rests on" {
  with_server(() => {
    log_level(1000)
    move_clock(28h)

    // If the log stays silent, there will be no plan on the 9th, and the relay will sleep.
    expect local_windows(60) == ["08T14:00 60 F", "09T14:00 60 S"]
    log_level(920)
    wait(5s)
    expect local_windows(60) == ["08T14:00 60 F", "09T14:00 60 F"]
  })
}

test "rotating the log loses the forecast, and nobody is told" {
  with_dates(list_of([visit]), config: clinic_alone, () => {
    log_three_days(1000, rate: 50)
    restart()
    expect needs_for(15) == [(223_200, 120, 'S', 1)]
    on_thursday("00:00:30")
    log_level(1000)
    on_thursday("00:01:00")
    expect needs_for(15).is_empty() and reports_on("readings").is_empty()
  })
}

// ## Damaged lines

test "a damaged line is reported, and the reading before it is used" {
  with_server(() => {
    since = checkpoint()
    damaged = each("1001 0", "100")
    write_file(
      "readings.log",
      "2027-01-07T08:50:00+05:45 1000 0\n2027-01-07T08:59:00+05:45 {damaged}\n",
    )
    expect local_windows(120) == ["07T10:00 120 F"]
    expect since.was_logged("skipping lines")
  })
}

test "only what follows a line's last NUL is read, and the damage is reported" {
  (nuls, line) = ("\0".repeat(40), "2027-01-07T00:00:30Z 1000 0")
  (added, expected): (Text, WindowsWithNeeds) = each(
    ("{nuls}{line}\n", []),
    ("{line[..14]}{nuls}{line}\n", []),
    ("{line}{nuls}\n", [(0, 1109, 'F', 2), (66_540, 15, 'S', 2)]),
  )
  with_server(weekly_clinic, "00:00:00.001Z", () => {
    append_level(10_000)
    expect needs_for(15) == for_anything
    on_thursday("00:00:30")
    append_to_log(added)
    on_thursday("00:01:00")
    expect needs_for(15) == expected and times_logged("damaged") == 1
  })
}

test "a damaged line doesn't hide that the log has gone silent" {
  with_server(() => {
    write_file("readings.log", "damaged\n2027-01-07T08:59:00+05:45 1000 0\n")
    expect local_windows(120) == ["07T10:00 120 F"]
    since = checkpoint()
    move_clock(48h)
    expect not has_plan() and since.was_logged("no recent one")
  })
}

// ## Reports

test "a problem with the log is reported once" {
  with_server(() => {
    since = checkpoint()
    for _ in 0..3 {
      expect not has_plan()
      wait(6s)
    }

    log_level(1000)
    expect local_windows(15).size == 3
    expect reports_on("readings", since).size == 2
    expect since.was_logged("no such file") and since.was_logged("back to normal")
  })
}

test "the report of a missing log reads plainly" {
  with_server(() => {
    expect not has_plan()
    expect times_logged(`readings: "readings.log": no such file or folder; there's no recent`) == 1
  })
}

type LogState = missing | clean | damaged
data Spell { log: LogState, is_silent: Bool }

// Each spell begins three days after the last, so an earlier reading has expired by then.
test "the operator's latest report names every problem, and no others" (spells: [Spell; 4]) {
  set_time_limit(120s)
  with_server(() => {
    since = checkpoint()
    for spell in spells {
      move_clock(72h)
      if not spell.is_silent { log_level(1000) } else { write_file("readings.log", "") }
      match spell.log {
        :missing => remove_file("readings.log")
        :clean => {}
        :damaged => write_file("readings.log", "damaged\n{read_file("readings.log") else ""}")
      }

      has_no_plan = not has_plan()
      reports = reports_on("readings", since)
      report = reports.last() else ""
      expect has_no_plan == (spell.is_silent or spell.log is :missing)
      expect report.contains("no recent one") == has_no_plan
      expect report.contains("no such file") == (spell.log is :missing)
      expect report.contains("damaged") == (spell.log is :damaged)
      for at in 1..reports.size { expect reports[at] != reports[at - 1] }
    }
  })
}

const old_warning = "more than two hours old"

test "the operator is told once that the reading is old, and again when that's over" {
  is_damaged = each(false, true)
  with_server(weekly_clinic, "00:00:00.001Z", () => {
    if is_damaged { append_to_log("junk\n") }
    append_level(10_000)
    expect needs_for(15) == for_anything
    for clock in ["01:59:00", "02:00:00"] {
      on_thursday(clock)
      move_clock(-1ms)
      if is_damaged { append_to_log("{Clock.now()} 9000 -1\n") }
      expect is_told_on() and times_logged(old_warning) == 0
    }

    for minutes in 1..=3 {
      on_thursday("02:0{minutes}:00")
      expect needs_for(15) == [(0, 990 - minutes, 'F', 2), (59_400 - 60 * minutes, 15, 'S', 2)]
      expect times_logged(old_warning) == 1
    }

    log_level(9000)
    wait(5s)
    expect is_told_on() and times_logged("readings: back to normal") == 1
  })
}

type Event = line | slow_line | reset_line | junk | half_a_line | emptied | removed | nothing
type Minutes = Int where 1 <= it <= 150

test "whatever stops the readings, the latest report says if the one in use is old" (
  events: [(Event, Minutes); 8],
) {
  set_time_limit(120s)
  with_server(always, () => {
    append_level(1000)
    var read_at = Clock.now()
    expect is_told_on()
    for (event, minutes) in events {
      is_whole = (read_file("readings.log") else "\n").last_bytes(1) != "0"
      match event {
        :line => append_level(1000)
        :slow_line => append_level(0, skew: -3h)  // It's used, since it shows a drain.
        :reset_line => append_level(1000, skew: -24h * 366)
        :junk => append_to_log("junk\n")
        :half_a_line => append_to_log("20")
        :emptied => write_file("readings.log", "")
        :removed => if read_file("readings.log") is not none { remove_file("readings.log") }
        :nothing => {}
      }

      if is_whole and event is :line | :reset_line { read_at = Clock.now() }
      if is_whole and event is :slow_line { read_at = Clock.now() - 3h }
      next = Clock.now() + 1m * minutes + 7s
      wait(5s)
      _ = has_plan()
      wait(5s)
      move_clock(next - Clock.now())
      _ = has_plan()
      reports = reports_on("readings")
      report = reports.last() else ""
      expect report.contains(old_warning) == (Clock.now() - read_at > 2h)
      expect not report.contains(`\x`)
    }
  })
}
