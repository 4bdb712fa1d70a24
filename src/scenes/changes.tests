// Changes of the dates while the server runs, and the quarter hours that they keep.
import random
import sim
import tasks
import server/scenarios {
  Checkpoint, checkpoint, move_clock, remove_file, udp_connect_to, wait, write_file,
}
import ./helpers/phone {
  Windows, after_minutes, firm_stretches, is_told_on, kept_and_the_visit, leaving_monday,
  leaving_the_visit, needs_for, request, send, windows_for,
}
import ./helpers/villages {
  anything_off, clinic_alone, june_off, list_of, monday_off, random_dates, three_needs, visit,
}
import ./helpers/world {
  go_to, log_level, moment, obey, on_thursday, reports_on, restart, save_dates, stretches_of,
  times_logged, with_dates,
}

with scenarios

// ## When a change is taken

test "a change is taken though nobody asks, and applies from the next quarter hour" {
  today = `{"need": "clinic", "date": "2027-01-07", "from": "00:00", "to": "01:00"}`
  is_added = each(true, false)
  (before, after): (Text, Text) = if is_added { ("[]", "[{today}]") } else { ("[{today}]", "[]") }
  with_dates(before, level: 2200, () => {
    since = checkpoint()
    go_to("2027-01-07T00:14:50Z")
    save_dates(after)
    expect since.was_logged("taken, and 0 quarter hours kept")
    asks_now = each(true, false)
    if asks_now { expect is_told_on() == not is_added }
    go_to("2027-01-07T00:15:00Z")
    expect is_told_on() == is_added
  })
}

test "junk doesn't keep a change from being taken" {
  junk = List.filled(each(1, 33, 37), u8('W'))
  with_dates("[]", () => {
    since = checkpoint()
    write_file("dates.json", list_of([visit]))
    for _ in 0..50 { expect send(junk).is_empty() }  // Each waits a tenth of a second.
    expect since.was_logged("1 entry taken")
  })
}

test "a file of 200 entries is taken" {
  with_dates("[]", () => {
    expect windows_for(15) == leaving_monday
    save_dates(" ".repeat(each(0, 5000)) + list_of(List.filled(200, visit)))
    on_thursday("00:01:00")
    expect windows_for(15) == kept_and_the_visit
    expect Checkpoint {}.was_logged("200 entries taken")
  })
}

test "saving the same entries again is no change, and an empty list clears them" {
  long_ago = visit.replace("2027", "2020")
  with_dates(list_of([visit, long_ago]), () => {
    expect windows_for(15) == leaving_the_visit
    since = checkpoint()
    save_dates(" " + list_of([long_ago, visit]))
    on_thursday("00:01:00")
    expect windows_for(15) == after_minutes(1, leaving_the_visit)
      and reports_on("dates", since).is_empty()

    // The visit was firm, so it's kept, and other needs still save for it.
    save_dates("[]")
    expect since.was_logged("0 entries taken, and 73 quarter hours kept")
    on_thursday("00:02:00")
    expect windows_for(15) == after_minutes(2, leaving_the_visit)
  })
}

test "a clock that goes back within the quarter hour undoes no change or refusal" {
  with_dates("[]", () => {
    expect windows_for(15) == leaving_monday
    on_thursday("00:01:00")
    for dates in [list_of([visit]), "[", "[", list_of([visit, june_off])] {
      save_dates(dates)
      move_clock(moment("2027-01-07T00:01:00.001Z") - Clock.now())
      expect windows_for(15) == kept_and_the_visit
    }

    // The second change keeps the visit's eight quarter hours too.
    expect times_logged("73 quarter hours kept") == 1 and times_logged("81 quarter hours kept") == 1
    expect times_logged("refused") == 1
  })
}

// ## What it keeps

test "a visit that's added takes back nothing firm, and then comes" {
  with_dates(each(some("[]"), none), () => {
    expect windows_for(15) == leaving_monday
    since = checkpoint()
    save_dates(list_of([visit]))
    on_thursday("00:01:00")
    expect windows_for(15) == kept_and_the_visit
    [report] = reports_on("dates", since)[..] else panic("there's one report")
    expect report.contains("1 entry taken, and 73 quarter hours kept")
    expect stretches_of(obey(9900, 1, 3 * 96)) == ["07T00:15 1095", "09T14:00 120"]
  })
}

test "firm hours are kept though their need is off, until a restart" {
  (entry, running, restarted): (Text, Windows, Windows) = each(
    (visit, kept_and_the_visit, after_minutes(1, leaving_the_visit)),
    (anything_off, [(0, 1109, 'F')], []),
  )
  with_dates("[]", () => {
    expect windows_for(15) == leaving_monday
    save_dates(list_of([entry]))
    on_thursday("00:01:00")
    expect windows_for(15) == running
    restart()
    expect windows_for(15) == restarted
  })
}

test "what any plan marked firm is kept through further changes, but sunshine isn't" {
  with_dates("[]", () => {
    expect windows_for(15) == leaving_monday

    // The relay has paid for this quarter hour, and is charged again, so 18:15 is no longer firm.
    log_level(9900)
    wait(5s)
    expect windows_for(15).map(window => (window.1, window.2)) == [(1094, 'F'), (15, 'S')]
    since = checkpoint()
    for turn, dates in [
      list_of([anything_off]),
      list_of([anything_off, monday_off]),
      list_of([anything_off]),
    ] {
      save_dates(dates)
      on_thursday("00:0{turn + 1}:00")
      expect windows_for(15) == [(0, 1109 - turn, 'F')]
    }

    expect reports_on("dates", since).count(line => line.contains("73 quarter hours kept")) == 3
  })
}

test "a slip in a visit's times is kept once it has been marked firm" {
  with_dates(list_of([visit.replace("16:00", "18:00")]), config: clinic_alone, () => {
    expect needs_for(15) == [(223_200, 240, 'F', 1)]
    on_thursday("00:00:30")
    save_dates(list_of([visit]))
    expect times_logged("1 entry taken, and 16 quarter hours kept") == 1
    on_thursday("00:01:00")
    expect needs_for(15) == [(223_140, 240, 'F', 1)]
  })
}

test "an old reading is still charged for hours that have since been moved" {
  early = `[{"need": "clinic", "date": "2027-01-07", "from": "00:00", "to": "02:00"}]`
  with_dates(early, level: 3000, () => {
    expect windows_for(15) == [(0, 120, 'F')]
    go_to("2027-01-07T02:59:50Z")
    write_file("dates.json", early.replace("00:00", "06:00").replace("02:00", "12:00"))
    wait(each(0s, 5s))
    go_to("2027-01-07T03:00:00Z")
    expect windows_for(15) == [(10_800, 120, 'F'), (18_000, 15, 'S')]
  })
}

test "phones that ask while the file changes all keep what they're told" {
  off = `[{"need": "anything", "date": "2027-01-07", "off": true}]`
  with_dates("[]", () => {
    expect windows_for(15) == leaving_monday
    for phone in 0..3 { udp_connect_to("phone-{phone}", 8090) }
    go_to("2027-01-07T00:00:01Z")  // From here, 1109 whole minutes are left for the next minute.
    sim.set_max_delay(5ms)         // A phone waits only 100 ms for its reply.
    _ = simulate(only: [], () => tasks.map_index(4, phone => {
      for turn in 0..4 {
        if phone == 3 {
          write_file("dates.json", [off, "[", list_of([visit]), off][turn])
        } else {
          reply = send(request('W', 7, 15), "phone-{phone}")
          expect reply.be32(4) == 0 and reply.be16(8) == 1109 and reply[10] == 'F'
        }

        _ = tasks.sleep(2s)
      }
    }))
  })
}

// The file is changed, spoiled or removed now and then. The log skips slots, and may stop for good.
test "no change of the dates takes back a firm window, or uses the reserve" (seed: u16) {
  set_time_limit(120s)
  var rng = random.new(seed)
  config = three_needs
    .replace(`"asleep_cost": 0`, `"asleep_cost": 1`)
    .replace(`"protect_days": 1`, `"protect_days": ` + "{1 + rng.below(3)}")
  (first, wanted_at_first) = random_dates(edit rng)
  start_level = 300 + rng.below(701)
  with_dates(first, start_level, config, () => {
    (midnight, last_logged) = (Clock.now(), rng.below(4 * 96))
    var level = start_level
    var promised = List<(Moment, Moment)>()
    var was_ever_wanted = wanted_at_first.map(ranks => not ranks.is_empty())
    for slot in 0..3 * 96 {
      move_clock(midnight + 15m * slot + 1s * (1 + rng.below(400)) - Clock.now())
      if rng.below(12) == 0 {
        (dates, wanted) = random_dates(edit rng)
        match rng.below(6) {
          0 => remove_file("dates.json")
          1 => write_file("dates.json", dates[..dates.size - 1])
          else => {
            write_file("dates.json", dates)
            for later in slot + 1..wanted.size {
              if not wanted[later].is_empty() { was_ever_wanted[later] = true }
            }
          }
        }

        wait(5s)
      }

      // The reading may come before the slot is paid for, or after.
      if slot <= last_logged and rng.below(2) == 0 { log_level(level) }
      for stretch in firm_stretches(u16(rng.below(70))) { promised.push_unique(stretch) }
      was_promised = promised.any(((from, to)) => from <= Clock.now() < to)
      is_on = is_told_on()
      expect if is_on { was_ever_wanted[slot] } else { not was_promised }
      level = max(level - if is_on { 10 } else { 1 }, 0)
      if is_on { expect level >= 100 }
      if slot <= last_logged and rng.below(2) == 0 { log_level(level) }
      level = min(level + rng.below(4), 1000)
    }

    expect times_logged("promises are off") == 0
  })
}
