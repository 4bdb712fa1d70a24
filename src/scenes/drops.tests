// A battery that drops, and the promises that are then called off. The village has the weekly
// clinic.
import random
import server/scenarios { move_clock, wait }
import ./helpers/phone {
  WindowsWithNeeds, firm_stretches, for_anything, is_told_on, leaving_the_visit, needs_for,
  windows_for,
}
import ./helpers/villages { anything_off, june_off, list_of, visit }
import ./helpers/world {
  append_level, log_level, obey, on_thursday, restart, save_dates, stretches_of, times_logged,
  with_dates,
}

with scenarios

const visit_after_a_drop: WindowsWithNeeds = [
  (0, 223, 'F', 2),
  (13_380, 15, 'S', 2),
  (223_080, 120, 'F', 1),
]

test "a change after a drop keeps only what has been firm since" {
  with_dates(list_of([visit]), () => {
    expect windows_for(15) == leaving_the_visit
    on_thursday("00:00:30")
    append_level(5000)
    on_thursday("00:01:00")
    expect needs_for(15) == [(0, 224, 'F', 2), (13_440, 15, 'S', 2), (223_140, 120, 'F', 1)]
    on_thursday("00:01:30")
    save_dates(list_of([visit, june_off]))
    on_thursday("00:02:00")
    expect needs_for(15) == visit_after_a_drop
    expect times_logged("22 quarter hours kept") == 1 and times_logged("promises are off") == 0
    expect stretches_of(obey(4900, 1, 3 * 96).last_items(8)) == ["09T14:00 120"]
  })
}

test "a change between a drop and the next request keeps the old promises, until that request" {
  with_dates(list_of([visit]), () => {
    expect windows_for(15) == leaving_the_visit
    on_thursday("00:00:30")
    append_level(5000)
    on_thursday("00:01:30")
    save_dates(list_of([visit, june_off]))
    expect times_logged("73 quarter hours kept") == 1 and times_logged("promises are off") == 0
    on_thursday("00:02:00")
    expect needs_for(15) == visit_after_a_drop and times_logged("promises are off") == 1
  })
}

test "a drop after a change calls the promises off, and the operator is told once" {
  (level, expected): (Int, WindowsWithNeeds) = each(
    (5000, visit_after_a_drop),
    (8000, [(0, 673, 'F', 2), (40_380, 15, 'S', 2), (223_080, 120, 'F', 1)]),
  )
  with_dates(list_of([visit]), () => {
    expect windows_for(15) == leaving_the_visit
    on_thursday("00:00:30")
    save_dates(list_of([visit, june_off]))
    expect times_logged("73 quarter hours kept") == 1
    on_thursday("00:01:30")
    append_level(level)
    on_thursday("00:02:00")
    expect needs_for(15) == expected and times_logged("promises are off") == 1

    // Nothing is kept by now, so there's nothing to tell of another drop.
    append_level(3000)
    wait(5s)
    expect needs_for(15).last()?.1 == 120 and times_logged("promises are off") == 1
  })
}

// The visit is added after "anything" has been promised its hours, and is then firm too.
fn with_added_visit(scenario: fn()) {
  with_dates("[]", () => {
    expect needs_for(15) == for_anything
    on_thursday("00:00:30")
    save_dates(list_of([visit]))
    on_thursday("00:01:00")
    expect needs_for(15) == [(0, 1109, 'F', 2), (223_140, 120, 'F', 1)]
    on_thursday("00:01:30")
    scenario()
  })
}

test "a low reading calls the promises off only if one no longer stands, kept or not" {
  (level, expected, reports): (Int, WindowsWithNeeds, Int) = each(
    (9700, [(0, 1108, 'F', 2), (223_080, 120, 'F', 1)], 0),
    (9698, [(0, 1108, 'F', 2), (223_080, 120, 'F', 1)], 0),
    (9697, [(0, 943, 'F', 2), (56_580, 15, 'S', 2), (223_080, 120, 'F', 1)], 1),
    (9000, [(0, 838, 'F', 2), (50_280, 15, 'S', 2), (223_080, 120, 'F', 1)], 1),
  )
  with_added_visit(() => {
    append_level(level)
    on_thursday("00:02:00")
    expect needs_for(15) == expected and times_logged("promises are off") == reports
  })
}

test "small falls can take a promise's firm mark, and it stands until it's not sure to come" {
  steps: List<(Int, WindowsWithNeeds, Int)> = [
    (9700, [(0, 1108, 'F', 2), (223_080, 120, 'F', 1)], 0),
    (9600, [(0, 1107, 'F', 2), (223_020, 105, 'F', 1), (229_320, 15, 'S', 1)], 0),
    (9500, [(0, 911, 'F', 2), (54_660, 15, 'S', 2), (222_960, 120, 'F', 1)], 1),
  ]

  with_added_visit(() => {
    for at, (level, expected, reports) in steps {
      append_level(level)
      on_thursday("00:0{at + 2}:00")
      expect needs_for(15) == expected and times_logged("promises are off") == reports
      on_thursday("00:0{at + 2}:30")
    }
  })
}

test "kept hours that nobody wants end with the quarter hour of a drop" {
  with_dates("[]", () => {
    expect needs_for(15) == for_anything
    on_thursday("00:00:30")
    save_dates(list_of([anything_off]))
    on_thursday("00:01:00")
    expect needs_for(15) == [(0, 1109, 'F', 2)]
    on_thursday("00:01:30")
    append_level(5000)
    on_thursday("00:02:00")
    expect needs_for(0) == [(0, 13, 'F', 2)]
    on_thursday("00:15:00")
    expect needs_for(0).is_empty()
  })
}

test "promises are off from the quarter hour after the reading, however soon anyone asks" {
  with_added_visit(() => {
    append_level(3000)
    if each(true, false) {
      on_thursday("00:02:00")
      expect needs_for(0) == [(0, 13, 'F', 2), (223_080, 120, 'F', 1)]
    }

    on_thursday("00:15:00")
    expect needs_for(0) == [(222_300, 120, 'F', 1)]
  })
}

test "a kept quarter hour stays if it was under way at the reading, or has been answered for" {
  with_added_visit(() => {
    on_thursday("00:15:00")
    is_late = each(true, false)
    if is_late { expect is_told_on() }
    append_level(3000, skew: if is_late { -1m } else { 0s })
    on_thursday("00:16:00")
    expect needs_for(0) == [(0, 14, 'F', 2), (222_240, 120, 'F', 1)]
  })
}

test "promises that are off don't come back, though the reading was wrong" {
  with_added_visit(() => {
    append_level(5000)
    wait(5s)
    expect is_told_on()
    append_level(10_000)
    on_thursday("00:02:00")
    expect needs_for(15) == [(0, 988, 'F', 2), (59_280, 15, 'S', 2), (223_080, 120, 'F', 1)]
  })
}

fn is_firm_hour(start: Moment) -> Bool {
  firm_stretches(60).any(((from, to)) => from <= start and start + 59m <= to)
}

// A visit is firm, and the battery then drops by any amount, at any second. The dates change before
// and after, and phones don't always ask. A restart shows what the plan would be by rank alone.
test "after any drop, a firm visit comes if the battery can still pay for it" (seed: u16) {
  set_time_limit(120s)
  var rng = random.new(seed)
  (hour, is_added) = (rng.below(12), rng.below(2) == 0)
  friday = visit
    .replace("01-09", "01-08")
    .replace("16:00", "{(hour + 1).zero_pad(2)}:00")
    .replace("14:00", "{hour.zero_pad(2)}:00")
  (opens, start) = (96 + 4 * hour, 4000 + rng.below(6001))
  with_dates(if is_added { "[]" } else { list_of([friday]) }, start, () => {
    (midnight, dropped_in) = (Clock.now() + 10ms, rng.below(4))
    var level = start, changes = 0
    _ = is_told_on()
    for slot in 0..=dropped_in {
      move_clock(midnight + 15m * slot + 1s * rng.below(400) - Clock.now())
      log_level(level)
      for step in 0..2 {
        if rng.below(2) == 0 or (is_added and changes == 0) {
          changes += 1
          save_dates(list_of([friday] + List.filled(changes, june_off)))
        }

        wait(5s)
        if step == 1 { break }
        level -= if is_told_on() { 100 } else { 1 }
        if slot < dropped_in { continue }
        expect is_firm_hour(midnight + 15m * opens)

        // A reading can't show a drop that's no more than the relay might have used.
        level -= 101 + rng.below(if rng.below(2) == 0 { 1000 } else { level - 101 })
        move_clock(1s * rng.below(400))
        log_level(level)
        wait(5s)
        if rng.below(2) == 0 { _ = is_told_on() }
      }
    }

    _ = is_told_on()
    move_clock(midnight + 15m * (dropped_in + 1) - Clock.now())
    log_level(level)
    is_firm = is_firm_hour(midnight + 15m * opens)
    if is_firm {
      expect obey(level, dropped_in + 1, opens + 4).count(waking => waking.slot >= opens) == 4
    } else {
      restart()
      expect not is_firm_hour(midnight + 15m * opens)
    }
  })
}
