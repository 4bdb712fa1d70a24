import random
import ./calendar { Days, DaysAhead }
import ./samples {
  daily, first_to_want, fresh_plan, random_entries, random_forecast, random_village, rank_at,
  read_at, three_needs, time_in,
}
import ./timetable { Entry, Timetable, kept_rank }
import ./village { Dates }

// Draws the slots that have a need, a day at a time: F is firm, s needs sunshine, and a dot is off.
fn drawn(level: Energy, sun: Energy) -> Text {
  made = fresh_plan(three_needs(), 0, level, [sun; 24])
  letters: List<Str> = made.marks.map(mark => match mark {
    :firm => "F"
    :sunshine => "s"
    :off => "."
  })

  letters.chunks(96)
    .map(day => [day[24..28], day[40..48], day[56..60]].map(slots => slots.join("")).join(" "))
    .join(" | ")
}

test "a full battery makes everything firm" {
  expect drawn(1000, sun: 0) == "FFFF FFFFFFFF FFFF | FFFF FFFFFFFF FFFF"
}

test "in the dark, a short battery goes to the clinic first, and then to lessons" {
  expect drawn(100, sun: 0) == ".... ........ .... | .... ........ ...."
  expect drawn(180, sun: 0) == ".... ........ FFFF | .... ........ FFFs"
  expect drawn(220, sun: 0) == ".... FFs..... FFFF | .... ........ FFFF"
}

test "forecast sunshine adds slots, but none of them is firm" {
  expect drawn(180, sun: 10) == "ssss ssssssss FFFF | ssss ssssssss FFFs"
  expect drawn(0, sun: 4) == ".... ........ ssss | ssss ssssssss ssss"
}

test "a slot is left off if a day that's planned later would take its energy" {
  // This covers both days' clinic calls and lessons, but tomorrow has to look after the day after.
  expect drawn(350, sun: 0) == ".... FFFFFFFF FFFF | .... FFFs.... FFFF"
}

test "an old reading is charged for what may have been used since" {
  here = three_needs(asleep_cost: 1)
  seen = read_at(time_in(here, 0), 1000, [50; 24])
  expect plan(here, seen, time_in(here, 48))?.steps[0].level == 1000 - 12 * 10 - 36
}

test "a reading lasts until the end of the days that were planned from it" {
  here = three_needs()
  seen = read_at(time_in(here, 50), 1000)
  expect plan(here, seen, time_in(here, 191)) is not none
  expect plan(here, seen, time_in(here, each(49, 192, 100_000_000))) is none
}

test "a plan from yesterday's reading promises nothing on its last day" {
  here = three_needs()
  made = plan(here, read_at(time_in(here, 95), 1000), time_in(here, 96))
    else panic("the reading is recent")
  expect made.marks[56] is :firm and made.marks[96 + 56] is :sunshine
}

type Level = Int where 0 <= it <= 1000
type Little = Int where 0 <= it <= 12
type SleepCost = Int where 0 <= it <= 2
data Weather { sun: Little, is_logged: Bool }

// Runs a relay that obeys each new plan, through the weather over and over. Its battery is read as
// each slot begins, and again as it ends.
test "a relay that obeys the plans keeps every firm promise" (
  start: Level,
  asleep_cost: SleepCost,
  forecast: Little,
  weather: List<Weather>,
) {
  set_time_limit(120s)
  here = three_needs(asleep_cost)
  var level: Int = start
  var seen = read_at(time_in(here, 20), start, [forecast; 24])
  var promised = Set<Int>()
  for slot in 20..192 {
    today = if weather.is_empty() {
      Weather { sun: 0, is_logged: true }
    } else {
      weather[slot % weather.size]
    }

    if today.is_logged { seen = read_at(time_in(here, slot), level, [forecast; 24]) }
    made = plan(here, seen, time_in(here, slot)) else panic("the reading is recent")
    for at, mark in made.marks {
      if mark is :firm { promised.add(slot + at) }
    }

    is_on = made.marks[0] is not :off
    level = max(level - if is_on { 10 } else { asleep_cost }, 0)
    if is_on { expect level >= 100 }
    if today.is_logged { seen = read_at(time_in(here, slot), level, [forecast; 24]) }
    if promised.has(slot) {
      expect is_on and plan(here, seen, time_in(here, slot, 899))?.steps[0].is_on == true
    }

    level = min(level + today.sun, 1000)
  }
}

test "lower needs don't change which of the top need's slots are firm" (
  level: Level,
  asleep_cost: SleepCost,
  sun: Little,
  slot: u8,
  days_ahead: DaysAhead,
  protect_days: Days,
) {
  all = three_needs(asleep_cost, days_ahead, protect_days)
  clinic = Village(all.battery, Timetable([daily("14:00", "15:00")]), 0, days_ahead, protect_days)
  shared = fresh_plan(all, slot, level, [sun; 24])
  alone = fresh_plan(clinic, slot, level, [sun; 24])
  for at, mark in alone.marks {
    if clinic.timetable.need_at(slot + at) is not none { expect shared.marks[at] == mark }
  }
}

// ## Villages of every shape

test "in the weather that a plan counted on, the relay does just what was planned" (seed: u32) {
  set_time_limit(120s)
  var rng = random.new(seed)
  here = random_village(edit rng)
  (start, brightest) = (rng.below(672), rng.below(12))
  forecast = random_forecast(edit rng, brightest)
  var level = rng.below(here.battery.capacity + 1)
  first = fresh_plan(here, start, level, forecast)
  for at, mark in first.marks {
    slot = start + at
    is_on = fresh_plan(here, slot, level, forecast).marks[0] is not :off
    expect is_on == (mark is not :off)
    if is_on {
      expect here.timetable.need_at(slot) is some(rank) and here.can_ever_wake_for(rank)
    }

    level =
      here.battery.level_after(level, is_on, if at == 0 { 0 } else { forecast[slot % 96 / 4] })
  }
}

// The battery may be read as a slot begins, and again as it ends. The relay obeys each new plan.
test "once the relay wakes for a need, higher ones get all their planned and protected slots" (
  seed: u32,
) {
  set_time_limit(120s)
  var rng = random.new(seed)
  here = random_village(edit rng)
  (start, forecast, brightest) = (rng.below(672), random_forecast(edit rng, 24), rng.below(4))
  var level = rng.below(here.battery.capacity + 1)
  var seen = read_at(time_in(here, start), level, forecast), owed = Set<Int>()
  for slot in start..start + (max(here.days_ahead, here.protect_days) + 3) * 96 {
    if rng.below(2) == 0 { seen = read_at(time_in(here, slot), level, forecast) }
    made = plan(here, seen, time_in(here, slot)) else panic("the reading is recent")
    is_on = made.marks[0] is not :off
    if is_on and here.timetable.need_at(slot) is some(rank) {
      for later in slot..slot + made.marks.size {
        if here.timetable.need_at(later) is some(other) and other < rank { owed.add(later) }
      }

      for later in slot..(slot / 96 + 1 + here.protect_days) * 96 {
        if rank > 0 and here.timetable.need_at(later) == 0 { owed.add(later) }
      }
    }

    level = max(level - here.battery.cost(is_on), 0)
    if rng.below(2) == 0 { seen = read_at(time_in(here, slot, 899), level, forecast) }
    if owed.has(slot) {
      expect is_on and plan(here, seen, time_in(here, slot, 899))?.steps[0].is_on == true
    }

    level = min(level + rng.below(brightest + 1), here.battery.capacity)
  }
}

// The relay obeys each new plan, and sleeps if there's none. Its battery is read at any second, and
// the log may stop for days.
test "in any village, a relay that obeys the plans keeps every firm promise" (seed: u32) {
  set_time_limit(120s)
  var rng = random.new(seed)
  here = random_village(edit rng)
  battery = here.battery
  (start, forecast, brightest) = (rng.below(672), random_forecast(edit rng, 24), rng.below(4))
  run_size = (here.days_ahead + 3) * 96
  silent_from = start + rng.below(run_size)
  silent_to = silent_from + rng.below(2) * run_size + rng.below(96)
  var level = rng.below(battery.capacity + 1)
  var seen = read_at(time_in(here, start), level, forecast), promised = Set<Int>()
  for slot in start..start + run_size {
    begins_with = level
    var has_woken = false
    for second in [0, 1 + rng.below(899)] {
      now = time_in(here, slot, second)
      if not silent_from <= slot < silent_to and rng.below(2) == 0 {
        seen = read_at(now, level, forecast)
      }

      made = plan(here, seen, now)
      marks = made?.marks else []
      for at, mark in marks {
        if mark is :firm { promised.add(slot + at) }
      }

      is_on = (marks.first() else :off) is not :off
      expect is_on or not promised.has(slot)
      if seen.latest.at < time_in(here, slot) {
        expect (made?.steps[0].level else 0) <= begins_with
      }

      // The worst time to spend a slot's cost is as soon as it can be.
      if second == 0 { level = max(level - battery.asleep_cost, 0) }
      if is_on and not has_woken {
        level -= battery.awake_cost - battery.asleep_cost
        expect level >= battery.reserve
        has_woken = true
      }

      level = min(level + rng.below(brightest + 1) * rng.below(2), battery.capacity)
    }
  }
}

// ## Changes of the dates

// The dates change now and then, and are laid out afresh each day. The battery may be read as a
// slot begins, and again as it ends. The relay obeys each new plan.
test "through any changes, firm slots come, and between them so do higher needs'" (seed: u32) {
  set_time_limit(120s)
  var rng = random.new(seed)
  weekly = random_village(edit rng)
  (start, forecast, brightest) = (672 + rng.below(672), random_forecast(edit rng, 24), rng.below(4))
  var dates = Dates { entries: random_entries(edit rng, weekly, start) }
  var here = weekly.with_dates(dates, start), level = rng.below(weekly.battery.capacity + 1)
  var seen = read_at(time_in(here, start), level, forecast)
  var promised = Set<Int>()
  var owed = Set<Int>()
  change_every = [8, 96, 1000][rng.below(3)]
  for slot in start..start + (max(here.days_ahead, here.protect_days) + 2) * 96 {
    if slot % 96 == 0 { here = here.with_dates(dates, slot) }
    if rng.below(2) == 0 { seen = read_at(time_in(here, slot), level, forecast) }
    made = plan(here, seen, time_in(here, slot)) else panic("the reading is recent")
    for at, mark in made.marks {
      if mark is :firm { promised.add(slot + at) }
    }

    is_on = made.marks[0] is not :off
    level = max(level - here.battery.cost(is_on), 0)
    if is_on {
      expect level >= here.battery.reserve
      rank = if dates.kept.has(slot) {
        kept_rank
      } else {
        first_to_want(weekly, dates.entries, slot)
      }

      expect rank is not none and rank == rank_at(here, slot)
      for later in slot
          ..slot + calendar.slots_through(max(here.days_ahead, here.protect_days), slot) {
        other = rank_at(here, later) else continue
        is_planned = later < slot + made.marks.size
        is_protected = other == 0 and later / 96 <= slot / 96 + here.protect_days
        if other < (rank else other) and (is_planned or is_protected) { owed.add(later) }
      }
    }

    if rng.below(change_every) == 0 {
      kept = promised.filter(each => each > slot)
      dates = Dates { entries: random_entries(edit rng, weekly, slot), kept, since: slot + 1 }
      here = here.with_dates(dates, slot)
      owed.retain(each => each <= slot)
    }

    if rng.below(2) == 0 { seen = read_at(time_in(here, slot, 899), level, forecast) }
    if promised.has(slot) or owed.has(slot) {
      expect is_on and plan(here, seen, time_in(here, slot, 899))?.steps[0].is_on == true
    }

    level = min(level + rng.below(brightest + 1), here.battery.capacity)
  }
}

// ## The need that each slot counts as

test "a kept slot counts as the need that wants it now, or as none" {
  // Family calls have 24 to 27, lessons have 40 to 47, and the clinic has 56 to 59.
  entries: List<Entry> = [
    Entry {
      rank: 0,
      first_day: 0,
      last_day: 0,
      effect: :extra(daily("10:00", "10:15").times[0].hours()),
    },
    Entry { rank: 2, first_day: 0, last_day: 0, effect: :off },
  ]

  here = three_needs().with_dates(Dates { entries, kept: Set.of([24, 40, 41]), since: 1 }, 0)
  made = fresh_plan(here, 0, 1000)
  expect [24, 25, 40, 41, 42, 56].map(at => made.needs[at]) == [none, none, 0, 1, 1, 0]
}

// The dates may change several times in one slot, and are laid out afresh each day.
test "a slot counts as the first need that wants it, under the dates that it began with" (
  seed: u32,
) {
  set_time_limit(120s)
  var rng = random.new(seed)
  (weekly, start) = (random_village(edit rng), 8 * 96 - 1 - rng.below(8))
  var dates = Dates { entries: random_entries(edit rng, weekly, start) }
  var here = weekly.with_dates(dates, start)
  for slot in start..start + 12 {
    if slot % 96 == 0 { here = here.with_dates(dates, slot) }
    began_with = first_to_want(weekly, dates.entries, slot)
    for _ in 0..rng.below(3) {
      kept = Set.of(List.filled_by(rng.below(24), _ => slot + 1 + rng.below([4, 96][rng.below(2)])))
      dates = Dates { entries: random_entries(edit rng, weekly, slot), kept, since: slot + 1 }
      here = here.with_dates(dates, slot)
    }

    for at, need in fresh_plan(here, slot, 0).needs {
      expect need
        == if at == 0 { began_with } else { first_to_want(weekly, dates.entries, slot + at) }
    }
  }
}
