import random
import ./battery { Battery }
import ./calendar { ClockTime, Days, DaysAhead, Weekday }
import ./timetable { Entry, Need, Period, Timetable, kept_rank }
import ./village { Dates }

fn daily(from: Str, to: Str) -> Need {
  [some(start), some(end)] = [ClockTime.read(from), ClockTime.read(to)] else panic("not a time")
  Need { name: "need", times: [Period { from: start, to: end }] }
}

// Plans today and tomorrow. Clinic calls cost 40 a day, lessons 80 and family calls 40.
fn three_needs(
  asleep_cost: Energy = 0,
  days_ahead: DaysAhead = 1,
  protect_days: Days = 1,
) -> Village {
  battery = Battery { capacity: 1000, reserve: 100, awake_cost: 10, asleep_cost }
  needs = [daily("14:00", "15:00"), daily("10:00", "12:00"), daily("06:00", "07:00")]
  Village(battery, Timetable(needs), 0, days_ahead, protect_days)
}

fn time_in(here: Village, slot: Int, second: Int = 0) -> Moment {
  Moment.from_seconds(slot * 900 + second - here.offset * 60)
}

fn read_at(at: Moment, level: Energy, sun_by_hour: [Energy; 24] = [0; 24]) -> Outlook {
  Outlook { latest: Reading { at, level, charging: 0 }, sun_by_hour }
}

// The plan as this slot begins, from a reading that's taken then.
fn fresh_plan(
  here: Village,
  slot: Int,
  level: Energy,
  sun_by_hour: [Energy; 24] = [0; 24],
) -> Plan {
  now = time_in(here, slot)
  plan(here, read_at(now, level, sun_by_hour), now) else panic("the reading is fresh")
}

// Draws the slots that have a need, a day at a time: F is firm, s needs sunshine, and a dot is off.
fn drawn(level: Energy, sun: Energy) -> Text {
  made = fresh_plan(three_needs(), 0, level, [sun; 24])
  letters: List<Str> = made.marks.map(mark => match mark {
    :firm => "F"
    :sunshine => "s"
    :off => "."
  })

  letters.chunks(96)
    .map(day => [day[24..28], day[40..48], day[56..60]].map(slots => slots.join("")).join(" "))
    .join(" | ")
}

test "a full battery makes everything firm" {
  expect drawn(1000, sun: 0) == "FFFF FFFFFFFF FFFF | FFFF FFFFFFFF FFFF"
}

test "in the dark, a short battery goes to the clinic first, and then to lessons" {
  expect drawn(100, sun: 0) == ".... ........ .... | .... ........ ...."
  expect drawn(180, sun: 0) == ".... ........ FFFF | .... ........ FFFs"
  expect drawn(220, sun: 0) == ".... FFs..... FFFF | .... ........ FFFF"
}

test "forecast sunshine adds slots, but none of them is firm" {
  expect drawn(180, sun: 10) == "ssss ssssssss FFFF | ssss ssssssss FFFs"
  expect drawn(0, sun: 4) == ".... ........ ssss | ssss ssssssss ssss"
}

test "a slot is left off if a day that's planned later would take its energy" {
  // This covers both days' clinic calls and lessons, but tomorrow has to look after the day after.
  expect drawn(350, sun: 0) == ".... FFFFFFFF FFFF | .... FFFs.... FFFF"
}

test "an old reading is charged for what may have been used since" {
  here = three_needs(asleep_cost: 1)
  seen = read_at(time_in(here, 0), 1000, [50; 24])
  expect plan(here, seen, time_in(here, 48))?.steps[0].level == 1000 - 12 * 10 - 36
}

test "a reading lasts until the end of the days that were planned from it" {
  here = three_needs()
  seen = read_at(time_in(here, 50), 1000)
  expect plan(here, seen, time_in(here, 191)) is not none
  expect plan(here, seen, time_in(here, each(49, 192, 100_000_000))) is none
}

test "a plan from yesterday's reading promises nothing on its last day" {
  here = three_needs()
  made = plan(here, read_at(time_in(here, 95), 1000), time_in(here, 96))
    else panic("the reading is recent")
  expect made.marks[56] is :firm and made.marks[96 + 56] is :sunshine
}

type Level = Int where 0 <= it <= 1000
type Little = Int where 0 <= it <= 12
type SleepCost = Int where 0 <= it <= 2
data Weather { sun: Little, is_logged: Bool }

// Runs a relay that obeys each new plan, through the weather over and over. Its battery is read as
// each slot begins, and again as it ends.
test "a relay that obeys the plans keeps every firm promise" (
  start: Level,
  asleep_cost: SleepCost,
  forecast: Little,
  weather: List<Weather>,
) {
  set_time_limit(120s)
  here = three_needs(asleep_cost)
  var level: Int = start
  var seen = read_at(time_in(here, 20), start, [forecast; 24])
  var promised = Set<Int>()
  for slot in 20..192 {
    today = if weather.is_empty() {
      Weather { sun: 0, is_logged: true }
    } else {
      weather[slot % weather.size]
    }

    if today.is_logged { seen = read_at(time_in(here, slot), level, [forecast; 24]) }
    made = plan(here, seen, time_in(here, slot)) else panic("the reading is recent")
    for at, mark in made.marks {
      if mark is :firm { promised.add(slot + at) }
    }

    is_on = made.marks[0] is not :off
    level = max(level - if is_on { 10 } else { asleep_cost }, 0)
    if is_on { expect level >= 100 }
    if today.is_logged { seen = read_at(time_in(here, slot), level, [forecast; 24]) }
    if promised.has(slot) {
      expect is_on and plan(here, seen, time_in(here, slot, 899))?.steps[0].is_on == true
    }

    level = min(level + today.sun, 1000)
  }
}

test "lower needs don't change which of the top need's slots are firm" (
  level: Level,
  asleep_cost: SleepCost,
  sun: Little,
  slot: u8,
  days_ahead: DaysAhead,
  protect_days: Days,
) {
  all = three_needs(asleep_cost, days_ahead, protect_days)
  clinic = Village(all.battery, Timetable([daily("14:00", "15:00")]), 0, days_ahead, protect_days)
  shared = fresh_plan(all, slot, level, [sun; 24])
  alone = fresh_plan(clinic, slot, level, [sun; 24])
  for at, mark in alone.marks {
    if clinic.timetable.need_at(slot + at) is not none { expect shared.marks[at] == mark }
  }
}

// ## Villages of every shape

// Up to five needs, each with up to three periods, which may overlap, run past midnight and skip
// days. The battery is often short.
fn random_village(edit rng: random.Rng) -> Village {
  var needs = List<Need>()
  for _ in 0..=rng.below(5) {
    var times = List<Period>()
    for _ in 0..=rng.below(3) { times.push(random_period(edit rng)) }
    needs.push(Need { name: "need", times })
  }

  days_ahead: DaysAhead = 1 + rng.below(if rng.below(2) == 0 { 2 } else { 7 })
  protect_days: Days = 1 + rng.below(if rng.below(2) == 0 { 4 } else { 14 })
  (reserve, awake_cost) = (rng.below(200), 2 + rng.below(19))
  capacity = reserve + rng.below(150 * awake_cost * days_ahead)
  battery = Battery { capacity, reserve, awake_cost, asleep_cost: rng.below(2 + awake_cost / 10) }
  Village(battery, Timetable(needs), 15 * rng.below(105) - 720, days_ahead, protect_days)
}

fn random_period(edit rng: random.Rng) -> Period {
  var days = List<Weekday>()
  for day in Weekday.all {
    if rng.below(4) > 0 or day is :mon { days.push(day) }
  }

  from = rng.below(96)
  length = 1 + rng.below(if rng.below(8) == 0 { 95 } else { 8 })
  Period { from: clock_time(from), to: clock_time((from + length) % 96), days }
}

// Each hour has its own sunshine, and about half of them have none.
fn random_forecast(edit rng: random.Rng, brightest: Int) -> [Energy; 24] {
  var sun_by_hour = [Energy(0); 24]
  for edit sun in sun_by_hour { sun = rng.below(2) * rng.below(brightest + 1) }
  sun_by_hour
}

fn Village.rank_at(self, slot: Int) -> Rank? { @schedule.demand(slot)?.rank }

fn clock_time(slots: Int) -> ClockTime {
  ClockTime.read("{(slots / 4).zero_pad(2)}:{(slots % 4 * 15).zero_pad(2)}")
    else panic("not a time")
}

test "in the weather that a plan counted on, the relay does just what was planned" (seed: u32) {
  set_time_limit(120s)
  var rng = random.new(seed)
  here = random_village(edit rng)
  (start, brightest) = (rng.below(672), rng.below(12))
  forecast = random_forecast(edit rng, brightest)
  var level = rng.below(here.battery.capacity + 1)
  first = fresh_plan(here, start, level, forecast)
  for at, mark in first.marks {
    slot = start + at
    is_on = fresh_plan(here, slot, level, forecast).marks[0] is not :off
    expect is_on == (mark is not :off)
    if is_on {
      expect here.timetable.need_at(slot) is some(rank) and here.can_ever_wake_for(rank)
    }

    level =
      here.battery.level_after(level, is_on, if at == 0 { 0 } else { forecast[slot % 96 / 4] })
  }
}

// The battery may be read as a slot begins, and again as it ends. The relay obeys each new plan.
test "once the relay wakes for a need, higher ones get all their planned and protected slots" (
  seed: u32,
) {
  set_time_limit(120s)
  var rng = random.new(seed)
  here = random_village(edit rng)
  (start, forecast, brightest) = (rng.below(672), random_forecast(edit rng, 24), rng.below(4))
  var level = rng.below(here.battery.capacity + 1)
  var seen = read_at(time_in(here, start), level, forecast), owed = Set<Int>()
  for slot in start..start + (max(here.days_ahead, here.protect_days) + 3) * 96 {
    if rng.below(2) == 0 { seen = read_at(time_in(here, slot), level, forecast) }
    made = plan(here, seen, time_in(here, slot)) else panic("the reading is recent")
    is_on = made.marks[0] is not :off
    if is_on and here.timetable.need_at(slot) is some(rank) {
      for later in slot..slot + made.marks.size {
        if here.timetable.need_at(later) is some(other) and other < rank { owed.add(later) }
      }

      for later in slot..(slot / 96 + 1 + here.protect_days) * 96 {
        if rank > 0 and here.timetable.need_at(later) == 0 { owed.add(later) }
      }
    }

    level = max(level - here.battery.cost(is_on), 0)
    if rng.below(2) == 0 { seen = read_at(time_in(here, slot, 899), level, forecast) }
    if owed.has(slot) {
      expect is_on and plan(here, seen, time_in(here, slot, 899))?.steps[0].is_on == true
    }

    level = min(level + rng.below(brightest + 1), here.battery.capacity)
  }
}

// The relay obeys each new plan, and sleeps if there's none. Its battery is read at any second, and
// the log may stop for days.
test "in any village, a relay that obeys the plans keeps every firm promise" (seed: u32) {
  set_time_limit(120s)
  var rng = random.new(seed)
  here = random_village(edit rng)
  battery = here.battery
  (start, forecast, brightest) = (rng.below(672), random_forecast(edit rng, 24), rng.below(4))
  run_size = (here.days_ahead + 3) * 96
  silent_from = start + rng.below(run_size)
  silent_to = silent_from + rng.below(2) * run_size + rng.below(96)
  var level = rng.below(battery.capacity + 1)
  var seen = read_at(time_in(here, start), level, forecast), promised = Set<Int>()
  for slot in start..start + run_size {
    begins_with = level
    var has_woken = false
    for second in [0, 1 + rng.below(899)] {
      now = time_in(here, slot, second)
      if not silent_from <= slot < silent_to and rng.below(2) == 0 {
        seen = read_at(now, level, forecast)
      }

      made = plan(here, seen, now)
      marks = made?.marks else []
      for at, mark in marks {
        if mark is :firm { promised.add(slot + at) }
      }

      is_on = (marks.first() else :off) is not :off
      expect is_on or not promised.has(slot)
      if seen.latest.at < time_in(here, slot) {
        expect (made?.steps[0].level else 0) <= begins_with
      }

      // The worst time to spend a slot's cost is as soon as it can be.
      if second == 0 { level = max(level - battery.asleep_cost, 0) }
      if is_on and not has_woken {
        level -= battery.awake_cost - battery.asleep_cost
        expect level >= battery.reserve
        has_woken = true
      }

      level = min(level + rng.below(brightest + 1) * rng.below(2), battery.capacity)
    }
  }
}

// Supposes that the relay wakes for this slot, and walks through its planned and protected days in
// the dark. After the planned days, only kept slots and the highest need are served.
fn could_afford(here: Village, slot: Int, rank: Rank, level: Int) -> Bool {
  Battery { reserve, awake_cost, asleep_cost, .. } = here.battery
  cushion = if rank <= 0 { 0 } else { awake_cost + asleep_cost * 96 * here.days_ahead }
  plan_ends = (slot / 96 + 1 + here.days_ahead) * 96
  var left = level - awake_cost
  for later in slot + 1..max(plan_ends, (slot / 96 + 1 + here.protect_days) * 96) {
    need = here.rank_at(later) else rank
    is_served = need < rank and (later < plan_ends or (need <= 0 and rank > 0))
    left -= if is_served { awake_cost } else { asleep_cost }
    if is_served and here.wake_level(later) is some(needed) and left < needed { return false }
    if later == plan_ends - 1 and left < reserve + cushion { return false }
  }

  true
}

test "no need is held back more than it has to be" (seed: u32) {
  set_time_limit(120s)
  var rng = random.new(seed)
  here = random_village(edit rng)
  var served = Set<Rank>()
  for slot in 672..2 * 672 {
    rank = here.timetable.need_at(slot) else continue
    needed = here.wake_level(slot) else panic("a need has a wake level")
    expect could_afford(here, slot, rank, needed) and not could_afford(here, slot, rank, needed - 1)
    if fresh_plan(here, slot, here.battery.capacity).steps[0].is_on { served.add(rank) }
  }

  // The warning at startup names just the needs that a full battery never woke for.
  for rank in 0..5 { expect here.can_ever_wake_for(rank) == served.has(rank) }
}

test "the most ranks, with the largest costs and the longest plan, don't overflow" {
  needs = List.filled_by(672, slot => Need {
    name: "need",
    times: [
      Period {
        from: clock_time(slot % 96),
        to: clock_time(slot % 96 + 1),
        days: [Weekday.all[slot / 96]],
      },
    ],
  })

  most: Energy = 1_000_000_000_000
  battery = Battery { capacity: most, reserve: most, awake_cost: most, asleep_cost: most }
  weekly = Village(battery, Timetable(needs), 0, 7, 14)
  visit = Entry { rank: 0, first_day: 1, last_day: 30, hours: needs[95].times[0] }
  here = if each(false, true) { weekly.with_dates(Dates { entries: [visit] }, 0) } else { weekly }
  expect fresh_plan(here, 0, most).marks.all(mark => mark is :off)
}

// ## Villages of every shape, with dates

// Up to five entries, from a little before this slot's day. Some run for centuries.
fn random_entries(edit rng: random.Rng, here: Village, slot: Int) -> List<Entry> {
  var entries = List<Entry>()
  for _ in 0..rng.below(6) {
    first_day = slot / 96 - 2 + rng.below(if rng.below(3) == 0 { 60 } else { 5 })
    last_day = first_day + [0, 0, 1, rng.below(20), 100_000][rng.below(5)]
    period = random_period(edit rng)
    hours = if rng.below(2) == 0 { Period { from: period.from, to: period.to } } else { none }
    entries.push(Entry { rank: rng.below(here.timetable.needs.size), first_day, last_day, hours })
  }

  entries
}

// Looks back from the slot for a period that's still running, need by need.
fn first_to_want(here: Village, entries: [Entry], slot: Int) -> Rank? {
  for rank, need in here.timetable.needs {
    for day in [slot.floor_div(96), slot.floor_div(96) - 1] {
      own = entries.filter(entry => entry.rank == rank and entry.first_day <= day <= entry.last_day)
      weekday = Weekday.all[(day + 4).floor_mod(7)]
      is_off = own.any(entry => entry.hours is none)
      weekly = need.times.filter(period => period.days.has(weekday) and not is_off)
      for period in weekly + own.filter_map(entry => entry.hours) {
        length = (period.to.slots - period.from.slots + 95) % 96 + 1
        if 0 <= slot - day * 96 - period.from.slots < length { return rank }
      }
    }
  }

  none
}

test "a dated slot goes to the first need that wants it, and holds back just enough" (seed: u32) {
  set_time_limit(120s)
  var rng = random.new(seed)
  (weekly, today) = (random_village(edit rng), 672 + rng.below(672))
  entries = random_entries(edit rng, weekly, today)
  here = weekly.with_dates(Dates { entries }, today)
  for slot in today - weekly.days_ahead * 96..today + here.slots_planned(today) {
    expect here.rank_at(slot) == first_to_want(weekly, entries, slot)
    rank = here.rank_at(slot) else continue
    needed = here.wake_level(slot) else panic("a need has a wake level")
    expect could_afford(here, slot, rank, needed) and not could_afford(here, slot, rank, needed - 1)
  }
}

test "hours that are given by date wake the relay just as weekly ones do" (seed: u32) {
  set_time_limit(120s)
  var rng = random.new(seed)
  (here, today) = (random_village(edit rng), rng.below(672))
  var needs = copy here.timetable.needs, entries = List<Entry>()

  // Each need's hours are cancelled for centuries, and its first period is then given every day.
  for rank, edit need in needs {
    need.times = [Period { from: need.times[0].from, to: need.times[0].to }]
    off = Entry { rank, first_day: -100_000, last_day: 100_000, hours: none }
    entries.extend([off, Entry { ..off, hours: need.times[0] }])
  }

  dated = here.with_dates(Dates { entries }, today)
  weekly = Village(here.battery, Timetable(needs), here.offset, here.days_ahead, here.protect_days)
  for slot in today - here.days_ahead * 96
      ..today + calendar.slots_through(max(here.days_ahead, here.protect_days), today) {
    expect dated.wake_level(slot) == weekly.wake_level(slot)
  }
}

test "a visit weeks away can matter today, through each rank's look ahead" {
  // Each need looks a week ahead, to the next need up. Only the visit's date differs.
  battery = Battery { capacity: 1000, reserve: 100, awake_cost: 10, asleep_cost: 0 }
  needs = List.filled(4, Need { name: "need", times: [] })
  weekly = Village(battery, Timetable(needs), 0, days_ahead: 7, protect_days: 14)
  (visit_on, expected) = each((28, 170), (29, 160))
  (days, hours) = ([visit_on, 14, 7, 0], daily("09:00", "09:15").times[0])
  entries =
    List.filled_by(4, rank => Entry { rank, first_day: days[rank], last_day: days[rank], hours })
  expect weekly.with_dates(Dates { entries }, 0).wake_level(36) == expected
}

// ## Changes of the dates

test "a kept slot needs only the reserve and sleep, and every need leaves it firm" {
  // The clinic's last slot is 59, and the plan ends with 191.
  (kept, plain) = (Set.of([70, 71]), three_needs(asleep_cost: 1))
  here = plain.with_dates(Dates { kept, since: 1 }, 0)
  expect [70, 71].map(slot => here.wake_level(slot)) == [100 + 10 + 121, 100 + 10 + 120]
  expect plain.wake_level(59) == 100 + 10 + 132
  expect here.wake_level(59) == 230 + 2 * 10 + 10 + 10
}

test "a change leaves the slot that's under way, and those that an old reading is charged for" (
  seed: u32,
) {
  set_time_limit(120s)
  var rng = random.new(seed)
  (weekly, now) = (random_village(edit rng), 672 + rng.below(672))
  before = weekly.with_dates(Dates { entries: random_entries(edit rng, weekly, now) }, now)
  dates = Dates {
    entries: random_entries(edit rng, weekly, now),
    kept: Set.of(List.filled_by(rng.below(9), _ => now + 1 + rng.below(96))),
    since: now + 1,
  }

  changed = before.with_dates(dates, now)
  tomorrows = changed.with_dates(dates, now + 96)
  for slot in (now / 96 - weekly.days_ahead) * 96..now + weekly.slots_planned(now) {
    if slot >= (now / 96 + 1 - weekly.days_ahead) * 96 {
      expect tomorrows.wake_level(slot) == changed.wake_level(slot)
    }

    if slot <= now {
      expect changed.wake_level(slot) == before.wake_level(slot)
      continue
    }

    wanted = first_to_want(weekly, dates.entries, slot)
    expect changed.rank_at(slot) == if dates.kept.has(slot) { kept_rank } else { wanted }
    rank = changed.rank_at(slot) else continue
    needed = changed.wake_level(slot) else panic("a need has a wake level")
    expect could_afford(changed, slot, rank, needed)
    expect not could_afford(changed, slot, rank, needed - 1)
  }
}

// The dates change now and then, and are laid out afresh each day. The battery may be read as a
// slot begins, and again as it ends. The relay obeys each new plan.
test "through any changes, firm slots come, and between them so do higher needs'" (seed: u32) {
  set_time_limit(120s)
  var rng = random.new(seed)
  weekly = random_village(edit rng)
  (start, forecast, brightest) = (672 + rng.below(672), random_forecast(edit rng, 24), rng.below(4))
  var dates = Dates { entries: random_entries(edit rng, weekly, start) }
  var here = weekly.with_dates(dates, start), level = rng.below(weekly.battery.capacity + 1)
  var seen = read_at(time_in(here, start), level, forecast)
  var promised = Set<Int>()
  var owed = Set<Int>()
  change_every = [8, 96, 1000][rng.below(3)]
  for slot in start..start + (max(here.days_ahead, here.protect_days) + 2) * 96 {
    if slot % 96 == 0 { here = here.with_dates(dates, slot) }
    if rng.below(2) == 0 { seen = read_at(time_in(here, slot), level, forecast) }
    made = plan(here, seen, time_in(here, slot)) else panic("the reading is recent")
    for at, mark in made.marks {
      if mark is :firm { promised.add(slot + at) }
    }

    is_on = made.marks[0] is not :off
    level = max(level - here.battery.cost(is_on), 0)
    if is_on {
      expect level >= here.battery.reserve
      rank = if dates.kept.has(slot) {
        kept_rank
      } else {
        first_to_want(weekly, dates.entries, slot)
      }

      expect rank is not none and rank == here.rank_at(slot)
      for later in slot
          ..slot + calendar.slots_through(max(here.days_ahead, here.protect_days), slot) {
        other = here.rank_at(later) else continue
        is_planned = later < slot + made.marks.size
        is_protected = other == 0 and later / 96 <= slot / 96 + here.protect_days
        if other < (rank else other) and (is_planned or is_protected) { owed.add(later) }
      }
    }

    if rng.below(change_every) == 0 {
      kept = promised.filter(each => each > slot)
      dates = Dates { entries: random_entries(edit rng, weekly, slot), kept, since: slot + 1 }
      here = here.with_dates(dates, slot)
      owed.retain(each => each <= slot)
    }

    if rng.below(2) == 0 { seen = read_at(time_in(here, slot, 899), level, forecast) }
    if promised.has(slot) or owed.has(slot) {
      expect is_on and plan(here, seen, time_in(here, slot, 899))?.steps[0].is_on == true
    }

    level = min(level + rng.below(brightest + 1), here.battery.capacity)
  }
}

// ## The need that each slot counts as

test "a kept slot counts as the need that wants it now, or as none" {
  // Family calls have 24 to 27, lessons have 40 to 47, and the clinic has 56 to 59.
  entries: List<Entry> = [
    Entry { rank: 0, first_day: 0, last_day: 0, hours: daily("10:00", "10:15").times[0] },
    Entry { rank: 2, first_day: 0, last_day: 0, hours: none },
  ]

  here = three_needs().with_dates(Dates { entries, kept: Set.of([24, 40, 41]), since: 1 }, 0)
  made = fresh_plan(here, 0, 1000)
  expect [24, 25, 40, 41, 42, 56].map(at => made.needs[at]) == [none, none, 0, 1, 1, 0]
}

// The dates may change several times in one slot, and are laid out afresh each day.
test "a slot counts as the first need that wants it, under the dates that it began with" (
  seed: u32,
) {
  set_time_limit(120s)
  var rng = random.new(seed)
  (weekly, start) = (random_village(edit rng), 8 * 96 - 1 - rng.below(8))
  var dates = Dates { entries: random_entries(edit rng, weekly, start) }
  var here = weekly.with_dates(dates, start)
  for slot in start..start + 12 {
    if slot % 96 == 0 { here = here.with_dates(dates, slot) }
    began_with = first_to_want(weekly, dates.entries, slot)
    for _ in 0..rng.below(3) {
      kept = Set.of(List.filled_by(rng.below(24), _ => slot + 1 + rng.below([4, 96][rng.below(2)])))
      dates = Dates { entries: random_entries(edit rng, weekly, slot), kept, since: slot + 1 }
      here = here.with_dates(dates, slot)
    }

    for at, need in fresh_plan(here, slot, 0).needs {
      expect need
        == if at == 0 { began_with } else { first_to_want(weekly, dates.entries, slot + at) }
    }
  }
}
