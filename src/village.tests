import random
import ./calendar { Weekday }
import ./samples {
  clock_time, daily, first_to_want, fresh_plan, random_entries, random_village, rank_at,
  three_needs,
}
import ./timetable { Need, Period }

// Supposes that the relay wakes for this slot, and walks through its planned and protected days in
// the dark. After the planned days, only kept slots and the highest need are served.
fn could_afford(here: Village, slot: Int, rank: Rank, level: Int) -> Bool {
  Battery { reserve, awake_cost, asleep_cost, .. } = here.battery
  cushion = if rank <= 0 { 0 } else { awake_cost + asleep_cost * 96 * here.days_ahead }
  plan_ends = (slot / 96 + 1 + here.days_ahead) * 96
  var left = level - awake_cost
  for later in slot + 1..max(plan_ends, (slot / 96 + 1 + here.protect_days) * 96) {
    need = rank_at(here, later) else rank
    is_served = need < rank and (later < plan_ends or (need <= 0 and rank > 0))
    left -= if is_served { awake_cost } else { asleep_cost }
    if is_served and here.wake_level(later) is some(needed) and left < needed { return false }
    if later == plan_ends - 1 and left < reserve + cushion { return false }
  }

  true
}

test "no need is held back more than it has to be" (seed: u32) {
  set_time_limit(120s)
  var rng = random.new(seed)
  here = random_village(edit rng)
  var served = Set<Rank>()
  for slot in 672..2 * 672 {
    rank = here.timetable.need_at(slot) else continue
    needed = here.wake_level(slot) else panic("a need has a wake level")
    expect could_afford(here, slot, rank, needed) and not could_afford(here, slot, rank, needed - 1)
    if fresh_plan(here, slot, here.battery.capacity).steps[0].is_on { served.add(rank) }
  }

  // The warning at startup names just the needs that a full battery never woke for.
  for rank in 0..5 { expect here.can_ever_wake_for(rank) == served.has(rank) }
}

test "the most ranks, with the largest costs and the longest plan, don't overflow" {
  needs = List.filled_by(672, slot => Need {
    name: "need",
    times: [
      Period {
        from: clock_time(slot % 96),
        to: clock_time(slot % 96 + 1),
        days: [Weekday.all[slot / 96]],
      },
    ],
  })

  most: Energy = 1_000_000_000_000
  battery = Battery { capacity: most, reserve: most, awake_cost: most, asleep_cost: most }
  weekly = Village(battery, Timetable(needs), 0, 7, 14)
  visit = Entry { rank: 0, first_day: 1, last_day: 30, effect: :extra(needs[95].times[0].hours()) }
  here = if each(false, true) { weekly.with_dates(Dates { entries: [visit] }, 0) } else { weekly }
  expect fresh_plan(here, 0, most).marks.all(mark => mark is :off)
}

// ## Dates

test "a dated slot goes to the first need that wants it, and holds back just enough" (seed: u32) {
  set_time_limit(120s)
  var rng = random.new(seed)
  (weekly, today) = (random_village(edit rng), 672 + rng.below(672))
  entries = random_entries(edit rng, weekly, today)
  here = weekly.with_dates(Dates { entries }, today)
  for slot in today - weekly.days_ahead * 96..today + here.slots_planned(today) {
    expect rank_at(here, slot) == first_to_want(weekly, entries, slot)
    rank = rank_at(here, slot) else continue
    needed = here.wake_level(slot) else panic("a need has a wake level")
    expect could_afford(here, slot, rank, needed) and not could_afford(here, slot, rank, needed - 1)
  }
}

test "hours that are given by date wake the relay just as weekly ones do" (seed: u32) {
  set_time_limit(120s)
  var rng = random.new(seed)
  (here, today) = (random_village(edit rng), rng.below(672))
  var needs = copy here.timetable.needs, entries = List<Entry>()

  // Each need's hours are cancelled for centuries, and its first period is then given every day.
  for rank, edit need in needs {
    need.times = [Period { from: need.times[0].from, to: need.times[0].to }]
    off = Entry { rank, first_day: -100_000, last_day: 100_000, effect: :off }
    entries.extend([off, Entry { ..off, effect: :extra(need.times[0].hours()) }])
  }

  dated = here.with_dates(Dates { entries }, today)
  weekly = Village(here.battery, Timetable(needs), here.offset, here.days_ahead, here.protect_days)
  for slot in today - here.days_ahead * 96
      ..today + calendar.slots_through(max(here.days_ahead, here.protect_days), today) {
    expect dated.wake_level(slot) == weekly.wake_level(slot)
  }
}

test "a visit weeks away can matter today, through each rank's look ahead" {
  // Each need looks a week ahead, to the next need up. Only the visit's date differs.
  battery = Battery { capacity: 1000, reserve: 100, awake_cost: 10, asleep_cost: 0 }
  needs = List.filled(4, Need { name: "need", times: [] })
  weekly = Village(battery, Timetable(needs), 0, days_ahead: 7, protect_days: 14)
  (visit_on, expected) = each((28, 170), (29, 160))
  (days, hours) = ([visit_on, 14, 7, 0], daily("09:00", "09:15").times[0].hours())
  entries = List.filled_by(4, rank => Entry {
    rank,
    first_day: days[rank],
    last_day: days[rank],
    effect: :extra(hours),
  })

  expect weekly.with_dates(Dates { entries }, 0).wake_level(36) == expected
}

// ## Changes of the dates

test "a kept slot needs only the reserve and sleep, and every need leaves it firm" {
  // The clinic's last slot is 59, and the plan ends with 191.
  (kept, plain) = (Set.of([70, 71]), three_needs(asleep_cost: 1))
  here = plain.with_dates(Dates { kept, since: 1 }, 0)
  expect [70, 71].map(slot => here.wake_level(slot)) == [100 + 10 + 121, 100 + 10 + 120]
  expect plain.wake_level(59) == 100 + 10 + 132
  expect here.wake_level(59) == 230 + 2 * 10 + 10 + 10
}

test "a change leaves the slot that's under way, and those that an old reading is charged for" (
  seed: u32,
) {
  set_time_limit(120s)
  var rng = random.new(seed)
  (weekly, now) = (random_village(edit rng), 672 + rng.below(672))
  before = weekly.with_dates(Dates { entries: random_entries(edit rng, weekly, now) }, now)
  dates = Dates {
    entries: random_entries(edit rng, weekly, now),
    kept: Set.of(List.filled_by(rng.below(9), _ => now + 1 + rng.below(96))),
    since: now + 1,
  }

  changed = before.with_dates(dates, now)
  tomorrows = changed.with_dates(dates, now + 96)
  for slot in (now / 96 - weekly.days_ahead) * 96..now + weekly.slots_planned(now) {
    if slot >= (now / 96 + 1 - weekly.days_ahead) * 96 {
      expect tomorrows.wake_level(slot) == changed.wake_level(slot)
    }

    if slot <= now {
      expect changed.wake_level(slot) == before.wake_level(slot)
      continue
    }

    wanted = first_to_want(weekly, dates.entries, slot)
    expect rank_at(changed, slot) == if dates.kept.has(slot) { kept_rank } else { wanted }
    rank = rank_at(changed, slot) else continue
    needed = changed.wake_level(slot) else panic("a need has a wake level")
    expect could_afford(changed, slot, rank, needed)
    expect not could_afford(changed, slot, rank, needed - 1)
  }
}
