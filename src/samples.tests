// Villages and readings for the tests of the village and of the planner.
import random
import ./battery { Battery, Energy }
import ./calendar { ClockTime, Days, DaysAhead, Weekday }
import ./planner { Plan, plan }
import ./readings { Outlook, Reading }
import ./timetable { Effect, Entry, Need, Period, Rank, Timetable }
import ./village { Village }

pub fn clock_time(slots: Int) -> ClockTime {
  ClockTime.read("{(slots / 4).zero_pad(2)}:{(slots % 4 * 15).zero_pad(2)}")
    else panic("not a time")
}

pub fn daily(from: Str, to: Str) -> Need {
  [some(start), some(end)] = [ClockTime.read(from), ClockTime.read(to)] else panic("not a time")
  Need { name: "need", times: [Period { from: start, to: end }] }
}

// Plans today and tomorrow. Clinic calls cost 40 a day, lessons 80 and family calls 40.
pub fn three_needs(
  asleep_cost: Energy = 0,
  days_ahead: DaysAhead = 1,
  protect_days: Days = 1,
) -> Village {
  battery = Battery { capacity: 1000, reserve: 100, awake_cost: 10, asleep_cost }
  needs = [daily("14:00", "15:00"), daily("10:00", "12:00"), daily("06:00", "07:00")]
  Village(battery, Timetable(needs), 0, days_ahead, protect_days)
}

pub fn time_in(here: Village, slot: Int, second: Int = 0) -> Moment {
  Moment.from_seconds(slot * 900 + second - here.offset * 60)
}

pub fn read_at(at: Moment, level: Energy, sun_by_hour: [Energy; 24] = [0; 24]) -> Outlook {
  Outlook { latest: Reading { at, level, charging: 0 }, sun_by_hour }
}

// The plan as this slot begins, from a reading that's taken then.
pub fn fresh_plan(
  here: Village,
  slot: Int,
  level: Energy,
  sun_by_hour: [Energy; 24] = [0; 24],
) -> Plan {
  now = time_in(here, slot)
  plan(here, read_at(now, level, sun_by_hour), now) else panic("the reading is fresh")
}

pub fn rank_at(here: Village, slot: Int) -> Rank? { here.schedule.demand(slot)?.rank }

// ## Villages of every shape

// Up to five needs, each with up to three periods, which may overlap, run past midnight and skip
// days. The battery is often short.
pub fn random_village(edit rng: random.Rng) -> Village {
  var needs = List<Need>()
  for _ in 0..=rng.below(5) {
    var times = List<Period>()
    for _ in 0..=rng.below(3) { times.push(random_period(edit rng)) }
    needs.push(Need { name: "need", times })
  }

  days_ahead: DaysAhead = 1 + rng.below(if rng.below(2) == 0 { 2 } else { 7 })
  protect_days: Days = 1 + rng.below(if rng.below(2) == 0 { 4 } else { 14 })
  (reserve, awake_cost) = (rng.below(200), 2 + rng.below(19))
  capacity = reserve + rng.below(150 * awake_cost * days_ahead)
  battery = Battery { capacity, reserve, awake_cost, asleep_cost: rng.below(2 + awake_cost / 10) }
  Village(battery, Timetable(needs), 15 * rng.below(105) - 720, days_ahead, protect_days)
}

fn random_period(edit rng: random.Rng) -> Period {
  var days = List<Weekday>()
  for day in Weekday.all {
    if rng.below(4) > 0 or day is :mon { days.push(day) }
  }

  from = rng.below(96)
  length = 1 + rng.below(if rng.below(8) == 0 { 95 } else { 8 })
  Period { from: clock_time(from), to: clock_time((from + length) % 96), days }
}

// Each hour has its own sunshine, and about half of them have none.
pub fn random_forecast(edit rng: random.Rng, brightest: Int) -> [Energy; 24] {
  var sun_by_hour = [Energy(0); 24]
  for edit sun in sun_by_hour { sun = rng.below(2) * rng.below(brightest + 1) }
  sun_by_hour
}

// Up to five entries, from a little before this slot's day. Some run for centuries.
pub fn random_entries(edit rng: random.Rng, here: Village, slot: Int) -> List<Entry> {
  var entries = List<Entry>()
  for _ in 0..rng.below(6) {
    first_day = slot / 96 - 2 + rng.below(if rng.below(3) == 0 { 60 } else { 5 })
    last_day = first_day + [0, 0, 1, rng.below(20), 100_000][rng.below(5)]
    period = random_period(edit rng)
    effect: Effect = if rng.below(2) == 0 { :extra(period.hours()) } else { :off }
    entries.push(Entry { rank: rng.below(here.timetable.needs.size), first_day, last_day, effect })
  }

  entries
}

// A slow model of the dates. It looks back from the slot for a period that's still running, need by
// need.
pub fn first_to_want(here: Village, entries: [Entry], slot: Int) -> Rank? {
  for rank, need in here.timetable.needs {
    for day in [slot.floor_div(96), slot.floor_div(96) - 1] {
      own = entries.filter(entry => entry.rank == rank and entry.first_day <= day <= entry.last_day)
      weekday = Weekday.all[(day + 4).floor_mod(7)]
      is_off = own.any(entry => entry.effect is :off)
      weekly = need.times.filter(period => period.days.has(weekday) and not is_off)
      var times = weekly.map(period => (period.from.slots, period.to.slots))
      for entry in own {
        if entry.effect is :extra(hours) { times.push((hours.from.slots, hours.to.slots)) }
      }

      for (from, to) in times {
        length = (to - from + 95) % 96 + 1
        if 0 <= slot - day * 96 - from < length { return rank }
      }
    }
  }

  none
}
