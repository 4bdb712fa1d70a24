// Works out the level that it takes to wake for each slot.
//
// The relay wakes for a need only if, with no more sunshine, every planned slot of a higher need
// would then be firm. When such a slot comes, it looks ahead over its own planned days, which may
// reach further. So each need's wake levels are built on those of the needs above it.
//
// The same goes for the highest need's slots in the protected days, which may reach past the plan.
// Kept slots rank above them all, so the highest need leaves those firm.
import ./battery { Battery, Energy }
import ./calendar {
  Days, DaysAhead, Slot, slot_of_week, slots_per_day, slots_per_week, slots_through,
}
import ./firmness { worst_at }
import ./rationing { Step, follows_rule }
import ./timetable { Rank, Timetable }

part proofs/priority

// Every need but the highest leaves `cushion` in the battery at the end of the planned days, and
// enough for the highest need's slots in the protected days.
pub data Budget { battery: Battery, cushion: Size, protect_days: Days }

// A slot's need, and the level that it takes to wake for it. A slot that nobody needs has none.
pub data Demand { rank: Rank, wake_level: Int }

// The demand for every slot. Those that aren't in `past` or `dated` are as in the ordinary week.
pub data Schedule {
  week: List<Demand?>,  // begins with slot 0
  start: Slot = 0,
  past: List<Demand?> = [],   // ends before `start`, and is from before the dates last changed
  dated: List<Demand?> = [],  // begins with `start`
} where week.size == slots_per_week

pub fn Schedule.demand(self, slot: Int) -> Demand? {
  claim result == demand_at(self, slot)

  if @start - @past.size <= slot < @start { return @past[@past.size + slot - @start] }
  if @start <= slot < @start + @dated.size { return @dated[slot - @start] }
  @week[slot_of_week(slot)]
}

// A demand for each slot of the ordinary week.
pub fn weekly_demands(
  budget: Budget,
  timetable: Timetable,
  days_ahead: DaysAhead,
) -> List<Demand?> {
  claim is_weekly(budget, timetable, days_ahead, result)

  needs = List.filled_by(slots_per_week, slot => timetable.need_at(slot))
  lowest = needs.map(need => need else 0).max() else 0
  var week = List<Demand?>.filled(slots_per_week, none)
  for rank in 0..lowest + 1 {
    // The needs above this rank have their final wake levels, and the rest have none yet.
    invariant is_settled_week(budget, days_ahead, week)
    invariant every slot in 0..slots_per_week {
      week[slot]?.rank == if outranks(needs[slot], rank) { needs[slot] } else { none }
    }

    next: List<Demand?> = List.filled_by(slots_per_week, slot => if needs[slot] == rank {
      planned = week_through(week, days_ahead, slot)[1..]
      protected = week_through(week, budget.protect_days, slot)[1..]
      Demand { rank, wake_level: wake_level(budget, rank, planned, protected) }
    } else {
      week[slot]
    })

    prove every slot in 0..slots_per_week {
      if next[slot] is some(demand) {
        demand.wake_level
          == wake_level_in(budget, days_ahead, Schedule { week: next }, demand.rank, slot)
      }
    } by {
      if next[slot] is some(demand) {
        same_wake_level(
          budget,
          days_ahead,
          Schedule { week },
          Schedule { week: next },
          demand.rank,
          slot,
        )
      }
    }

    week = next
  }

  week
}

// The ordinary week's demands, from `slot` to the midnight that ends this many days after its own.
fn week_through(week: List<Demand?>, days: Days, slot: Int) -> List<Demand?> {
  require week.size == slots_per_week
  claim result == demands_through(Schedule { week }, days, slot)

  List.filled_by(slots_through(days, slot), at => week[slot_of_week(slot + at)])
}

// The schedule for these needs, which begin with `start`. The ordinary week follows them.
pub fn dated_schedule(
  budget: Budget,
  days_ahead: DaysAhead,
  take week: List<Demand?>,
  take past: List<Demand?>,
  start: Slot,
  needs: [Rank?],
) -> Schedule {
  require week.size == slots_per_week
  claim result.week == week and result.past == past and result.start == start
  claim result.dated.size == needs.size
  claim every at in 0..needs.size { result.dated[at]?.rank == needs[at] }
  claim every slot in start..start + needs.size { is_settled_at(budget, days_ahead, result, slot) }

  // A slot's wake level is built on later slots alone, so they're worked out from the last one
  // back.
  looked_at = (max(days_ahead, budget.protect_days) + 1) * slots_per_day
  var demands = List.filled_by(needs.size + looked_at, at => week[slot_of_week(start + at)])
  for at, need in reverse needs {
    invariant every later in at..needs.size {
      demands[later]?.rank == needs[later]
        and follows_from(budget, days_ahead, demands, start, later)
    }

    demands[at] = if need is some(rank) {
      planned = demands[at + 1..at + slots_through(days_ahead, start + at)]
      protected = demands[at + 1..at + slots_through(budget.protect_days, start + at)]
      Demand { rank, wake_level: wake_level(budget, rank, planned, protected) }
    } else {
      none
    }
  }

  spec with_the_week = demands
  demands.truncate(needs.size)
  schedule = Schedule { week, start, past, dated: demands }
  prove every slot in start..start + needs.size {
    is_settled_at(budget, days_ahead, schedule, slot)
  } by {
    settles(budget, days_ahead, schedule, with_the_week, slot - start)
  }

  schedule
}

// The level that it takes to wake for a need of this rank, given the later slots of its planned
// days and of its protected days.
pub fn wake_level(budget: Budget, rank: Rank, planned: [Demand?], protected: [Demand?]) -> Int {
  held_back = max(
    held_for_plan(budget, rank, planned),
    if rank > 0 { held_for_highest(budget.battery, protected) } else { 0 },
  )
  held_back + budget.battery.awake_cost
}

fn held_for_plan(budget: Budget, rank: Rank, later: [Demand?]) -> Int {
  claim result == upkeep(budget, rank, later)

  battery = budget.battery
  var held_back: Int = battery.reserve + if rank > 0 { budget.cushion } else { 0 }
  for demand in reverse later {
    if demand is some(higher) and higher.rank < rank {
      // To be firm, it needs its own cost in hand on top of its wake level.
      held_back = max(held_back, higher.wake_level) + battery.awake_cost
    } else {
      held_back += battery.asleep_cost
    }
  }

  held_back
}

// Nothing is held back for the time after the highest need's last slot, beyond what that slot's own
// wake level has. Kept slots count as its own, since the relay will wake for them on the way.
fn held_for_highest(battery: Battery, later: [Demand?]) -> Int {
  claim result == protection(battery, later)

  var held_back = 0
  for demand in reverse later {
    if demand is some(highest) and highest.rank <= 0 {
      held_back = max(held_back, highest.wake_level) + battery.awake_cost
    } else if held_back > 0 {
      held_back += battery.asleep_cost
    }
  }

  held_back
}

// Protecting no more days than are planned holds nothing more back.
pub proof fn few_protected_days_change_nothing(
  budget: Budget,
  days_ahead: DaysAhead,
  schedule: Schedule,
  rank: Rank,
  slot: Int,
) {
  require budget.protect_days <= days_ahead
  claim wake_level_in(budget, days_ahead, schedule, rank, slot)
    == budget.battery.awake_cost
      + upkeep(budget, rank, demands_through(schedule, days_ahead, slot)[1..])

  if rank > 0 {
    protected = demands_through(schedule, budget.protect_days, slot)[1..]
    plan_covers_protection(
      budget,
      rank,
      protected,
      demands_through(schedule, days_ahead, slot)[1..],
    )
  }
}

// ## The terms that the claims use

pub spec fn outranks(need: Rank?, rank: Int) -> Bool { need is some(other) and other < rank }

// What a need of this rank leaves in the battery for these slots.
pub spec fn upkeep(budget: Budget, rank: Int, demands: [Demand?]) -> Int {
  claim result >= budget.battery.reserve + budget.battery.asleep_cost * demands.size

  battery = budget.battery
  if demands.size == 0 {
    return battery.reserve + if rank > 0 { budget.cushion } else { 0 }
  }

  rest = upkeep(budget, rank, demands[1..])
  if demands[0] is some(higher) and higher.rank < rank {
    max(rest, higher.wake_level) + battery.awake_cost
  } else {
    rest + battery.asleep_cost
  }
}

// What makes the kept slots and the highest need's firm, if the relay sleeps through the others.
pub spec fn protection(battery: Battery, demands: [Demand?]) -> Int {
  claim result >= 0

  if demands.size == 0 { return 0 }
  rest = protection(battery, demands[1..])
  if demands[0] is some(highest) and highest.rank <= 0 {
    max(rest, highest.wake_level) + battery.awake_cost
  } else if rest > 0 {
    rest + battery.asleep_cost
  } else {
    0
  }
}

pub spec fn demand_at(schedule: Schedule, slot: Int) -> Demand? {
  at = slot - schedule.start
  if -schedule.past.size <= at < 0 { return schedule.past[schedule.past.size + at] }
  if 0 <= at < schedule.dated.size { return schedule.dated[at] }
  schedule.week[slot.floor_mod(slots_per_week)]
}

// The demands from `slot` to the midnight that ends this many days after its own.
pub spec fn demands_through(schedule: Schedule, days: Days, slot: Int) -> [Demand?] {
  size = (days + 1) * 96 - slot.floor_mod(96)
  range_list(0, size).map(at => demand_at(schedule, slot + at))
}

pub spec fn wake_level_in(
  budget: Budget,
  days_ahead: DaysAhead,
  schedule: Schedule,
  rank: Int,
  slot: Int,
) -> Int {
  for_plan = upkeep(budget, rank, demands_through(schedule, days_ahead, slot)[1..])
  for_highest =
    protection(budget.battery, demands_through(schedule, budget.protect_days, slot)[1..])
  budget.battery.awake_cost + if rank > 0 { max(for_plan, for_highest) } else { for_plan }
}

// The slot's wake level is just what the later slots call for.
pub spec fn is_settled_at(
  budget: Budget,
  days_ahead: DaysAhead,
  schedule: Schedule,
  slot: Int,
) -> Bool {
  if demand_at(schedule, slot) is some(demand) {
    demand.wake_level == wake_level_in(budget, days_ahead, schedule, demand.rank, slot)
  } else {
    true
  }
}

// The same, of a list that begins with `start`.
spec fn follows_from(
  budget: Budget,
  days_ahead: DaysAhead,
  demands: [Demand?],
  start: Int,
  at: Int,
) -> Bool {
  today_ends = at + 96 - (start + at).floor_mod(96)
  0 <= at
    and today_ends + max(days_ahead, budget.protect_days) * 96 <= demands.size
    and if demands[at] is some(demand) {
      for_plan = upkeep(budget, demand.rank, demands[at + 1..today_ends + days_ahead * 96])
      for_highest =
        protection(budget.battery, demands[at + 1..today_ends + budget.protect_days * 96])
      demand.wake_level
        == budget.battery.awake_cost
          + if demand.rank > 0 { max(for_plan, for_highest) } else { for_plan }
    }
}

pub spec fn is_settled_week(budget: Budget, days_ahead: DaysAhead, week: List<Demand?>) -> Bool {
  week.size == slots_per_week and every slot in 0..slots_per_week {
    is_settled_at(budget, days_ahead, Schedule { week }, slot)
  }
}

pub spec fn is_settled(budget: Budget, days_ahead: DaysAhead, schedule: Schedule) -> Bool {
  is_settled_week(budget, days_ahead, schedule.week)
    and every slot in schedule.start..schedule.start + schedule.dated.size {
      is_settled_at(budget, days_ahead, schedule, slot)
    }
}

// Earlier slots weren't worked out with the dated ones in mind.
pub spec fn Schedule.applies_from(self, slot: Int) -> Bool { slot >= @start or @is_ordinary() }

pub spec fn Schedule.is_ordinary(self) -> Bool { @past.is_empty() and @dated.is_empty() }

pub spec fn is_weekly(
  budget: Budget,
  timetable: Timetable,
  days_ahead: DaysAhead,
  week: List<Demand?>,
) -> Bool {
  is_settled_week(budget, days_ahead, week)
    and every slot in 0..slots_per_week { week[slot]?.rank == timetable.need_at(slot) }
}
