part of priority

// The two lists have the same demands for the needs above `rank`.
pub spec fn match_above(rank: Int, demands: [Demand?], others: [Demand?]) -> Bool {
  demands.size == others.size and every at in 0..demands.size {
    if outranks(demands[at]?.rank, rank) or outranks(others[at]?.rank, rank) {
      demands[at] == others[at]
    }
  }
}

// A lower need, or a longer plan, leaves at least as much.
pub proof fn leaves_more(
  budget: Budget,
  rank: Int,
  demands: [Demand?],
  lower: Int,
  longer: [Demand?],
) {
  require rank <= lower, demands.size <= longer.size
  require every at in 0..demands.size {
    if outranks(demands[at]?.rank, rank) { demands[at] == longer[at] }
  }

  claim upkeep(budget, rank, demands) <= upkeep(budget, lower, longer)
  decreases longer.size

  if demands.size > 0 {
    leaves_more(budget, rank, demands[1..], lower, longer[1..])
  } else if longer.size > 0 {
    leaves_more(budget, rank, demands, lower, longer[1..])
  }
}

pub proof fn nothing_outranks_kept(budget: Budget, demands: [Demand?]) {
  claim upkeep(budget, timetable.kept_rank, demands)
    == budget.battery.reserve + budget.battery.asleep_cost * demands.size
}

// More days hold back at least as much for the highest need.
proof fn protects_more(battery: Battery, demands: [Demand?], longer: [Demand?]) {
  require demands.size <= longer.size
  require every at in 0..demands.size {
    if outranks(demands[at]?.rank, 1) { demands[at] == longer[at] }
  }

  claim protection(battery, demands) <= protection(battery, longer)
  decreases demands.size

  if demands.size > 0 { protects_more(battery, demands[1..], longer[1..]) }
}

// Over the same days or fewer, the highest need's protection asks no more than the plan does.
proof fn plan_covers_protection(
  budget: Budget,
  rank: Int,
  protected: [Demand?],
  planned: [Demand?],
) {
  require rank > 0, protected.size <= planned.size
  require every at in 0..protected.size { protected[at] == planned[at] }
  claim protection(budget.battery, protected) <= upkeep(budget, rank, planned)
  decreases protected.size

  if protected.size > 0 {
    plan_covers_protection(budget, rank, protected[1..], planned[1..])
  }
}

proof fn same_wake_level(
  budget: Budget,
  days_ahead: DaysAhead,
  schedule: Schedule,
  other: Schedule,
  rank: Int,
  slot: Int,
) {
  require match_above(
    rank,
    demands_through(schedule, days_ahead, slot)[1..],
    demands_through(other, days_ahead, slot)[1..],
  )
  require if rank > 0 {
    match_above(
      1,
      demands_through(schedule, budget.protect_days, slot)[1..],
      demands_through(other, budget.protect_days, slot)[1..],
    )
  }

  claim wake_level_in(budget, days_ahead, schedule, rank, slot)
    == wake_level_in(budget, days_ahead, other, rank, slot)

  later = demands_through(schedule, days_ahead, slot)[1..]
  other_later = demands_through(other, days_ahead, slot)[1..]

  // Each leaves at least as much as the other.
  leaves_more(budget, rank, later, rank, other_later)
  leaves_more(budget, rank, other_later, rank, later)  // and the other way round
  if rank > 0 {
    protected = demands_through(schedule, budget.protect_days, slot)[1..]
    other_protected = demands_through(other, budget.protect_days, slot)[1..]

    // Likewise, each holds back at least as much for the highest need.
    protects_more(budget.battery, protected, other_protected)
    protects_more(budget.battery, other_protected, protected)  // the other way round
  }
}

// A list of a schedule's demands can stand for the schedule.
proof fn settles(
  budget: Budget,
  days_ahead: DaysAhead,
  schedule: Schedule,
  demands: [Demand?],
  at: Int,
) {
  require every each in 0..demands.size {
    demands[each] == demand_at(schedule, schedule.start + each)
  }

  require follows_from(budget, days_ahead, demands, schedule.start, at)
  claim is_settled_at(budget, days_ahead, schedule, schedule.start + at)
}

// The same later slots call for the same wake level.
pub proof fn settles_alike(
  budget: Budget,
  days_ahead: DaysAhead,
  schedule: Schedule,
  slot: Int,
  other: Schedule,
  other_slot: Int,
) {
  require slot.floor_mod(96) == other_slot.floor_mod(96)
  require every at in 0..15 * 96 {
    demand_at(schedule, slot + at) == demand_at(other, other_slot + at)
  }

  claim is_settled_at(budget, days_ahead, schedule, slot)
    == is_settled_at(budget, days_ahead, other, other_slot)
}

// Past its dated slots, a schedule is as settled as the ordinary week.
pub proof fn stays_settled(budget: Budget, days_ahead: DaysAhead, schedule: Schedule, slot: Int) {
  require is_settled(budget, days_ahead, schedule), schedule.applies_from(slot)
  claim is_settled_at(budget, days_ahead, schedule, slot)

  if not schedule.start <= slot < schedule.start + schedule.dated.size {
    settles_alike(
      budget,
      days_ahead,
      schedule,
      slot,
      Schedule { week: schedule.week },
      slot.floor_mod(672),
    )
  }
}

// The last day whose needs can affect the wake level of a slot that has this rank.
pub spec fn last_day_for(budget: Budget, days_ahead: DaysAhead, rank: Int, slot: Int) -> Int {
  slot.floor_div(96) + (rank + 1) * days_ahead + if rank > 0 { budget.protect_days } else { 0 }
}

// A wake level depends only on the needs above it, and only on those in so many days.
pub proof fn same_demand(
  budget: Budget,
  days_ahead: DaysAhead,
  schedule: Schedule,
  other: Schedule,
  rank: Int,
  slot: Int,
) {
  require is_settled(budget, days_ahead, schedule), schedule.applies_from(slot)
  require is_settled(budget, days_ahead, other), other.applies_from(slot)
  require every later in slot..(last_day_for(budget, days_ahead, rank, slot) + 1) * 96 {
    (need, other_need) = (demand_at(schedule, later)?.rank, demand_at(other, later)?.rank)
    if outranks(need, rank + 1) or outranks(other_need, rank + 1) { need == other_need }
  }

  require demand_at(schedule, slot)?.rank == rank
  claim demand_at(schedule, slot) == demand_at(other, slot)
  decreases max(rank + 1, 0)

  planned = demands_through(schedule, days_ahead, slot)
  other_planned = demands_through(other, days_ahead, slot)
  prove every at in 1..planned.size {
    if outranks(planned[at]?.rank, rank) or outranks(other_planned[at]?.rank, rank) {
      planned[at] == other_planned[at]
    }
  } by {
    if planned[at] is some(higher) {
      same_demand(budget, days_ahead, schedule, other, higher.rank, slot + at)
    }
  }

  if rank > 0 {
    protected = demands_through(schedule, budget.protect_days, slot)
    other_protected = demands_through(other, budget.protect_days, slot)
    prove every at in 1..protected.size {
      if outranks(protected[at]?.rank, 1) or outranks(other_protected[at]?.rank, 1) {
        protected[at] == other_protected[at]
      }
    } by {
      if protected[at] is some(higher) {
        same_demand(budget, days_ahead, schedule, other, higher.rank, slot + at)
      }
    }
  }

  stays_settled(budget, days_ahead, schedule, slot)
  stays_settled(budget, days_ahead, other, slot)
  same_wake_level(budget, days_ahead, schedule, other, rank, slot)
}

// These are the slots' wake levels, and each slot from `first` on leaves enough for the rest.
pub spec fn is_sound(budget: Budget, demands: [Demand?], wake_levels: [Int?], first: Int) -> Bool {
  wake_levels.size == demands.size and every at in 0..demands.size {
    wake_levels[at] == demands[at]?.wake_level
      and if at >= first and demands[at] is some(demand) {
        demand.wake_level
          >= budget.battery.awake_cost + upkeep(budget, demand.rank, demands[at + 1..])
      }
  }
}

// A slot's own plan reaches at least as far as any earlier plan that has the slot.
pub proof fn plan_is_sound(
  budget: Budget,
  days_ahead: DaysAhead,
  schedule: Schedule,
  slot: Int,
  wake_levels: [Int?],
  first: Int,
) {
  require is_settled(budget, days_ahead, schedule), schedule.applies_from(slot + first)
  require wake_levels.size == demands_through(schedule, days_ahead, slot).size
  require every at in 0..wake_levels.size {
    wake_levels[at] == demand_at(schedule, slot + at)?.wake_level
  }

  claim is_sound(budget, demands_through(schedule, days_ahead, slot), wake_levels, first)

  demands = demands_through(schedule, days_ahead, slot)
  prove every at in 0..demands.size {
    if at >= first and demands[at] is some(demand) {
      demand.wake_level
        >= budget.battery.awake_cost + upkeep(budget, demand.rank, demands[at + 1..])
    }
  } by {
    if demands[at] is some(demand) {
      stays_settled(budget, days_ahead, schedule, slot + at)
      own_plan = demands_through(schedule, days_ahead, slot + at)
      leaves_more(budget, demand.rank, demands[at + 1..], demand.rank, own_plan[1..])
    }
  }
}

// A lower need's slot leaves enough for the highest need's among `later`, since its own protected
// days reach at least as far.
pub proof fn lower_need_protects(
  budget: Budget,
  days_ahead: DaysAhead,
  schedule: Schedule,
  slot: Int,
  later: [Demand?],
) {
  require is_settled(budget, days_ahead, schedule), schedule.applies_from(slot)
  require later.size < demands_through(schedule, budget.protect_days, slot).size
  require every at in 0..later.size { later[at] == demand_at(schedule, slot + 1 + at) }
  claim if demand_at(schedule, slot) is some(demand) and demand.rank > 0 {
    demand.wake_level >= budget.battery.awake_cost + protection(budget.battery, later)
  }

  stays_settled(budget, days_ahead, schedule, slot)
  own = demands_through(schedule, budget.protect_days, slot)
  protects_more(budget.battery, later, own[1..])
}

// From this level, the needs above `rank` are safe from slot `at` on: it's enough for them, or it
// wakes the relay for a need that isn't above `rank`.
spec fn is_covered(budget: Budget, rank: Int, demands: [Demand?], at: Int, level: Int) -> Bool {
  level >= upkeep(budget, rank, demands[at..])
    or (demands[at] is some(demand) and demand.rank >= rank and level >= demand.wake_level)
}

// A slot that begins covered ends covered, at worst, and is firm if its need is above `rank`.
proof fn one_step(
  budget: Budget,
  demands: [Demand?],
  wake_levels: [Int?],
  rank: Int,
  at: Int,
  level: Energy,
) {
  require is_sound(budget, demands, wake_levels, at), 0 <= at < demands.size
  require is_covered(budget, rank, demands, at, level)
  claim if demands[at] is some(demand) and demand.rank < rank {
    level - budget.battery.awake_cost >= demand.wake_level
  }

  claim firmness.worst_after(budget.battery, level, wake_levels[at])
    >= upkeep(budget, rank, demands[at + 1..])

  if demands[at] is some(demand) and demand.rank >= rank {
    leaves_more(budget, rank, demands[at + 1..], demand.rank, demands[at + 1..])
  }
}

// If the relay wakes for the first slot, no weather can take a later one from a higher need.
pub proof fn worst_stays_covered(
  budget: Budget,
  demands: [Demand?],
  wake_levels: [Int?],
  start: Energy,
  rank: Int,
  at: Int,
) {
  require is_sound(budget, demands, wake_levels, 0), 0 <= at < demands.size
  require demands[0] is some(first) and first.rank == rank and start >= first.wake_level
  claim if demands[at] is some(demand) and demand.rank < rank {
    worst_at(budget.battery, start, wake_levels, at) - budget.battery.awake_cost
      >= demand.wake_level
  }

  claim worst_at(budget.battery, start, wake_levels, at + 1)
    >= upkeep(budget, rank, demands[at + 1..])
  decreases at

  if at > 0 {
    worst_stays_covered(budget, demands, wake_levels, start, rank, at - 1)
  }

  one_step(budget, demands, wake_levels, rank, at, worst_at(budget.battery, start, wake_levels, at))
}

// The same holds of a plan's own levels, from any slot that's covered.
pub proof fn stays_covered(
  budget: Budget,
  demands: [Demand?],
  wake_levels: [Int?],
  start: Int,
  sun: [Energy],
  steps: [Step],
  rank: Int,
  from: Int,
  to: Int,
) {
  require is_sound(budget, demands, wake_levels, from), 0 <= from <= to < demands.size
  require follows_rule(budget.battery, start, wake_levels, sun, steps)
  require is_covered(budget, rank, demands, from, steps[from].level)
  claim if outranks(demands[to]?.rank, rank) { steps[to].is_on }
  decreases to - from

  one_step(budget, demands, wake_levels, rank, from, steps[from].level)
  if from < to {
    stays_covered(budget, demands, wake_levels, start, sun, steps, rank, from + 1, to)
  }
}

// The two plans have the same levels until one of them wakes for a lower need. That level covers
// both.
pub proof fn plans_agree(
  budget: Budget,
  start: Int,
  sun: [Energy],
  rank: Int,
  demands: [Demand?],
  wake_levels: [Int?],
  steps: [Step],
  other_demands: [Demand?],
  other_levels: [Int?],
  other_steps: [Step],
  from: Int,
  to: Int,
) {
  require is_sound(budget, demands, wake_levels, 0),
    is_sound(budget, other_demands, other_levels, 0)
  require follows_rule(budget.battery, start, wake_levels, sun, steps)
  require follows_rule(budget.battery, start, other_levels, sun, other_steps)
  require match_above(rank, demands, other_demands), 0 <= from <= to < demands.size
  require outranks(demands[to]?.rank, rank),
    from == 0 or steps[from].level == other_steps[from].level
  claim steps[to].is_on == other_steps[to].is_on
  decreases to - from

  if from < to {
    if steps[from].is_on == other_steps[from].is_on {
      plans_agree(
        budget,
        start,
        sun,
        rank,
        demands,
        wake_levels,
        steps,
        other_demands,
        other_levels,
        other_steps,
        from + 1,
        to,
      )
    } else {
      leaves_more(budget, rank, demands[from + 1..], rank, other_demands[from + 1..])
      if steps[from].is_on {
        one_step(budget, demands, wake_levels, rank, from, steps[from].level)
      } else {
        one_step(budget, other_demands, other_levels, rank, from, steps[from].level)
      }

      stays_covered(budget, demands, wake_levels, start, sun, steps, rank, from + 1, to)
      stays_covered(
        budget,
        other_demands,
        other_levels,
        start,
        sun,
        other_steps,
        rank,
        from + 1,
        to,
      )
    }
  }
}
