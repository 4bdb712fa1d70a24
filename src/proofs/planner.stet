part of planner

// Once a plan wakes for a need, it serves the later slots of higher ones. If that's in its first
// slot, it makes them firm.
proof fn waking_is_safe(
  village: Village,
  slot: Int,
  level: Energy,
  sun: [Energy],
  steps: [Step],
  woken: Int,
  at: Int,
) {
  require follows_rule(village.battery, level, village.wake_levels_from(slot), sun, steps)
  require 0 <= woken <= at < sun.size
  claim if steps[woken].is_on
      and village.is_in_force(slot + woken)
      and demand_at(village.schedule, slot + woken) is some(own)
      and demand_at(village.schedule, slot + at) is some(higher)
      and higher.rank < own.rank {
    steps[at].is_on
      and if woken == 0 {
        worst_at(village.battery, level, village.wake_levels_from(slot), at)
            - village.battery.awake_cost
          >= higher.wake_level
      }
  }

  rules = village.budget()
  wake_levels = village.wake_levels_from(slot)
  demands = demands_through(village.schedule, village.days_ahead, slot)
  if steps[woken].is_on and village.is_in_force(slot + woken) and demands[woken] is some(own) {
    priority.plan_is_sound(rules, village.days_ahead, village.schedule, slot, wake_levels, woken)
    priority.stays_covered(rules, demands, wake_levels, level, sun, steps, own.rank, woken, at)
    if woken == 0 {
      priority.worst_stays_covered(rules, demands, wake_levels, level, own.rank, at)
    }
  }
}

proof fn plans_match_above(village: Village, other: Village, rank: Int, slot: Int) {
  require agree_above(rank, village, other, slot),
    village.is_in_force(slot),
    other.is_in_force(slot)
  claim priority.match_above(
    rank,
    demands_through(village.schedule, village.days_ahead, slot),
    demands_through(other.schedule, village.days_ahead, slot),
  )

  rules = village.budget()
  demands = demands_through(village.schedule, village.days_ahead, slot)
  others = demands_through(other.schedule, village.days_ahead, slot)
  prove every at in 0..demands.size {
    if outranks(demands[at]?.rank, rank) or outranks(others[at]?.rank, rank) {
      demands[at] == others[at]
    }
  } by {
    prove village.need_at(slot + at) == other.need_at(slot + at)
    if demands[at] is some(higher) {
      priority.same_demand(
        rules,
        village.days_ahead,
        village.schedule,
        other.schedule,
        higher.rank,
        slot + at,
      )
    }
  }
}
