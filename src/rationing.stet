// Decides which slots the relay is on for. It wakes for a need only if the battery could then get
// through the rest of the plan with no more sunshine, serving every higher need on the way.
import ./battery { Battery, Energy }

part proofs/rationing

// A need's place in the village's list, where 0 matters most. A slot that nobody needs has none.
pub type Rank = Size

// Every need but the highest leaves `cushion` in the battery, on top of what higher needs use.
pub data Budget { battery: Battery, cushion: Size }

// One slot of a plan, and the battery's level as it begins.
pub data Step { level: Energy, is_on: Bool }

// The level that it takes to wake for a need of this rank, given the needs of the later slots.
pub fn wake_level(budget: Budget, rank: Rank, later: [Rank?]) -> Int {
  claim result == budget.battery.reserve + budget.battery.awake_cost + upkeep(budget, rank, later)

  battery = budget.battery
  kept_back = later.sum(need => Int(battery.cost(need is some(other) and other < rank)))
  battery.reserve + battery.awake_cost + kept_back + if rank > 0 { budget.cushion } else { 0 }
}

// Plans a step for each slot, from its need and the sunshine that's expected in it.
pub fn ration(budget: Budget, level: Energy, needs: [Rank?], sun: [Energy]) -> List<Step> {
  require level <= budget.battery.capacity and sun.size == needs.size
  claim follows_rule(budget, level, needs, sun, result)

  // Once the relay has woken, the level stays at the reserve or above to the end of the plan.
  claim every woken in 0..needs.size {
    every at in woken..needs.size {
      if result[woken].is_on {
        lowest_point(budget.battery, result[at]) >= budget.battery.reserve
      }
    }
  } by {
    waking_is_safe(budget, level, needs, sun, result, woken, at)
  }

  // It's never below the reserve at all, if the relay could sleep through the plan in the dark.
  claim every at in 0..needs.size {
    if level - budget.battery.asleep_cost * needs.size >= budget.battery.reserve {
      lowest_point(budget.battery, result[at]) >= budget.battery.reserve
    }
  } by {
    sleep_is_safe(budget, level, needs, sun, result, at)
  }

  // If a need is served, then so is every later slot of a higher need, whatever the sun does.
  claim every woken in 0..needs.size {
    every at in woken..needs.size {
      if result[woken].is_on and needs[woken] is some(rank) and outranks(needs[at], rank) {
        result[at].is_on
      }
    }
  } by {
    waking_is_safe(budget, level, needs, sun, result, woken, at)
  }

  var steps = List<Step>(), current = level
  for at, need in needs {
    invariant steps.size == at and current <= budget.battery.capacity
    invariant current == level_at(budget.battery, level, sun, steps, at)

    is_on = need is some(rank) and current >= wake_level(budget, rank, needs[at + 1..])
    steps.push(Step { level: current, is_on })
    current = budget.battery.level_after(current, is_on, sun[at])
  }

  steps
}

// Lower needs never displace higher ones: add, move or remove the needs from `rank` down as you
// like, and those above it get exactly the same slots.
pub proof fn lower_needs_change_nothing(
  budget: Budget,
  level: Energy,
  needs: List<Rank?>,
  changed: List<Rank?>,
  sun: List<Energy>,
  rank: Rank,
  at: Size,
) {
  require level <= budget.battery.capacity, sun.size == needs.size, at < needs.size
  require agree_above(rank, needs, changed), outranks(needs[at], rank)
  claim ration(budget, level, needs, sun)[at].is_on == ration(budget, level, changed, sun)[at].is_on

  plans_agree(
    budget,
    level,
    sun,
    rank,
    needs,
    ration(budget, level, needs, sun),
    changed,
    ration(budget, level, changed, sun),
    0,
    at,
  )
}

// ## The terms that the claims use

pub spec fn outranks(need: Rank?, rank: Int) -> Bool { need is some(other) and other < rank }

pub spec fn agree_above(rank: Int, needs: [Rank?], others: [Rank?]) -> Bool {
  needs.size == others.size and every at in 0..needs.size {
    if outranks(needs[at], rank) or outranks(others[at], rank) { needs[at] == others[at] }
  }
}

// What a need of this rank leaves for these slots: its cushion, and what they use if the relay is
// on for just the needs above it.
pub spec fn upkeep(budget: Budget, rank: Int, needs: [Rank?]) -> Int {
  battery = budget.battery
  used =
    needs.sum(need => if outranks(need, rank) { battery.awake_cost } else { battery.asleep_cost })
  used + if rank > 0 { budget.cushion } else { 0 }
}

// The level once a step's cost is paid, and before any of its sunshine. It may be negative.
pub spec fn lowest_point(battery: Battery, step: Step) -> Int {
  step.level - if step.is_on { battery.awake_cost } else { battery.asleep_cost }
}

pub spec fn level_at(battery: Battery, start: Int, sun: [Energy], steps: [Step], at: Int) -> Int {
  if at == 0 { return start }
  min(max(lowest_point(battery, steps[at - 1]), 0) + sun[at - 1], battery.capacity)
}

pub spec fn step_follows_rule(
  budget: Budget,
  start: Int,
  needs: [Rank?],
  sun: [Energy],
  steps: [Step],
  at: Int,
) -> Bool {
  steps[at].level == level_at(budget.battery, start, sun, steps, at)
    and steps[at].is_on
      == (needs[at] is some(rank)
        and steps[at].level
          >= budget.battery.reserve
            + budget.battery.awake_cost
            + upkeep(budget, rank, needs[at + 1..]))
}

pub spec fn follows_rule(
  budget: Budget,
  start: Int,
  needs: [Rank?],
  sun: [Energy],
  steps: [Step],
) -> Bool {
  start <= budget.battery.capacity
    and steps.size == needs.size
    and sun.size == needs.size
    and every at in 0..needs.size { step_follows_rule(budget, start, needs, sun, steps, at) }
}
