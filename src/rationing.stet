// Decides which slots the relay is on for. It wakes for one if the battery is at its wake level.
import ./battery { Battery, Energy }

part proofs/rationing

// One slot of a plan, and the battery's level as it begins.
pub data Step { level: Energy, is_on: Bool }

// Plans a step for each slot, from its wake level and the sunshine that's expected in it. A slot
// that nobody needs has no wake level.
pub fn ration(battery: Battery, level: Energy, wake_levels: [Int?], sun: [Energy]) -> List<Step> {
  require level <= battery.capacity and sun.size == wake_levels.size
  proved require leave_the_reserve(battery, wake_levels)
  claim follows_rule(battery, level, wake_levels, sun, result)

  // Once the relay has woken, the level stays at the reserve or above to the end of the plan.
  claim every woken in 0..sun.size {
    every at in woken..sun.size {
      if result[woken].is_on { lowest_point(battery, result[at]) >= battery.reserve }
    }
  } by {
    reserve_holds(battery, level, wake_levels, sun, result, woken, at)
  }

  // It's never below the reserve at all, if the relay could sleep through the plan in the dark.
  claim every at in 0..sun.size {
    if level - battery.asleep_cost * sun.size >= battery.reserve {
      lowest_point(battery, result[at]) >= battery.reserve
    }
  } by {
    reserve_holds(battery, level, wake_levels, sun, result, 0, at)
  }

  var steps = List<Step>(), current = level
  for at, wake_level in wake_levels {
    is_on = wake_level is some(needed) and current >= needed
    steps.push(Step { level: current, is_on })
    current = battery.level_after(current, is_on, sun[at])
  }

  steps
}

// ## The terms that the claims use

// Each wake level covers the reserve, its own slot, and sleep in the later ones.
pub spec fn leave_the_reserve(battery: Battery, wake_levels: [Int?]) -> Bool {
  every at in 0..wake_levels.size {
    if wake_levels[at] is some(needed) {
      needed
        >= battery.reserve + battery.awake_cost + battery.asleep_cost * (wake_levels.size - at - 1)
    }
  }
}

// The level once a step's cost is paid, and before any of its sunshine. It may be negative.
pub spec fn lowest_point(battery: Battery, step: Step) -> Int {
  step.level - if step.is_on { battery.awake_cost } else { battery.asleep_cost }
}

pub spec fn level_at(battery: Battery, start: Int, sun: [Energy], steps: [Step], at: Int) -> Int {
  if at == 0 { return start }
  min(max(lowest_point(battery, steps[at - 1]), 0) + sun[at - 1], battery.capacity)
}

pub spec fn step_follows_rule(
  battery: Battery,
  start: Int,
  wake_levels: [Int?],
  sun: [Energy],
  steps: [Step],
  at: Int,
) -> Bool {
  steps[at].level == level_at(battery, start, sun, steps, at)
    and steps[at].is_on == (wake_levels[at] is some(needed) and steps[at].level >= needed)
}

pub spec fn follows_rule(
  battery: Battery,
  start: Int,
  wake_levels: [Int?],
  sun: [Energy],
  steps: [Step],
) -> Bool {
  start <= battery.capacity
    and steps.size == wake_levels.size
    and sun.size == wake_levels.size
    and every at in 0..steps.size {
      step_follows_rule(battery, start, wake_levels, sun, steps, at)
    }
}
