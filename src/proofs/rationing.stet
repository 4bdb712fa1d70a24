part of rationing

// From a slot that's on, or that begins with enough to sleep through the plan, each later slot
// leaves enough to sleep through the rest.
proof fn reserve_holds(
  battery: Battery,
  start: Int,
  wake_levels: [Int?],
  sun: [Energy],
  steps: [Step],
  from: Int,
  to: Int,
) {
  require follows_rule(battery, start, wake_levels, sun, steps), 0 <= from <= to < steps.size
  require leave_the_reserve(battery, wake_levels)
  claim if steps[from].is_on
      or steps[from].level >= battery.reserve + battery.asleep_cost * (steps.size - from) {
    lowest_point(battery, steps[to])
      >= battery.reserve + battery.asleep_cost * (steps.size - to - 1)
  }

  decreases to - from

  if from < to {
    reserve_holds(battery, start, wake_levels, sun, steps, from, to - 1)
  }
}
