// Makes the plan for the coming days, from the village's needs and the latest readings.
import ./battery { Energy }
import ./calendar { slots_per_day }
import ./firmness { Mark, firm_cost, worst_at }
import ./priority { demand_at, demands_through, outranks }
import ./rationing { Step, follows_rule, lowest_point }
import ./readings { Outlook, Reading }
import ./timetable { Rank }
import ./village { Village, worst_is_least }

part proofs/planner

// The lists have an item for each slot, beginning with the one that's under way.
pub data Plan {
  first_slot: Int,
  steps: List<Step>,
  marks: List<Mark>,
  needs: List<Size?>,  // the rank of the highest that wants each slot, even if it's kept
}
  where needs.size == marks.size,
    marks.size <= 8 * slots_per_day  // so a window's start and length fit in a reply

// Returns none if the latest reading is too old to plan from.
pub fn plan(village: Village, outlook: Outlook, now: Moment) -> Plan? {
  proved require outlook.latest.level <= village.battery.capacity
  claim never panics
  claim is_answer(village, outlook, calendar.slot_at(now, village.offset), result)

  // Once the relay has woken, the level stays at the reserve or above to the end of the plan.
  claim if result is some(made) {
    every woken in 0..made.steps.size {
      every at in woken..made.steps.size {
        if made.steps[woken].is_on {
          lowest_point(village.battery, made.steps[at]) >= village.battery.reserve
        }
      }
    }
  }

  claim if result is some(made) and made.marks.has(:firm) {
    made.steps[0].level - firm_cost(village.battery, made.marks) >= village.battery.reserve
  }

  // Only a slot that's needed is planned, and in an ordinary week not for a need that the operator
  // was warned of.
  claim if result is some(made) {
    every at, step in made.steps {
      if step.is_on {
        village.need_at(made.first_slot + at) is some(rank)
          and if village.is_ordinary() { village.can_ever_wake_for(rank) }
      }
    }
  }

  slot = calendar.slot_at(now, village.offset)
  level = try village.level_at(slot, outlook.latest)

  // The level may already include some of this slot's sunshine, so no more is counted on.
  sun: List<Energy> = List.filled_by(village.slots_planned(slot), at => if at == 0 {
    0
  } else {
    outlook.sun_in(slot + at)
  })

  made = plan_from(village, slot, level, sun, good_for: village.expiry(outlook.latest) - slot)
  prove every at in 0..sun.size {
    worst_at(village.battery, level, village.wake_levels_from(slot), at)
      == village.least_level(outlook.latest, slot + at)
  } by {
    worst_is_least(village, outlook.latest, slot, village.wake_levels_from(slot), at)
  }

  made
}

// `good_for` is how many more slots the reading can be planned from.
fn plan_from(village: Village, slot: Int, level: Energy, sun: [Energy], good_for: Int) -> Plan {
  require level <= village.battery.capacity and sun.size == village.slots_planned(slot)
  claim result.first_slot == slot
  claim result.steps
    == rationing.ration(village.battery, level, village.wake_levels_from(slot), sun)
  claim follows_rule(village.battery, level, village.wake_levels_from(slot), sun, result.steps)
  claim result.marks
    == firmness.mark(village.battery, level, result.steps, village.wake_levels_from(slot), good_for)
  claim result.marks.size == result.steps.size
  claim every at, need in result.needs { need == village.counts_as(slot + at) }
  claim every at in 0..result.steps.size {
    (result.marks[at] is not :off) == result.steps[at].is_on
  }

  // Every plan has the relay on for a slot at the same levels, including the plan that it obeys
  // when the slot comes.
  claim every at in 0..result.steps.size {
    result.steps[at].is_on
      == (village.wake_level(slot + at) is some(needed) and result.steps[at].level >= needed)
  }

  claim if result.marks.has(:firm) {
    level - firm_cost(village.battery, result.marks) >= village.battery.reserve
  }

  // If a need is served, then so is every later slot of a higher need, whatever the sun does.
  claim every woken in 0..sun.size {
    every at in woken..sun.size {
      if result.steps[woken].is_on
          and village.is_in_force(slot + woken)
          and village.need_at(slot + woken) is some(rank)
          and outranks(village.need_at(slot + at), rank) {
        result.steps[at].is_on
      }
    }
  } by {
    waking_is_safe(village, slot, level, sun, result.steps, woken, at)
  }

  // Once the relay wakes for a need, no weather can take a planned slot from a higher one.
  claim every at in 0..sun.size {
    if result.steps[0].is_on
        and village.is_in_force(slot)
        and village.need_at(slot) is some(rank)
        and outranks(village.need_at(slot + at), rank) {
      firmness.is_firm_level(
        village.battery,
        worst_at(village.battery, level, village.wake_levels_from(slot), at),
        village.wake_level(slot + at),
      ) and (result.marks[at] is :firm) == (at < good_for)
    }
  } by {
    waking_is_safe(village, slot, level, sun, result.steps, 0, at)
  }

  // In an ordinary week, a need that the operator was warned of is never planned.
  claim every at in 0..sun.size {
    if result.steps[at].is_on {
      village.need_at(slot + at) is some(rank)
        and if village.is_ordinary() { village.can_ever_wake_for(rank) }
    }
  }

  wake_levels = village.wake_levels_from(slot)
  steps = rationing.ration(village.battery, level, wake_levels, sun)
  marks = firmness.mark(village.battery, level, steps, wake_levels, good_for)
  needs = List.filled_by(marks.size, at => village.wanted_by(slot + at))
  Plan { first_slot: slot, steps, marks, needs }
}

// Lower needs never displace higher ones: add, move or remove the needs from `rank` down as you
// like, and those above it get exactly the same slots.
pub proof fn lower_needs_change_nothing(
  village: Village,
  changed: Village,
  rank: Rank,
  slot: Int,
  level: Energy,
  sun: List<Energy>,
  good_for: Int,
  at: Size,
) {
  require level <= village.battery.capacity, sun.size == village.slots_planned(slot), at < sun.size
  require village.is_in_force(slot), changed.is_in_force(slot)
  require agree_above(rank, village, changed, slot), outranks(village.need_at(slot + at), rank)
  claim plan_from(village, slot, level, sun, good_for).steps[at].is_on
    == plan_from(changed, slot, level, sun, good_for).steps[at].is_on

  rules = village.budget()
  wake_levels = village.wake_levels_from(slot)
  other_levels = changed.wake_levels_from(slot)
  priority.plan_is_sound(rules, village.days_ahead, village.schedule, slot, wake_levels, 0)
  priority.plan_is_sound(rules, village.days_ahead, changed.schedule, slot, other_levels, 0)
  plans_match_above(village, changed, rank, slot)
  priority.plans_agree(
    rules,
    level,
    sun,
    rank,
    demands_through(village.schedule, village.days_ahead, slot),
    wake_levels,
    plan_from(village, slot, level, sun, good_for).steps,
    demands_through(changed.schedule, village.days_ahead, slot),
    other_levels,
    plan_from(changed, slot, level, sun, good_for).steps,
    0,
    at,
  )
}

// ## The terms that the claims use

// There's a plan exactly when the latest reading is good for the slot.
pub spec fn is_answer(village: Village, outlook: Outlook, slot: Int, answer: Plan?) -> Bool {
  if answer is some(made) {
    is_plan_for(village, outlook, slot, made)
  } else {
    not village.is_good_for(outlook.latest, slot)
  }
}

// The one plan that follows from this outlook during `slot`.
pub spec fn is_plan_for(village: Village, outlook: Outlook, slot: Int, made: Plan) -> Bool {
  made.first_slot == slot
    and village.is_good_for(outlook.latest, slot)
    and made.steps.size == village.end_of_plan(slot) - slot
    and made.marks.size == made.steps.size
    and (every at, need in made.needs { need == village.counts_as(slot + at) })
    and (every at in 0..made.steps.size { step_is_right(village, outlook, made, at) })
    and every at in 0..made.steps.size { mark_is_right(village, outlook.latest, made, at) }
}

pub spec fn step_is_right(village: Village, outlook: Outlook, made: Plan, at: Int) -> Bool {
  step = made.steps[at]
  level = if at == 0 {
    village.least_level(outlook.latest, made.first_slot)
  } else {
    left = max(lowest_point(village.battery, made.steps[at - 1]), 0)
    min(left + sun_counted_on(outlook, made.first_slot, at - 1), village.battery.capacity)
  }

  step.level == level and step.is_on == village.wakes_at(made.first_slot + at, level)
}

pub spec fn mark_is_right(village: Village, reading: Reading, made: Plan, at: Int) -> Bool {
  slot = made.first_slot + at
  (made.marks[at] is not :off) == made.steps[at].is_on
    and (made.marks[at] is :firm)
      == (made.steps[at].is_on
        and village.is_good_for(reading, slot)
        and village.is_firm_by(reading, slot))
}

// The forecast for a slot's hour of the day, except in the slot that's under way.
pub spec fn sun_counted_on(outlook: Outlook, first_slot: Int, at: Int) -> Int {
  if at == 0 { 0 } else { outlook.sun_by_hour[(first_slot + at).floor_mod(96) / 4] }
}

// The plan has the relay on for the slot that's under way.
pub spec fn Plan.is_on(self) -> Bool { @marks.size > 0 and @marks[0] is not :off }

// As far as a plan in `first` can look, the villages differ only in their needs from `rank` down.
pub spec fn agree_above(rank: Int, village: Village, other: Village, first: Int) -> Bool {
  village.battery == other.battery
    and village.days_ahead == other.days_ahead
    and village.protect_days == other.protect_days
    and every slot in first
        ..village.end_of_plan(first) + (rank * village.days_ahead + village.protect_days) * 96 {
          (need, other_need) = (village.need_at(slot), other.need_at(slot))
          if outranks(need, rank) or outranks(other_need, rank) { need == other_need }
        }
}
