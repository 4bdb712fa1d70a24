// A village's config, and the level that it takes to wake the relay for each slot.
import ./battery { Battery, Energy }
import ./calendar { Days, DaysAhead, Slot, UtcOffset, slots_per_day, slots_per_week }
import ./firmness { worst_at }
import ./priority { Budget, Schedule, demand_at, demands_through, is_settled, is_weekly, outranks }
import ./readings { Reading }
import ./timetable { Entry, Rank, Timetable, kept_rank }

part layout, proofs/village

pub type Village {
  pub readonly battery: Battery,
  pub readonly timetable: Timetable,  // the ordinary week
  pub readonly offset: UtcOffset,
  pub readonly days_ahead: DaysAhead,
  pub readonly protect_days: Days,
  pub readonly schedule: Schedule,        // worked out from the rest, and from any dates
  needs_of_kept: Map<Int, Size> = Map(),  // the highest need that wants each kept slot, if any does
}
  claim is_weekly(
    budget(@battery, @days_ahead, @protect_days),
    @timetable,
    @days_ahead,
    @schedule.week,
  )
  claim is_settled(budget(@battery, @days_ahead, @protect_days), @days_ahead, @schedule)
  claim every slot in @schedule.start - @schedule.past.size..@schedule.start {
    covers_the_reserve(@battery, @days_ahead, @schedule, slot)
  }

pub fn Village.new(
  battery: Battery,
  take timetable: Timetable,
  offset: UtcOffset,
  days_ahead: DaysAhead,
  protect_days: Days,
) -> Village {
  claim result.is_ordinary()
    and every slot: Slot { result.need_at(slot) == timetable.need_at(slot) }
  claim every slot: Slot { result.counts_as(slot) == timetable.need_at(slot) }

  week = priority.weekly_demands(budget(battery, days_ahead, protect_days), timetable, days_ahead)
  Village { battery, timetable, offset, days_ahead, protect_days, schedule: Schedule { week } }
}

// The cushion keeps the highest need's slots firm when a lower need is served. It's the slot's cost
// that a firm slot has in hand, and sleep on the days that later plans will add.
fn budget(battery: Battery, days_ahead: DaysAhead, protect_days: Days) -> Budget {
  cushion = battery.awake_cost + battery.asleep_cost * days_ahead * slots_per_day
  Budget { battery, cushion, protect_days }
}

pub fn Village.budget(self) -> Budget { budget(@battery, @days_ahead, @protect_days) }

pub fn Village.slots_planned(self, slot: Int) -> Size { calendar.slots_through(@days_ahead, slot) }

// The level that it will take to wake for a slot when it comes. For a slot on a later day, that
// includes days that today's plan doesn't reach.
pub fn Village.wake_level(self, slot: Int) -> Int? {
  claim if result is some(needed) {
    needed
      >= @battery.reserve + @battery.awake_cost + @battery.asleep_cost * (@slots_planned(slot) - 1)
  }

  proof wake_level_covers_the_reserve(self, slot)
  @schedule.demand(slot)?.wake_level
}

pub fn Village.wake_levels_from(self, slot: Int) -> List<Int?> {
  List.filled_by(@slots_planned(slot), at => @wake_level(slot + at))
}

// The highest need that wants a slot, whether or not it's kept.
pub fn Village.wanted_by(self, slot: Int) -> Size? {
  claim result == @counts_as(slot)

  rank = try @schedule.demand(slot)?.rank
  if rank == kept_rank { @needs_of_kept.get(slot) } else { rank }
}

// False if, in the ordinary week, higher needs have all of this need's hours, or hold back more
// than the battery holds.
pub fn Village.can_ever_wake_for(self, rank: Rank) -> Bool {
  claim result == any slot in 0..slots_per_week {
    @timetable.need_at(slot) == rank
      and @schedule.week[slot]?.wake_level is some(needed)
      and needed <= @battery.capacity
  }

  for slot in 0..slots_per_week {
    if @timetable.need_at(slot) != rank { continue }
    if @schedule.week[slot]?.wake_level is some(needed) and needed <= @battery.capacity {
      return true
    }
  }

  false
}

// The first slot that a reading is too old for. It's good for as long as the plan that was made
// when it was taken, so firm windows come even if the log stops.
pub fn Village.expiry(self, reading: Reading) -> Int {
  read_in = calendar.slot_at(reading.at, @offset)
  read_in + @slots_planned(read_in)
}

// The least that the battery can hold at `slot`, given an earlier reading.
pub fn Village.level_at(self, slot: Int, reading: Reading) -> Energy? {
  claim (result is not none) == @is_good_for(reading, slot)
  claim if result is some(level) {
    level == @least_level(reading, slot) and level <= reading.level
  }

  read_in = calendar.slot_at(reading.at, @offset)
  if not read_in <= slot < @expiry(reading) { return none }
  var level = reading.level
  for past in read_in..slot {
    invariant level == @least_level(reading, past) and level <= reading.level

    level = firmness.worst_after(@battery, level, @wake_level(past))
  }

  level
}

// The relay wakes for a kept slot if that leaves the reserve, and sleep through its planned days.
pub proof fn kept_slots_hold_nothing_back(village: Village, slot: Int) {
  require village.is_in_force(slot), village.need_at(slot) == kept_rank
  claim village.needed_for(slot) is some(needed)
    and needed
      == village.battery.reserve
        + village.battery.awake_cost
        + village.battery.asleep_cost * (village.end_of_plan(slot) - slot - 1)

  rules = village.budget()
  priority.stays_settled(rules, village.days_ahead, village.schedule, slot)
  priority.nothing_outranks_kept(
    rules,
    demands_through(village.schedule, village.days_ahead, slot)[1..],
  )
}

// ## The terms that the claims use

// The midnight that ends a plan that's made during `slot`.
pub spec fn Village.end_of_plan(self, slot: Int) -> Int {
  (slot.floor_div(96) + 1 + @days_ahead) * 96
}

// The midnight that ends the days that are protected during `slot`.
pub spec fn Village.end_of_protection(self, slot: Int) -> Int {
  (slot.floor_div(96) + 1 + @protect_days) * 96
}

pub spec fn Village.need_at(self, slot: Int) -> Rank? { demand_at(@schedule, slot)?.rank }

// The need that a phone is told that the slot is for.
pub spec fn Village.counts_as(self, slot: Int) -> Rank? {
  if @need_at(slot) == kept_rank { @needs_of_kept.get(slot) } else { @need_at(slot) }
}

pub spec fn Village.needed_for(self, slot: Int) -> Int? { demand_at(@schedule, slot)?.wake_level }

pub spec fn Village.wakes_at(self, slot: Int, level: Int) -> Bool {
  @needed_for(slot) is some(needed) and level >= needed
}

// The slot's wake level has its own cost, the reserve, and sleep through its planned days.
pub spec fn covers_the_reserve(
  battery: Battery,
  days_ahead: DaysAhead,
  schedule: Schedule,
  slot: Int,
) -> Bool {
  later_slots = (days_ahead + 1) * 96 - slot.floor_mod(96) - 1
  if demand_at(schedule, slot) is some(demand) {
    demand.wake_level >= battery.reserve + battery.awake_cost + battery.asleep_cost * later_slots
  } else {
    true
  }
}

// They have the same config.
pub spec fn Village.is_like(self, other: Village) -> Bool {
  @battery == other.battery
    and @offset == other.offset
    and @days_ahead == other.days_ahead
    and @protect_days == other.protect_days
    and @timetable == other.timetable
}

// They wake the relay at the same levels in the slots `from..to`.
pub spec fn Village.agrees_with(self, other: Village, from: Int, to: Int) -> Bool {
  @is_like(other) and every slot in from..to { @needed_for(slot) == other.needed_for(slot) }
}

// No slot is dated.
pub spec fn Village.is_ordinary(self) -> Bool { @schedule.is_ordinary() }

// The village's dates, if it has any, apply from this slot on.
pub spec fn Village.is_in_force(self, slot: Int) -> Bool { @schedule.applies_from(slot) }

// ## The terms that the claims about readings use

pub spec fn Village.is_good_for(self, reading: Reading, slot: Int) -> Bool {
  read_in = calendar.slot_at(reading.at, @offset)
  read_in <= slot < @end_of_plan(read_in)
}

// The first slot whose reading is still good during `slot`.
pub spec fn Village.earliest_reading(self, slot: Int) -> Int {
  (slot.floor_div(96) - @days_ahead) * 96
}

// The level that a reading is taken to leave as `slot` begins, if each slot since went at its
// worst.
pub spec fn Village.least_level(self, reading: Reading, slot: Int) -> Energy {
  decreases max(slot - calendar.slot_at(reading.at, @offset), 0)

  if slot <= calendar.slot_at(reading.at, @offset) { return reading.level }
  firmness.worst_after(@battery, @least_level(reading, slot - 1), @needed_for(slot - 1))
}

// The same, from a level that the slot `from` begins with.
pub spec fn Village.worst_from(self, level: Energy, from: Int, slot: Int) -> Energy {
  decreases max(slot - from, 0)

  if slot <= from { return level }
  firmness.worst_after(@battery, @worst_from(level, from, slot - 1), @needed_for(slot - 1))
}

// The reading will still be good, and even the worst case from it wakes the relay.
pub spec fn Village.is_sure_to_come(self, reading: Reading, slot: Int) -> Bool {
  @is_good_for(reading, slot) and @wakes_at(slot, @least_level(reading, slot))
}

// Even the worst case from the reading wakes the relay, with the slot's cost in hand. A plan marks
// such a slot firm if the reading will still be good.
pub spec fn Village.is_firm_by(self, reading: Reading, slot: Int) -> Bool {
  @wakes_at(slot, @least_level(reading, slot) - @battery.awake_cost)
}

pub spec fn Village.is_firm_from(self, level: Energy, from: Int, slot: Int) -> Bool {
  @wakes_at(slot, @worst_from(level, from, slot) - @battery.awake_cost)
}
