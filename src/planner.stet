// Makes the plan for the coming days, from the village's needs and the latest readings.
import ./battery { Battery, Energy }
import ./calendar { Days, DaysAhead, Slot, UtcOffset, slots_per_day, slots_per_week }
import ./firmness { Mark, firm_cost, worst_at }
import ./priority { Budget, Schedule, demand_at, is_settled, is_weekly, outranks, demands_through }
import ./rationing { Step, follows_rule, lowest_point }
import ./readings { Outlook, Reading }
import ./timetable { Entry, Rank, Timetable, kept_rank }

part proofs/planner

pub type Village {
  pub readonly battery: Battery,
  pub readonly timetable: Timetable,  // the ordinary week
  pub readonly offset: UtcOffset,
  pub readonly days_ahead: DaysAhead,
  pub readonly protect_days: Days,
  schedule: Schedule,                     // worked out from the rest, and from any dates
  needs_of_kept: Map<Int, Size> = Map(),  // the highest need that wants each kept slot, if any does
}
  claim is_weekly(
    budget(@battery, @days_ahead, @protect_days),
    @timetable,
    @days_ahead,
    @schedule.week,
  )
  claim is_settled(budget(@battery, @days_ahead, @protect_days), @days_ahead, @schedule)
  claim every slot in @schedule.start - @schedule.past.size..@schedule.start {
    covers_the_reserve(@battery, @days_ahead, @schedule, slot)
  }

pub fn Village.new(
  battery: Battery,
  take timetable: Timetable,
  offset: UtcOffset,
  days_ahead: DaysAhead,
  protect_days: Days,
) -> Village {
  claim result.is_ordinary()
    and every slot: Slot { result.need_at(slot) == timetable.need_at(slot) }
  claim every slot: Slot { result.counts_as(slot) == timetable.need_at(slot) }

  week = priority.weekly_demands(budget(battery, days_ahead, protect_days), timetable, days_ahead)
  Village { battery, timetable, offset, days_ahead, protect_days, schedule: Schedule { week } }
}

// The operator's entries, and what was settled when they last changed.
pub data Dates {
  entries: List<Entry> = [],
  kept: Set<Int> = Set(),  // the later slots that had been marked firm
  since: Int? = none,      // the first slot that they apply to, unless they were there at startup
}

// The village with these dates, for planning on the day that `slot` is in. Entries may run for
// centuries, so only the days that matter to that day's plans are laid out.
pub fn Village.with_dates(self, dates: Dates, slot: Slot) -> Village {
  claim result.is_like(self) and result.has_dates(dates, slot)
  claim result.counts_by(dates, slot)

  // The slot that's under way and the earlier ones stay as they were.
  claim every earlier in @earliest_reading(slot)..@start_of(dates, slot) {
    result.needed_for(earlier) == @needed_for(earlier)
  }

  claim every earlier in @earliest_reading(slot)..@start_of(dates, slot) {
    result.counts_as(earlier) == @counts_as(earlier)
  }

  first_day = calendar.day_of(slot) - @days_ahead  // An earlier reading would have expired.
  first = first_day * slots_per_day

  // Slots from before the change stay as they were. It's later than `slot + 1` only if the clock
  // has gone back.
  start: Slot = (dates.since else first).clamp(first, slot + 1)
  past = List.filled_by(start - first, at => @schedule.demand(first + at))

  wanted = timetable.lay_out(@timetable.needs, dates.entries, first_day, @days_laid_out())
  var needs: List<Rank?> = List.filled_by(
    wanted.size - past.size,
    at => if dates.kept.has(start + at) { kept_rank } else { wanted[past.size + at] },
  )

  spec all_needs = needs

  // After the last slot that's out of the ordinary, the week's wake levels will do.
  while not needs.is_empty()
      and needs[needs.size - 1] == @timetable.need_at(start + needs.size - 1) {
    invariant needs.size <= all_needs.size and every at in 0..all_needs.size {
      all_needs[at] == if at < needs.size { needs[at] } else { @timetable.need_at(start + at) }
    }

    _ = needs.pop()
  }

  rules = budget(@battery, @days_ahead, @protect_days)
  schedule = priority.dated_schedule(rules, @days_ahead, copy @schedule.week, past, start, needs)
  prove every each in start..start + all_needs.size {
    demand_at(schedule, each)?.rank == all_needs[each - start]
  }

  prove every each in first..start {
    covers_the_reserve(@battery, @days_ahead, schedule, each)
  } by {
    wake_level_covers_the_reserve(self, each)
  }

  var needs_of_kept = Map<Int, Size>()
  for each in first..start + needs.size {
    invariant every done, _ in needs_of_kept { done < each }
    invariant every done in first..each {
      if demand_at(schedule, done)?.rank == kept_rank {
        needs_of_kept.get(done)
          == if done < start { @counts_as(done) } else { wanted[done - first] }
      }
    }

    if schedule.demand(each)?.rank != kept_rank { continue }
    need = if each < start { @wanted_by(each) } else { wanted[each - first] }
    if need is some(rank) { needs_of_kept[each] = rank }
  }

  Village {
    battery: @battery,
    timetable: copy @timetable,
    offset: @offset,
    days_ahead: @days_ahead,
    protect_days: @protect_days,
    schedule,
    needs_of_kept,
  }
}

// The highest need that wants a slot, whether or not it's kept.
fn Village.wanted_by(self, slot: Int) -> Size? {
  claim result == @counts_as(slot)

  rank = try @schedule.demand(slot)?.rank
  if rank == kept_rank { @needs_of_kept.get(slot) } else { rank }
}

// These are the days of an old reading, today, and the days that today's plans make promises about.
// From those, each rank looks `days_ahead` further, and then over the protected days.
fn Village.days_laid_out(self) -> Size {
  promised = max(@days_ahead, @protect_days)
  @days_ahead + 1 + promised + @timetable.needs.size * @days_ahead + @protect_days
}

// The lists have an item for each slot, beginning with the one that's under way.
pub data Plan {
  first_slot: Int,
  steps: List<Step>,
  marks: List<Mark>,
  needs: List<Size?>,  // the rank of the highest that wants each slot, even if it's kept
}
  where needs.size == marks.size,
    marks.size <= 8 * slots_per_day  // so a window's start and length fit in a reply

// Returns none if the latest reading is too old to plan from.
pub fn plan(village: Village, outlook: Outlook, now: Moment) -> Plan? {
  proved require outlook.latest.level <= village.battery.capacity
  claim never panics
  claim is_answer(village, outlook, calendar.slot_at(now, village.offset), result)

  // Once the relay has woken, the level stays at the reserve or above to the end of the plan.
  claim if result is some(made) {
    every woken in 0..made.steps.size {
      every at in woken..made.steps.size {
        if made.steps[woken].is_on {
          lowest_point(village.battery, made.steps[at]) >= village.battery.reserve
        }
      }
    }
  }

  claim if result is some(made) and made.marks.has(:firm) {
    made.steps[0].level - firm_cost(village.battery, made.marks) >= village.battery.reserve
  }

  // Only a slot that's needed is planned, and in an ordinary week not for a need that the operator
  // was warned of.
  claim if result is some(made) {
    every at, step in made.steps {
      if step.is_on {
        village.need_at(made.first_slot + at) is some(rank)
          and if village.is_ordinary() { village.can_ever_wake_for(rank) }
      }
    }
  }

  slot = calendar.slot_at(now, village.offset)
  level = try village.level_at(slot, outlook.latest)

  // The level may already include some of this slot's sunshine, so no more is counted on.
  sun: List<Energy> = List.filled_by(village.slots_planned(slot), at => if at == 0 {
    0
  } else {
    outlook.sun_in(slot + at)
  })

  made = plan_from(village, slot, level, sun, good_for: village.expiry(outlook.latest) - slot)
  prove every at in 0..sun.size {
    worst_at(village.battery, level, village.wake_levels_from(slot), at)
      == village.least_level(outlook.latest, slot + at)
  } by {
    worst_is_least(village, outlook.latest, slot, village.wake_levels_from(slot), at)
  }

  made
}

// `good_for` is how many more slots the reading can be planned from.
fn plan_from(village: Village, slot: Int, level: Energy, sun: [Energy], good_for: Int) -> Plan {
  require level <= village.battery.capacity and sun.size == village.slots_planned(slot)
  claim result.first_slot == slot
  claim result.steps
    == rationing.ration(village.battery, level, village.wake_levels_from(slot), sun)
  claim follows_rule(village.battery, level, village.wake_levels_from(slot), sun, result.steps)
  claim result.marks
    == firmness.mark(village.battery, level, result.steps, village.wake_levels_from(slot), good_for)
  claim result.marks.size == result.steps.size
  claim every at, need in result.needs { need == village.counts_as(slot + at) }
  claim every at in 0..result.steps.size {
    (result.marks[at] is not :off) == result.steps[at].is_on
  }

  // Every plan has the relay on for a slot at the same levels, including the plan that it obeys
  // when the slot comes.
  claim every at in 0..result.steps.size {
    result.steps[at].is_on
      == (village.wake_level(slot + at) is some(needed) and result.steps[at].level >= needed)
  }

  claim if result.marks.has(:firm) {
    level - firm_cost(village.battery, result.marks) >= village.battery.reserve
  }

  // If a need is served, then so is every later slot of a higher need, whatever the sun does.
  claim every woken in 0..sun.size {
    every at in woken..sun.size {
      if result.steps[woken].is_on
          and village.is_in_force(slot + woken)
          and village.need_at(slot + woken) is some(rank)
          and outranks(village.need_at(slot + at), rank) {
        result.steps[at].is_on
      }
    }
  } by {
    waking_is_safe(village, slot, level, sun, result.steps, woken, at)
  }

  // Once the relay wakes for a need, no weather can take a planned slot from a higher one.
  claim every at in 0..sun.size {
    if result.steps[0].is_on
        and village.is_in_force(slot)
        and village.need_at(slot) is some(rank)
        and outranks(village.need_at(slot + at), rank) {
      firmness.is_firm_level(
        village.battery,
        worst_at(village.battery, level, village.wake_levels_from(slot), at),
        village.wake_level(slot + at),
      ) and (result.marks[at] is :firm) == (at < good_for)
    }
  } by {
    waking_is_safe(village, slot, level, sun, result.steps, 0, at)
  }

  // In an ordinary week, a need that the operator was warned of is never planned.
  claim every at in 0..sun.size {
    if result.steps[at].is_on {
      village.need_at(slot + at) is some(rank)
        and if village.is_ordinary() { village.can_ever_wake_for(rank) }
    }
  }

  wake_levels = village.wake_levels_from(slot)
  steps = rationing.ration(village.battery, level, wake_levels, sun)
  marks = firmness.mark(village.battery, level, steps, wake_levels, good_for)
  needs = List.filled_by(marks.size, at => village.wanted_by(slot + at))
  Plan { first_slot: slot, steps, marks, needs }
}

// Lower needs never displace higher ones: add, move or remove the needs from `rank` down as you
// like, and those above it get exactly the same slots.
pub proof fn lower_needs_change_nothing(
  village: Village,
  changed: Village,
  rank: Rank,
  slot: Int,
  level: Energy,
  sun: List<Energy>,
  good_for: Int,
  at: Size,
) {
  require level <= village.battery.capacity, sun.size == village.slots_planned(slot), at < sun.size
  require village.is_in_force(slot), changed.is_in_force(slot)
  require agree_above(rank, village, changed, slot), outranks(village.need_at(slot + at), rank)
  claim plan_from(village, slot, level, sun, good_for).steps[at].is_on
    == plan_from(changed, slot, level, sun, good_for).steps[at].is_on

  rules = budget(village.battery, village.days_ahead, village.protect_days)
  wake_levels = village.wake_levels_from(slot)
  other_levels = changed.wake_levels_from(slot)
  priority.plan_is_sound(rules, village.days_ahead, village.schedule, slot, wake_levels, 0)
  priority.plan_is_sound(rules, village.days_ahead, changed.schedule, slot, other_levels, 0)
  plans_match_above(village, changed, rank, slot)
  priority.plans_agree(
    rules,
    level,
    sun,
    rank,
    demands_through(village.schedule, village.days_ahead, slot),
    wake_levels,
    plan_from(village, slot, level, sun, good_for).steps,
    demands_through(changed.schedule, village.days_ahead, slot),
    other_levels,
    plan_from(changed, slot, level, sun, good_for).steps,
    0,
    at,
  )
}

// Laying the same dates out on a later day changes no slot that a plan has made a promise about. So
// the dates that are too far off to be laid out make no difference.
pub proof fn a_new_day_changes_nothing(
  village: Village,
  renewed: Village,
  dates: Dates,
  slot: Int,
  later: Int,
  at: Int,
) {
  require village.has_dates(dates, slot), renewed.has_dates(dates, later), village.is_like(renewed)
  require slot <= later, renewed.start_of(dates, later) <= at < village.end_of_promises(slot)
  claim village.need_at(at) == renewed.need_at(at)
    and village.needed_for(at) == renewed.needed_for(at)

  rules = budget(village.battery, village.days_ahead, village.protect_days)
  end = village.end_of_promises(slot)
    + (village.timetable.needs.size * village.days_ahead + village.protect_days) * 96
  prove every each in at..end { village.need_at(each) == renewed.need_at(each) } by {
    if not dates.kept.has(each) {
      timetable.only_one_is_first(
        village.need_at(each),
        renewed.need_at(each),
        village.timetable.needs,
        dates.entries,
        each,
      )
    }
  }

  if village.need_at(at) is some(rank) {
    prove (rank + 1) * village.days_ahead <= village.timetable.needs.size * village.days_ahead
    priority.same_demand(rules, village.days_ahead, village.schedule, renewed.schedule, rank, at)
  }
}

// The relay wakes for a kept slot if that leaves the reserve, and sleep through its planned days.
pub proof fn kept_slots_hold_nothing_back(village: Village, slot: Int) {
  require village.is_in_force(slot), village.need_at(slot) == kept_rank
  claim village.needed_for(slot) is some(needed)
    and needed
      == village.battery.reserve
        + village.battery.awake_cost
        + village.battery.asleep_cost * (village.end_of_plan(slot) - slot - 1)

  rules = budget(village.battery, village.days_ahead, village.protect_days)
  priority.stays_settled(rules, village.days_ahead, village.schedule, slot)
  priority.nothing_outranks_kept(
    rules,
    demands_through(village.schedule, village.days_ahead, slot)[1..],
  )
}

// False if, in the ordinary week, higher needs have all of this need's hours, or hold back more
// than the battery holds.
pub fn Village.can_ever_wake_for(self, rank: Rank) -> Bool {
  claim result == any slot in 0..slots_per_week {
    @timetable.need_at(slot) == rank
      and @schedule.week[slot]?.wake_level is some(needed)
      and needed <= @battery.capacity
  }

  for slot in 0..slots_per_week {
    if @timetable.need_at(slot) != rank { continue }
    if @schedule.week[slot]?.wake_level is some(needed) and needed <= @battery.capacity {
      return true
    }
  }

  false
}

// The cushion keeps the highest need's slots firm when a lower need is served. It's the slot's cost
// that a firm slot has in hand, and sleep on the days that later plans will add.
fn budget(battery: Battery, days_ahead: DaysAhead, protect_days: Days) -> Budget {
  cushion = battery.awake_cost + battery.asleep_cost * days_ahead * slots_per_day
  Budget { battery, cushion, protect_days }
}

fn Village.slots_planned(self, slot: Int) -> Size { calendar.slots_through(@days_ahead, slot) }

fn Village.wake_levels_from(self, slot: Int) -> List<Int?> {
  List.filled_by(@slots_planned(slot), at => @wake_level(slot + at))
}

// The level that it will take to wake for a slot when it comes. For a slot on a later day, that
// includes days that today's plan doesn't reach.
pub fn Village.wake_level(self, slot: Int) -> Int? {
  claim if result is some(needed) {
    needed
      >= @battery.reserve + @battery.awake_cost + @battery.asleep_cost * (@slots_planned(slot) - 1)
  }

  proof wake_level_covers_the_reserve(self, slot)
  @schedule.demand(slot)?.wake_level
}

// The first slot that a reading is too old for. It's good for as long as the plan that was made
// when it was taken, so firm windows come even if the log stops.
pub fn Village.expiry(self, reading: Reading) -> Int {
  read_in = calendar.slot_at(reading.at, @offset)
  read_in + @slots_planned(read_in)
}

// The least that the battery can hold at `slot`, given an earlier reading.
pub fn Village.level_at(self, slot: Int, reading: Reading) -> Energy? {
  claim (result is not none) == @is_good_for(reading, slot)
  claim if result is some(level) {
    level == @least_level(reading, slot) and level <= reading.level
  }

  read_in = calendar.slot_at(reading.at, @offset)
  if not read_in <= slot < @expiry(reading) { return none }
  var level = reading.level
  for past in read_in..slot {
    invariant level == @least_level(reading, past) and level <= reading.level

    level = firmness.worst_after(@battery, level, @wake_level(past))
  }

  level
}

// ## The terms that the claims use

// There's a plan exactly when the latest reading is good for the slot.
pub spec fn is_answer(village: Village, outlook: Outlook, slot: Int, answer: Plan?) -> Bool {
  if answer is some(made) {
    is_plan_for(village, outlook, slot, made)
  } else {
    not village.is_good_for(outlook.latest, slot)
  }
}

// The one plan that follows from this outlook during `slot`.
pub spec fn is_plan_for(village: Village, outlook: Outlook, slot: Int, made: Plan) -> Bool {
  made.first_slot == slot
    and village.is_good_for(outlook.latest, slot)
    and made.steps.size == village.end_of_plan(slot) - slot
    and made.marks.size == made.steps.size
    and (every at, need in made.needs { need == village.counts_as(slot + at) })
    and (every at in 0..made.steps.size { step_is_right(village, outlook, made, at) })
    and every at in 0..made.steps.size { mark_is_right(village, outlook.latest, made, at) }
}

pub spec fn step_is_right(village: Village, outlook: Outlook, made: Plan, at: Int) -> Bool {
  step = made.steps[at]
  level = if at == 0 {
    village.least_level(outlook.latest, made.first_slot)
  } else {
    left = max(lowest_point(village.battery, made.steps[at - 1]), 0)
    min(left + sun_counted_on(outlook, made.first_slot, at - 1), village.battery.capacity)
  }

  step.level == level and step.is_on == village.wakes_at(made.first_slot + at, level)
}

pub spec fn mark_is_right(village: Village, reading: Reading, made: Plan, at: Int) -> Bool {
  slot = made.first_slot + at
  (made.marks[at] is not :off) == made.steps[at].is_on
    and (made.marks[at] is :firm)
      == (made.steps[at].is_on
        and village.is_good_for(reading, slot)
        and village.is_firm_by(reading, slot))
}

// The forecast for a slot's hour of the day, except in the slot that's under way.
pub spec fn sun_counted_on(outlook: Outlook, first_slot: Int, at: Int) -> Int {
  if at == 0 { 0 } else { outlook.sun_by_hour[(first_slot + at).floor_mod(96) / 4] }
}

// The midnight that ends a plan that's made during `slot`.
pub spec fn Village.end_of_plan(self, slot: Int) -> Int {
  (slot.floor_div(96) + 1 + @days_ahead) * 96
}

// The midnight that ends the days that are protected during `slot`.
pub spec fn Village.end_of_protection(self, slot: Int) -> Int {
  (slot.floor_div(96) + 1 + @protect_days) * 96
}

pub spec fn Village.is_good_for(self, reading: Reading, slot: Int) -> Bool {
  read_in = calendar.slot_at(reading.at, @offset)
  read_in <= slot < @end_of_plan(read_in)
}

pub spec fn Village.need_at(self, slot: Int) -> Rank? { demand_at(@schedule, slot)?.rank }

// The need that a phone is told that the slot is for.
pub spec fn Village.counts_as(self, slot: Int) -> Rank? {
  if @need_at(slot) == kept_rank { @needs_of_kept.get(slot) } else { @need_at(slot) }
}

pub spec fn Village.needed_for(self, slot: Int) -> Int? { demand_at(@schedule, slot)?.wake_level }

// The slot's wake level has its own cost, the reserve, and sleep through its planned days.
pub spec fn covers_the_reserve(
  battery: Battery,
  days_ahead: DaysAhead,
  schedule: Schedule,
  slot: Int,
) -> Bool {
  later_slots = (days_ahead + 1) * 96 - slot.floor_mod(96) - 1
  if demand_at(schedule, slot) is some(demand) {
    demand.wake_level >= battery.reserve + battery.awake_cost + battery.asleep_cost * later_slots
  } else {
    true
  }
}

// They have the same config.
pub spec fn Village.is_like(self, other: Village) -> Bool {
  @battery == other.battery
    and @offset == other.offset
    and @days_ahead == other.days_ahead
    and @protect_days == other.protect_days
    and @timetable == other.timetable
}

// They wake the relay at the same levels in the slots `from..to`.
pub spec fn Village.agrees_with(self, other: Village, from: Int, to: Int) -> Bool {
  @is_like(other) and every slot in from..to { @needed_for(slot) == other.needed_for(slot) }
}

// The first slot whose reading is still good during `slot`.
pub spec fn Village.earliest_reading(self, slot: Int) -> Int {
  (slot.floor_div(96) - @days_ahead) * 96
}

// The first of those that the dates apply to.
pub spec fn Village.start_of(self, dates: Dates, slot: Int) -> Int {
  first = @earliest_reading(slot)
  if dates.since is some(since) { max(first, min(since, slot + 1)) } else { first }
}

// The midnight that ends the days that a plan in `slot` makes any promise about.
pub spec fn Village.end_of_promises(self, slot: Int) -> Int {
  max(@end_of_plan(slot), @end_of_protection(slot))
}

// As far ahead as matters during `slot`, each slot is kept or has the highest need that wants it.
pub spec fn Village.has_dates(self, dates: Dates, slot: Int) -> Bool {
  end = @end_of_promises(slot) + (@timetable.needs.size * @days_ahead + @protect_days) * 96
  @is_in_force(@start_of(dates, slot)) and every later in @start_of(dates, slot)..end {
    if dates.kept.has(later) {
      @need_at(later) == kept_rank
    } else {
      timetable.is_first_dated_need(@need_at(later), @timetable.needs, dates.entries, later)
    }
  }
}

// To the end of a plan in `slot`, each slot counts as the highest need that wants it, kept or not.
pub spec fn Village.counts_by(self, dates: Dates, slot: Int) -> Bool {
  every later in @start_of(dates, slot)..@end_of_plan(slot) {
    timetable.is_first_dated_need(@counts_as(later), @timetable.needs, dates.entries, later)
  }
}

// No slot is dated.
pub spec fn Village.is_ordinary(self) -> Bool { @schedule.is_ordinary() }

// The village's dates, if it has any, apply from this slot on.
pub spec fn Village.is_in_force(self, slot: Int) -> Bool { @schedule.applies_from(slot) }

pub spec fn Village.wakes_at(self, slot: Int, level: Int) -> Bool {
  @needed_for(slot) is some(needed) and level >= needed
}

// The level that a reading is taken to leave as `slot` begins, if each slot since went at its
// worst.
pub spec fn Village.least_level(self, reading: Reading, slot: Int) -> Energy {
  decreases max(slot - calendar.slot_at(reading.at, @offset), 0)

  if slot <= calendar.slot_at(reading.at, @offset) { return reading.level }
  firmness.worst_after(@battery, @least_level(reading, slot - 1), @needed_for(slot - 1))
}

// The same, from a level that the slot `from` begins with.
pub spec fn Village.worst_from(self, level: Energy, from: Int, slot: Int) -> Energy {
  decreases max(slot - from, 0)

  if slot <= from { return level }
  firmness.worst_after(@battery, @worst_from(level, from, slot - 1), @needed_for(slot - 1))
}

pub spec fn Village.is_firm_from(self, level: Energy, from: Int, slot: Int) -> Bool {
  @wakes_at(slot, @worst_from(level, from, slot) - @battery.awake_cost)
}

// Even the worst case from the reading wakes the relay, with the slot's cost in hand. A plan marks
// such a slot firm if the reading will still be good.
pub spec fn Village.is_firm_by(self, reading: Reading, slot: Int) -> Bool {
  @wakes_at(slot, @least_level(reading, slot) - @battery.awake_cost)
}

// The reading will still be good, and even the worst case from it wakes the relay.
pub spec fn Village.is_sure_to_come(self, reading: Reading, slot: Int) -> Bool {
  @is_good_for(reading, slot) and @wakes_at(slot, @least_level(reading, slot))
}

// The plan has the relay on for the slot that's under way.
pub spec fn Plan.is_on(self) -> Bool { @marks.size > 0 and @marks[0] is not :off }

// As far as a plan in `first` can look, the villages differ only in their needs from `rank` down.
pub spec fn agree_above(rank: Int, village: Village, other: Village, first: Int) -> Bool {
  village.battery == other.battery
    and village.days_ahead == other.days_ahead
    and village.protect_days == other.protect_days
    and every slot in first
        ..village.end_of_plan(first) + (rank * village.days_ahead + village.protect_days) * 96 {
          (need, other_need) = (village.need_at(slot), other.need_at(slot))
          if outranks(need, rank) or outranks(other_need, rank) { need == other_need }
        }
}
