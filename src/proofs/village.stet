part of village

// A plan's worst case carries on from the one that led up to its first slot.
pub proof fn worst_is_least(
  village: Village,
  reading: Reading,
  slot: Int,
  wake_levels: [Int?],
  at: Int,
) {
  require village.is_good_for(reading, slot), 0 <= at < wake_levels.size
  require every each in 0..wake_levels.size { wake_levels[each] == village.needed_for(slot + each) }
  claim worst_at(village.battery, village.least_level(reading, slot), wake_levels, at)
    == village.least_level(reading, slot + at)
  decreases at

  if at > 0 { worst_is_least(village, reading, slot, wake_levels, at - 1) }
}

pub proof fn wake_level_covers_the_reserve(village: Village, slot: Int) {
  claim covers_the_reserve(village.battery, village.days_ahead, village.schedule, slot)

  rules = village.budget()
  if village.is_in_force(slot) {
    priority.stays_settled(rules, village.days_ahead, village.schedule, slot)
  } else if slot < village.schedule.start - village.schedule.past.size {
    prove priority.is_settled_at(
      rules,
      village.days_ahead,
      Schedule { week: village.schedule.week },
      slot.floor_mod(672),
    )
  }
}

// A reading that wakes the relay for a need makes the planned slots of higher ones firm.
pub proof fn waking_makes_firm(village: Village, reading: Reading, slot: Int, later: Int) {
  require village.is_good_for(reading, slot), slot <= later < village.end_of_plan(slot)
  require village.is_in_force(slot), village.wakes_at(slot, village.least_level(reading, slot))
  require village.need_at(slot) is some(rank) and outranks(village.need_at(later), rank)
  claim village.is_firm_by(reading, later)

  rules = village.budget()
  demands = demands_through(village.schedule, village.days_ahead, slot)
  wake_levels = demands.map(demand => demand?.wake_level)
  level = village.least_level(reading, slot)
  priority.plan_is_sound(rules, village.days_ahead, village.schedule, slot, wake_levels, 0)
  worst_is_least(village, reading, slot, wake_levels, later - slot)
  if demands[0] is some(own) {
    priority.worst_stays_covered(rules, demands, wake_levels, level, own.rank, later - slot)
  }
}

// A reading that wakes the relay for a lower need makes the highest need's protected slots firm.
pub proof fn waking_protects(village: Village, reading: Reading, slot: Int, later: Int) {
  require village.is_good_for(reading, slot), slot <= later < village.end_of_protection(slot)
  require village.is_in_force(slot), village.wakes_at(slot, village.least_level(reading, slot))
  require village.need_at(slot) is some(rank) and rank > 0, village.need_at(later) == 0
  claim village.is_firm_by(reading, later)

  if slot < later { stays_protected(village, reading, slot, later - slot) }
}

// As each later slot of the protected days begins, the worst case still has enough for the rest.
proof fn stays_protected(village: Village, reading: Reading, slot: Int, at: Int) {
  require village.is_good_for(reading, slot), 0 < at < village.end_of_protection(slot) - slot
  require village.is_in_force(slot), village.wakes_at(slot, village.least_level(reading, slot))
  require village.need_at(slot) is some(rank) and rank > 0
  claim village.least_level(reading, slot + at) >= priority.protection(
    village.battery,
    demands_through(village.schedule, village.protect_days, slot)[at..],
  )
  decreases at

  rules = village.budget()
  rest = demands_through(village.schedule, village.protect_days, slot)[at..]
  priority.lower_need_protects(rules, village.days_ahead, village.schedule, slot + at - 1, rest)
  if at > 1 { stays_protected(village, reading, slot, at - 1) }
}

// The dates changed during `slot`, which began with `level`. Even the worst case from that would
// have woken the relay for each kept slot up to `last`.
pub spec fn kept_were_sure(
  before: Village,
  after: Village,
  level: Energy,
  slot: Int,
  last: Int,
) -> Bool {
  before.agrees_with(after, slot, slot + 1)
    and after.is_in_force(slot + 1)
    and slot < last < after.end_of_plan(slot)
    and every each in slot + 1..last + 1 {
      if after.need_at(each) == kept_rank {
        before.wakes_at(each, before.worst_from(level, slot, each))
      }
    }
}

pub proof fn kept_lose_nothing(
  before: Village,
  after: Village,
  level: Energy,
  slot: Int,
  kept: Int,
) {
  require kept_were_sure(before, after, level, slot, kept), after.need_at(kept) == kept_rank
  claim after.wakes_at(kept, after.worst_from(level, slot, kept))
  claim if before.is_firm_from(level, slot, kept) { after.is_firm_from(level, slot, kept) }

  change_leaves_enough(before, after, level, slot, kept, kept)
  kept_slots_hold_nothing_back(after, kept)
  wake_level_covers_the_reserve(before, kept)
  prove before.wakes_at(kept, before.worst_from(level, slot, kept))
}

// Until the relay wakes for a need, it spends no more than it did before the change. Once it has,
// it has left enough for the kept slots.
proof fn change_leaves_enough(
  before: Village,
  after: Village,
  level: Energy,
  slot: Int,
  last: Int,
  later: Int,
) {
  require kept_were_sure(before, after, level, slot, last), slot < later <= last
  claim after.worst_from(level, slot, later) >= min(
    before.worst_from(level, slot, later),
    priority.upkeep(
      after.budget(),
      0,
      demands_through(after.schedule, after.days_ahead, slot)[later - slot..],
    ),
  )
  decreases later - slot

  if later > slot + 1 {
    change_leaves_enough(before, after, level, slot, last, later - 1)
    rules = after.budget()
    demands = demands_through(after.schedule, after.days_ahead, slot)
    wake_levels = demands.map(demand => demand?.wake_level)
    at = later - 1 - slot
    prove demands[at] == demand_at(after.schedule, later - 1)
    if after.need_at(later - 1) == kept_rank {
      // It was sure to come, so the relay would have paid for it before the change too.
      prove before.wakes_at(later - 1, before.worst_from(level, slot, later - 1))
    } else if demands[at] is some(demand) {
      priority.plan_is_sound(rules, after.days_ahead, after.schedule, slot, wake_levels, 1)
      priority.leaves_more(rules, 0, demands[at + 1..], demand.rank, demands[at + 1..])
    }
  }
}
