// Remembers which slots have been promised, and judges whether they can still be counted on.
import ./firmness
import ./planner { Plan }
import ./readings { Reading }
import ./village { Village }

pub type Promises {
  pub readonly slots: Set<Int> = Set(),  // those to come that were marked firm, and not called off
  pub readonly planned_in: Int? = none,  // the first slot of the last plan
}

pub fn Promises.new() -> Promises { Promises {} }

pub fn Promises.remember(edit self, plan: Plan) {
  claim @planned_in == plan.first_slot
  claim every each: Int {
    @slots.has(each)
      == (each > plan.first_slot
        and ((old @slots).has(each) or plan.marks.get(each - plan.first_slot) == :firm))
  }

  for at, mark in plan.marks {
    invariant every each: Int {
      @slots.has(each)
        == ((old @slots).has(each) or plan.marks[..at].get(each - plan.first_slot) == :firm)
    }

    if mark is :firm { @slots.add(plan.first_slot + at) }
  }

  @forget_through(plan.first_slot)
  @planned_in = plan.first_slot
}

pub fn Promises.forget_through(edit self, slot: Int) { @slots.retain(each => each > slot) }

pub fn Promises.forget_all(edit self) { @slots.clear() }

// Whether every promise for `since` or later stands.
pub fn Promises.all_stand(
  self,
  since: Int,
  village: Village,
  earlier: Reading,
  latest: Reading,
  slot: Int,
) -> Bool {
  @slots.all(each => each < since or stands(village, each, earlier, latest, slot))
}

// Whether a promise stands, now that `latest` has followed `earlier`. It has to be sure to come.
//
// A reading that's taken partway through a slot is charged for all of it, which is what a firm slot
// has its cost in hand for. If the level has dropped by more than that, something else has drained
// the battery, and the slot has to be firm again, for the next such reading.
fn stands(village: Village, promised: Int, earlier: Reading, latest: Reading, slot: Int) -> Bool {
  claim result == lets_stand(village, promised, earlier, latest, slot)

  level = village.level_at(promised, latest) else return false
  wake_level = village.wake_level(promised)
  if has_dropped(village, earlier, latest, slot) {
    return firmness.is_firm_level(village.battery, level, wake_level)
  }

  wake_level is some(needed) and level >= needed
}

fn has_dropped(village: Village, earlier: Reading, latest: Reading, slot: Int) -> Bool {
  village.level_at(slot, earlier) is some(expected)
    and village.level_at(slot, latest) is some(level)
    and level < expected - village.battery.awake_cost
}

// ## The terms that the claims use

pub spec fn Promises.remembers(self, plan: Plan) -> Bool {
  every at in 1..plan.marks.size {
    if plan.marks[at] is :firm { @slots.has(plan.first_slot + at) }
  }
}

// As `slot` begins, the latest reading leaves less than the relay's costs could explain.
spec fn is_drop(village: Village, earlier: Reading, latest: Reading, slot: Int) -> Bool {
  village.is_good_for(earlier, slot)
    and village.is_good_for(latest, slot)
    and village.least_level(latest, slot)
      < village.least_level(earlier, slot) - village.battery.awake_cost
}

// The promised slot is sure to come, and after a drop it's firm too.
pub spec fn lets_stand(
  village: Village,
  promised: Int,
  earlier: Reading,
  latest: Reading,
  slot: Int,
) -> Bool {
  village.is_sure_to_come(latest, promised)
    and if is_drop(village, earlier, latest, slot) { village.is_firm_by(latest, promised) }
}
