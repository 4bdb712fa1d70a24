// Judges whether the slots that were promised can still be counted on.
import ./firmness
import ./readings { Reading }
import ./village { Village }

// Whether a promise stands, now that `latest` has followed `earlier`. It has to be sure to come.
//
// A reading that's taken partway through a slot is charged for all of it, which is what a firm slot
// has its cost in hand for. If the level has dropped by more than that, something else has drained
// the battery, and the slot has to be firm again, for the next such reading.
pub fn stands(
  village: Village,
  promised: Int,
  earlier: Reading,
  latest: Reading,
  slot: Int,
) -> Bool {
  claim result == lets_stand(village, promised, earlier, latest, slot)

  level = village.level_at(promised, latest) else return false
  wake_level = village.wake_level(promised)
  if has_dropped(village, earlier, latest, slot) {
    return firmness.is_firm_level(village.battery, level, wake_level)
  }

  wake_level is some(needed) and level >= needed
}

fn has_dropped(village: Village, earlier: Reading, latest: Reading, slot: Int) -> Bool {
  village.level_at(slot, earlier) is some(expected)
    and village.level_at(slot, latest) is some(level)
    and level < expected - village.battery.awake_cost
}

// ## The terms that the claims use

// As `slot` begins, the latest reading leaves less than the relay's costs could explain.
spec fn is_drop(village: Village, earlier: Reading, latest: Reading, slot: Int) -> Bool {
  village.is_good_for(earlier, slot)
    and village.is_good_for(latest, slot)
    and village.least_level(latest, slot)
      < village.least_level(earlier, slot) - village.battery.awake_cost
}

// The promised slot is sure to come, and after a drop it's firm too.
pub spec fn lets_stand(
  village: Village,
  promised: Int,
  earlier: Reading,
  latest: Reading,
  slot: Int,
) -> Bool {
  village.is_sure_to_come(latest, promised)
    and if is_drop(village, earlier, latest, slot) { village.is_firm_by(latest, promised) }
}
