// The relay's battery, and what one slot of time does to it. A slot is a quarter of an hour.

// Whole energy units, of whatever size the village chooses.
pub type Energy = Int where 0 <= it <= 1_000_000_000_000

pub data Battery {
  capacity: Energy,
  reserve: Energy,      // set aside for emergencies
  awake_cost: Energy,   // the most that the relay uses in a slot when it's on
  asleep_cost: Energy,  // the most that it uses in a slot when it's off
}
  where reserve <= capacity, "the reserve can't be more than the capacity",
    asleep_cost <= awake_cost, "asleep_cost can't be more than awake_cost"

pub fn Battery.cost(self, is_on: Bool) -> Energy {
  if is_on { @awake_cost } else { @asleep_cost }
}

// The slot's cost is paid before its sunshine arrives, and a full battery wastes the rest.
pub fn Battery.level_after(self, level: Energy, is_on: Bool, sun: Energy) -> Energy {
  min(max(level - @cost(is_on), 0) + sun, @capacity)
}
