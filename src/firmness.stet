// Decides which planned slots can be promised.
//
// The plan is made afresh as readings arrive, and the relay wakes for a slot if the battery is then
// at that slot's wake level. A slot is *sure to come* if the battery will be that high, whatever
// happens first. It's *firm* if it will also have the slot's cost in hand, on top of that. A slot
// that nobody needs has no wake level.
import ./battery { Battery, Energy }
import ./rationing { Step, leave_the_reserve }

pub type Mark = off | sunshine | firm

// The least that the battery can hold after a slot, if it holds at least `level` before it. Pure
// darkness isn't always the worst case: a little sun can wake the relay, and cost more than it
// gave.
pub fn worst_after(battery: Battery, level: Energy, wake_level: Int?) -> Energy {
  // No start leaves less, and some start leaves just that. It may be one that's over the capacity.
  claim every start: Int {
    if start >= level { left_after(battery, start, wake_level) >= result }
  }

  claim result == left_after(battery, level, wake_level)
    or (wake_level is some(needed)
      and needed > level
      and result == left_after(battery, needed, wake_level))

  asleep = level - battery.asleep_cost
  awake = max(level, wake_level else return max(asleep, 0)) - battery.awake_cost
  max(min(asleep, awake), 0)
}

// A reading that's taken late in a slot is lower by up to that slot's cost. A firm slot has that
// much in hand, so that such a reading can't cut it short.
pub fn is_firm_level(battery: Battery, worst_level: Energy, wake_level: Int?) -> Bool {
  wake_level is some(needed) and worst_level - battery.awake_cost >= needed
}

// Only the first `good_for` slots can be firm. After those, the reading will be too old to plan
// from, and the relay will sleep unless another has come.
pub fn mark(
  battery: Battery,
  level: Energy,
  steps: [Step],
  wake_levels: [Int?],
  good_for: Int,
) -> List<Mark> {
  require wake_levels.size == steps.size
  proved require leave_the_reserve(battery, wake_levels)
  claim result.size == steps.size
  claim every at in 0..steps.size { (result[at] is not :off) == steps[at].is_on }
  claim every at in 0..steps.size {
    (result[at] is :firm)
      == (steps[at].is_on
        and at < good_for
        and is_firm_level(battery, worst_at(battery, level, wake_levels, at), wake_levels[at]))
  }

  // With no further sunshine, the battery can pay for all the firm slots, and for sleep in the
  // rest.
  claim if result.has(:firm) { level - firm_cost(battery, result) >= battery.reserve }

  var marks = List<Mark>(), worst = level
  for at, step in steps {
    invariant marks.size == at and worst == worst_at(battery, level, wake_levels, at)
    invariant worst <= max(level - firm_cost(battery, marks), 0)
    invariant if marks.has(:firm) {
      level - firm_cost(battery, marks) >= battery.reserve + battery.asleep_cost * (steps.size - at)
    }

    marks.push(
      if not step.is_on {
        :off
      } else if at < good_for and is_firm_level(battery, worst, wake_levels[at]) {
        :firm
      } else {
        :sunshine
      }
    )
    worst = worst_after(battery, worst, wake_levels[at])
  }

  marks
}

// ## The terms that the claims use

pub spec fn firm_cost(battery: Battery, marks: [Mark]) -> Int {
  marks.sum(each => if each is :firm { battery.awake_cost } else { battery.asleep_cost })
}

// What a slot with no sun leaves, if the relay wakes for it when it should.
spec fn left_after(battery: Battery, start: Int, wake_level: Int?) -> Int {
  wakes = wake_level is some(needed) and start >= needed
  max(start - if wakes { battery.awake_cost } else { battery.asleep_cost }, 0)
}

pub spec fn worst_at(battery: Battery, level: Energy, wake_levels: [Int?], at: Int) -> Energy {
  if not 0 < at <= wake_levels.size { return level }
  worst_after(battery, worst_at(battery, level, wake_levels, at - 1), wake_levels[at - 1])
}
