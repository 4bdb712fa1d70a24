// Works out the level that it takes to wake for each slot of the week.
//
// The relay wakes for a need only if, with no more sunshine, every planned slot of a higher need
// would then be firm. When such a slot comes, it looks ahead over its own planned days, which may
// reach further. So each need's wake levels are built on those of the needs above it.
import ./battery { Battery }
import ./calendar { DaysAhead, slots_per_week, slots_planned }
import ./timetable { Rank, Timetable }

// Every need but the highest leaves `cushion` in the battery at the end of the planned days.
pub data Budget { battery: Battery, cushion: Size }

// A slot's need, and the level that it takes to wake for it. A slot that nobody needs has none.
pub data Demand { rank: Rank, wake_level: Int }

// A demand for each slot of the week that begins with slot 0. Every week is the same.
pub fn weekly_demands(
  budget: Budget,
  timetable: Timetable,
  days_ahead: DaysAhead,
) -> List<Demand?> {
  needs = List.filled_by(slots_per_week, slot => timetable.need_at(slot))
  lowest = needs.map(need => need else 0).max() else 0
  var week = List<Demand?>.filled(slots_per_week, none)
  for rank in 0..lowest + 1 {
    week = List.filled_by(slots_per_week, slot => if needs[slot] == rank {
      Demand { rank, wake_level: wake_level(budget, rank, planned(week, days_ahead, slot)[1..]) }
    } else {
      week[slot]
    })
  }

  week
}

// The demands of the slots that a plan has if it's made during `slot`.
pub fn planned(week: [Demand?], days_ahead: DaysAhead, slot: Int) -> List<Demand?> {
  require week.size == slots_per_week

  List.filled_by(slots_planned(days_ahead, slot), at => week[(slot + at).floor_mod(slots_per_week)])
}

// The level that it takes to wake for a need of this rank, given the later slots of its plan.
pub fn wake_level(budget: Budget, rank: Rank, later: [Demand?]) -> Int {
  battery = budget.battery
  var kept_back: Int = battery.reserve + if rank > 0 { budget.cushion } else { 0 }
  for _, demand in reverse later {
    if demand is some(higher) and higher.rank < rank {
      // To be firm, it needs its own cost in hand on top of its wake level.
      kept_back = max(kept_back, higher.wake_level) + battery.awake_cost
    } else {
      kept_back += battery.asleep_cost
    }
  }

  kept_back + battery.awake_cost
}

// ## The terms that the claims use

pub spec fn outranks(need: Rank?, rank: Int) -> Bool { need is some(other) and other < rank }
