const small: Battery = Battery { capacity: 100, reserve: 20, awake_cost: 10, asleep_cost: 0 }

// Marks a plan that's on for every slot that has a wake level.
fn marks(level: Energy, wake_levels: [Int?], good_for: Int = 96) -> List<Mark> {
  steps = wake_levels.map(each => Step { level, is_on: each is not none })
  mark(small, level, steps, wake_levels, good_for)
}

test "a firm slot has one slot's cost in hand" {
  expect marks(50, [30, none, 30, 30]) == [:firm, :off, :firm, :sunshine]
  expect marks(49, [30, none, 30, 30]) == [:firm, :off, :sunshine, :sunshine]
}

test "a slot that the plan leaves off is never firm" {
  expect mark(small, 100, [Step { level: 100, is_on: false }], [30], good_for: 1) == [:off]
}

test "nothing is firm once the reading has expired" {
  expect marks(100, [30, 30, 30, none], good_for: 2) == [:firm, :firm, :sunshine, :off]
}

test "a little sun can leave the battery lower than none would" {
  // In the dark the relay sleeps through this slot. With one more unit, it wakes.
  expect worst_after(small, 49, 50) == 40
  expect worst_after(small, 39, 50) == 39
  expect marks(49, [50, 35]) == [:sunshine, :sunshine]
}

test "an empty battery stays at zero" {
  expect worst_after(Battery { ..small, asleep_cost: 3 }, 2, each(none, 50)) == 0
}
