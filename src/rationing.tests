import ./priority { Budget, Demand }
import ./timetable { Rank }

const small: Battery = Battery { capacity: 100, reserve: 20, awake_cost: 10, asleep_cost: 0 }

// Plans these slots as if there were none after them.
fn planned(budget: Budget, level: Energy, needs: [Rank?], sun: [Energy]) -> List<Step> {
  var demands = List<Demand?>.filled(needs.size, none)
  for at, need in reverse needs {
    rank = need else continue
    later = demands[at + 1..]
    demands[at] = Demand { rank, wake_level: priority.wake_level(budget, rank, later, later) }
  }

  ration(budget.battery, level, demands.map(demand => demand?.wake_level), sun)
}

// Each character of `needs` is a slot's rank, or a dot. Draws the slots that are on as #.
fn drawn(
  battery: Battery,
  level: Energy,
  needs: Str,
  sun: [Energy] = [],
  cushion: Size = 0,
) -> Text {
  ranks: List<Rank?> = needs.bytes.map(c => if c == '.' { none } else { Rank.of(Int(c) - '0') })
  var all_sun = copy sun
  all_sun.grow_to(needs.size, 0)
  planned(Budget { battery, cushion, protect_days: 1 }, level, ranks, all_sun)
    .map(step => if step.is_on { "#" } else { "." })
    .join("")
}

test "the relay is on only when it's needed" { expect drawn(small, 100, "0.1.2") == "#.#.#" }

test "the level may reach the reserve, but not pass it" {
  expect drawn(small, 40, "000") == "##."
  expect drawn(small, 39, "000") == "#.."
  expect drawn(small, 5, "000") == "..."
}

test "a short battery goes to the highest needs, and then to the earliest slots" {
  expect drawn(small, 40, "221100") == "....##"
  expect drawn(small, 60, "221100") == "..#.##"
  expect drawn(small, 90, "221100") == "#.####"
}

test "a lower need leaves a higher one a slot's cost in hand" {
  expect drawn(small, 50, "10") == "##"
  expect drawn(small, 49, "10") == ".#"
}

test "a lower need doesn't gamble a higher one on sunshine that hasn't come yet" {
  expect drawn(small, 30, "1.10", sun: [0, 50]) == "..##"
}

test "sleep is paid for to the end of the plan" {
  draining = Battery { ..small, asleep_cost: 1 }
  expect drawn(draining, 33, "0...") == "#..."
  expect drawn(draining, 32, "0...") == "...."
}

test "only the highest need may use the cushion" {
  expect drawn(small, 55, "10", cushion: 15) == "##"
  expect drawn(small, 54, "10", cushion: 15) == ".#"
  expect drawn(small, 30, "10", cushion: 15) == ".#"
}

test "a full battery wastes its sunshine" {
  expect drawn(small, 100, ".000000000", sun: [500]) == ".########."
}

test "an empty plan has no steps" { expect drawn(small, 50, "") == "" }

type FewRanks = Int where 0 <= it <= 2
type Little = Int where 0 <= it <= 30

// The model tries each waking out, by walking through the rest of the plan in the dark. Each higher
// need on the way has to stay awake even once its slot is paid for.
fn would_wake(level: Int, needs: [Rank?]) -> Bool {
  rank = needs[0] else return false
  var left = level - 5
  for at in 1..needs.size {
    is_higher = (needs[at] else rank) < rank
    left -= if is_higher { 5 } else { 1 }
    if is_higher and not would_wake(left, needs[at..]) { return false }
  }

  left >= if rank == 0 { 4 } else { 6 }
}

test "the plan matches a plain model" (start: Little, slots: List<(FewRanks?, Little)>) {
  battery = Battery { capacity: 30, reserve: 4, awake_cost: 5, asleep_cost: 1 }
  needs: List<Rank?> = slots.map(slot => Rank.of(try slot.0))
  sun: List<Energy> = slots.map(slot => Energy(slot.1 / 4))
  var level: Int = start
  for at, step in planned(Budget { battery, cushion: 2, protect_days: 1 }, start, needs, sun) {
    is_on = would_wake(level, needs[at..])
    expect step.level == level and step.is_on == is_on
    level = min(max(level - if is_on { 5 } else { 1 }, 0) + sun[at], 30)
  }
}
