part of rationing

// Whether the level at this slot could serve every need above `rank` from there on, in the dark.
spec fn is_covered(budget: Budget, rank: Int, needs: [Rank?], steps: [Step], at: Int) -> Bool {
  steps[at].level >= budget.battery.reserve + upkeep(budget, rank, needs[at..])
}

proof fn upkeep_splits(budget: Budget, rank: Int, needs: [Rank?], at: Int) {
  require 0 <= at < needs.size
  claim upkeep(budget, rank, needs[at..])
    == upkeep(budget, rank, needs[at + 1..])
      + if outranks(needs[at], rank) {
        budget.battery.awake_cost
      } else {
        budget.battery.asleep_cost
      }
}

proof fn lower_ranks_keep_more(budget: Budget, higher: Int, lower: Int, needs: [Rank?]) {
  require higher <= lower
  claim 0 <= upkeep(budget, higher, needs) <= upkeep(budget, lower, needs)
}

// A slot that begins covered ends covered, and is on if its need is above `rank`. So does a slot in
// which the relay wakes for a need that isn't above `rank`.
proof fn one_step(
  budget: Budget,
  start: Int,
  needs: [Rank?],
  sun: [Energy],
  steps: [Step],
  rank: Int,
  at: Int,
) {
  require follows_rule(budget, start, needs, sun, steps), 0 <= at < needs.size
  require is_covered(budget, rank, needs, steps, at)
    or (steps[at].is_on and not outranks(needs[at], rank))
  claim lowest_point(budget.battery, steps[at]) >= budget.battery.reserve
  claim if outranks(needs[at], rank) { steps[at].is_on }
  claim if at + 1 < needs.size { is_covered(budget, rank, needs, steps, at + 1) }

  upkeep_splits(budget, rank, needs, at)
  if needs[at] is some(own) {
    lower_ranks_keep_more(budget, min(own, rank), max(own, rank), needs[at + 1..])
  }
}

proof fn stays_covered(
  budget: Budget,
  start: Int,
  needs: [Rank?],
  sun: [Energy],
  steps: [Step],
  rank: Int,
  from: Int,
  to: Int,
) {
  require follows_rule(budget, start, needs, sun, steps), 0 <= from <= to < needs.size
  require is_covered(budget, rank, needs, steps, from)
    or (steps[from].is_on and not outranks(needs[from], rank))
  claim lowest_point(budget.battery, steps[to]) >= budget.battery.reserve
  claim if outranks(needs[to], rank) { steps[to].is_on }
  decreases to - from

  one_step(budget, start, needs, sun, steps, rank, from)
  if from < to {
    stays_covered(budget, start, needs, sun, steps, rank, from + 1, to)
  }
}

proof fn waking_is_safe(
  budget: Budget,
  start: Int,
  needs: [Rank?],
  sun: [Energy],
  steps: [Step],
  woken: Int,
  at: Int,
) {
  require follows_rule(budget, start, needs, sun, steps), 0 <= woken <= at < needs.size
  claim if steps[woken].is_on {
    lowest_point(budget.battery, steps[at]) >= budget.battery.reserve
  }

  claim if steps[woken].is_on and needs[woken] is some(rank) and outranks(needs[at], rank) {
    steps[at].is_on
  }

  if steps[woken].is_on and needs[woken] is some(rank) {
    stays_covered(budget, start, needs, sun, steps, rank, woken, at)
  }
}

proof fn sleep_is_safe(
  budget: Budget,
  start: Int,
  needs: [Rank?],
  sun: [Energy],
  steps: [Step],
  at: Int,
) {
  require follows_rule(budget, start, needs, sun, steps), 0 <= at < needs.size
  claim if start - budget.battery.asleep_cost * needs.size >= budget.battery.reserve {
    lowest_point(budget.battery, steps[at]) >= budget.battery.reserve
  }

  if start - budget.battery.asleep_cost * needs.size >= budget.battery.reserve {
    stays_covered(budget, start, needs, sun, steps, 0, 0, at)
  }
}

proof fn same_upkeep(
  budget: Budget,
  rank: Int,
  own: Int,
  needs: [Rank?],
  others: [Rank?],
  from: Int,
) {
  require agree_above(rank, needs, others), own <= rank, 0 <= from <= needs.size
  claim upkeep(budget, own, needs[from..]) == upkeep(budget, own, others[from..])
  decreases needs.size - from

  if from < needs.size { same_upkeep(budget, rank, own, needs, others, from + 1) }
}

// The two plans have the same levels until one of them wakes for a lower need. From then on, both
// are covered.
proof fn plans_agree(
  budget: Budget,
  start: Int,
  sun: [Energy],
  rank: Int,
  needs: [Rank?],
  steps: [Step],
  other_needs: [Rank?],
  other_steps: [Step],
  from: Int,
  to: Int,
) {
  require follows_rule(budget, start, needs, sun, steps)
  require follows_rule(budget, start, other_needs, sun, other_steps)
  require agree_above(rank, needs, other_needs), 0 <= from <= to < needs.size
  require outranks(needs[to], rank), from == 0 or steps[from].level == other_steps[from].level
  claim steps[to].is_on == other_steps[to].is_on
  decreases to - from

  prove step_follows_rule(budget, start, needs, sun, steps, from)
  prove step_follows_rule(budget, start, other_needs, sun, other_steps, from)

  if outranks(needs[from], rank) and needs[from] is some(own) {
    same_upkeep(budget, rank, own, needs, other_needs, from + 1)
  }

  if from < to {
    prove step_follows_rule(budget, start, needs, sun, steps, from + 1)
    prove step_follows_rule(budget, start, other_needs, sun, other_steps, from + 1)
    if steps[from].is_on == other_steps[from].is_on {
      plans_agree(budget, start, sun, rank, needs, steps, other_needs, other_steps, from + 1, to)
    } else {
      if steps[from].is_on {
        one_step(budget, start, needs, sun, steps, rank, from)
      } else {
        one_step(budget, start, other_needs, sun, other_steps, rank, from)
      }

      stays_covered(budget, start, needs, sun, steps, rank, from + 1, to)
      stays_covered(budget, start, other_needs, sun, other_steps, rank, from + 1, to)
    }
  }
}
