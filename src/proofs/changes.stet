part of relay

// The promises were made from different readings, and a newer one may leave less. But the reading
// that leaves the most makes them all firm, and a change leaves it so.
spec fn best_reading(village: Village, looks: [Look], at: Int) -> Reading {
  require 0 <= at < looks.size
  decreases at

  (latest, slot) = (looks[at].answer.outlook.latest, looks[at].slot())
  if at == 0 { return latest }
  earlier = best_reading(village, looks, at - 1)
  if village.least_level(earlier, slot) > village.least_level(latest, slot) {
    earlier
  } else {
    latest
  }
}

spec fn best_level(village: Village, looks: [Look], at: Int) -> Energy {
  require 0 <= at < looks.size

  village.least_level(best_reading(village, looks, at), looks[at].slot())
}

proof fn best_is_true(village: Village, run: Run, looks: [Look], at: Int) {
  require is_history(village, run, looks), 0 <= at < looks.size
  claim is_next(village, run, looks, at)
  claim was_taken(village, run, best_reading(village, looks, at))
  claim best_reading(village, looks, at).at <= looks[at].answer.outlook.latest.at
  decreases at

  if at > 0 { best_is_true(village, run, looks, at - 1) }
}

proof fn promises_last(looks: [Look], from: Int, to: Int, slot: Int) {
  require 0 <= from <= to < looks.size
  claim if looks[from].promises(slot) { was_promised(looks, to, slot) }
  decreases to - from

  if from < to { promises_last(looks, from, to - 1, slot) }
}

proof fn promises_stay_firm(village: Village, run: Run, looks: [Look], at: Int, slot: Int) {
  require is_history(village, run, looks), 0 <= at < looks.size
  require looks[at].slot() <= slot, was_promised(looks, at, slot)
  claim village.is_good_for(looks[at].answer.outlook.latest, slot)
  claim looks[at].answer.village.is_firm_from(
    best_level(village, looks, at),
    looks[at].slot(),
    slot,
  )
  decreases at

  (here, now) = (looks[at].answer.village, looks[at].slot())
  best_is_true(village, run, looks, at)
  if looks[at].promises(slot) {
    firm_mark_is_right(village, run, looks[at].answer, slot)
    more_leaves_more(
      here,
      village.least_level(looks[at].answer.outlook.latest, now),
      best_level(village, looks, at),
      now,
      slot,
    )
  } else {
    (before, then) = (looks[at - 1].answer.village, looks[at - 1].slot())
    (reading, level) = (best_reading(village, looks, at - 1), best_level(village, looks, at - 1))
    best_is_true(village, run, looks, at - 1)
    promises_stay_firm(village, run, looks, at - 1, slot)
    prove then <= now and slot < village.end_of_plan(then)
    prove before.agrees_with(here, then, then + 1)
    if identical(looks[at].dates, looks[at - 1].dates) {
      // Both had these dates for all of those slots. Saying so keeps the search short.
      prove here.start_of(looks[at].dates, now) <= then + 1 and slot < before.end_of_promises(then)
      prove every each in then + 1..slot + 1 {
        before.needed_for(each) == here.needed_for(each)
      } by {
        a_new_day_changes_nothing(before, here, looks[at].dates, then, now, each)
      }

      same_worst(before, here, level, then, slot)
    } else if slot > now {
      prove is_change(looks, at)
      prove every each in now + 1..slot + 1 {
        if here.need_at(each) == timetable.kept_rank { before.is_firm_from(level, now, each) }
      } by {
        prove looks[at].dates.kept.has(each)
        promises_stay_firm(village, run, looks, at - 1, each)
      }

      prove looks[at].dates.kept.has(slot)
      kept_lose_nothing(before, here, level, now, slot)
    }

    prove here.is_firm_from(level, then, slot)

    // What that reading leaves by now is no more than the best does.
    worst_goes_on(here, level, then, now, slot)
    same_worst(here, village, level, then, now)
    least_goes_on(village, reading, then, now)
    more_leaves_more(
      here,
      village.least_level(reading, now),
      best_level(village, looks, at),
      now,
      slot,
    )
  }
}

proof fn firm_mark_is_right(village: Village, run: Run, answer: Answer, slot: Int) {
  require was_given(village, run, answer)
  require answer.plan is some(made) and made.marks.get(slot - made.first_slot) == :firm
  claim village.is_good_for(answer.outlook.latest, slot)
  claim answer.village.is_firm_from(
    village.least_level(answer.outlook.latest, slot_of(village, answer.now)),
    slot_of(village, answer.now),
    slot,
  )

  now = slot_of(village, answer.now)
  if answer.plan is some(made) {
    prove planner.mark_is_right(answer.village, answer.outlook.latest, made, slot - now)
  }

  same_least(answer.village, village, answer.outlook.latest, now)
  least_goes_on(answer.village, answer.outlook.latest, now, slot)
}

// ## The worst case, from a level

proof fn least_goes_on(village: Village, reading: Reading, from: Int, to: Int) {
  require slot_of(village, reading.at) <= from <= to
  claim village.least_level(reading, to)
    == village.worst_from(village.least_level(reading, from), from, to)
  decreases to - from

  if from < to { least_goes_on(village, reading, from, to - 1) }
}

proof fn worst_goes_on(village: Village, level: Energy, from: Int, middle: Int, to: Int) {
  require from <= middle <= to
  claim village.worst_from(level, from, to)
    == village.worst_from(village.worst_from(level, from, middle), middle, to)
  decreases to - middle

  if middle < to { worst_goes_on(village, level, from, middle, to - 1) }
}

proof fn same_worst(village: Village, other: Village, level: Energy, from: Int, to: Int) {
  require village.agrees_with(other, from, to)
  claim village.worst_from(level, from, to) == other.worst_from(level, from, to)
  decreases max(to - from, 0)

  if from < to { same_worst(village, other, level, from, to - 1) }
}

proof fn more_leaves_more(village: Village, less: Energy, more: Energy, from: Int, to: Int) {
  require less <= more
  claim village.worst_from(less, from, to) <= village.worst_from(more, from, to)
  decreases max(to - from, 0)

  if from < to { more_leaves_more(village, less, more, from, to - 1) }
}

proof fn loss_never_grows(village: Village, less: Energy, more: Energy, from: Int, to: Int) {
  require less >= more - village.battery.awake_cost
  claim village.worst_from(less, from, to)
    >= village.worst_from(more, from, to) - village.battery.awake_cost
  decreases max(to - from, 0)

  if from < to { loss_never_grows(village, less, more, from, to - 1) }
}
