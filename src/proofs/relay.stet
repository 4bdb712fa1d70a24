part of relay

// An answer does what the wake levels that really applied call for.
proof fn answer_is_right(village: Village, run: Run, answer: Answer) {
  require was_given(village, run, answer)
  claim (answer.plan is not none)
    == village.is_good_for(answer.outlook.latest, slot_of(village, answer.now))
  claim if answer.plan is some(made) {
    level = village.least_level(answer.outlook.latest, slot_of(village, answer.now))
    made.steps[0].level == level
      and answer.is_on() == village.wakes_at(slot_of(village, answer.now), level)
  }

  if answer.plan is some(made) {
    same_least(answer.village, village, answer.outlook.latest, slot_of(village, answer.now))
  }
}

proof fn same_least(village: Village, other: Village, reading: Reading, slot: Int) {
  require village.agrees_with(other, slot_of(village, reading.at), slot)
  claim village.least_level(reading, slot) == other.least_level(reading, slot)
  decreases max(slot - slot_of(village, reading.at), 0)

  if slot > slot_of(village, reading.at) { same_least(village, other, reading, slot - 1) }
}

// While the dates don't change, what an answer's reading made firm stays firm.
proof fn stays_firm(village: Village, run: Run, earlier: Answer, later: Answer) {
  require are_in_turn(village, run, earlier, later), has_not_changed(village, earlier, later)
  claim if earlier.plan is not none {
    earlier.village.is_firm_by(earlier.outlook.latest, slot_of(village, later.now))
      == village.is_firm_by(earlier.outlook.latest, slot_of(village, later.now))
  }

  if earlier.plan is not none {
    same_least(earlier.village, village, earlier.outlook.latest, slot_of(village, later.now))
  }
}

// The battery really holds what a reading is taken to leave: when it's read, and as each later slot
// begins.
proof fn holds_the_least(village: Village, run: Run, reading: Reading, slot: Int) {
  require could_happen(village, run), was_taken(village, run, reading)
  require run.has(slot), slot_of(village, reading.at) <= slot
  claim run.quarter(slot).levels[known_at(village, reading, slot)]
    >= village.least_level(reading, slot)
  decreases slot - run.first_slot

  if slot > slot_of(village, reading.at) {
    holds_the_least(village, run, reading, slot - 1)

    // The relay may have been woken by another reading, which wasn't overrated either.
    if run.quarter(slot - 1).woken_by is some(answer) {
      answer_is_right(village, run, answer)
      holds_the_least(village, run, answer.outlook.latest, slot - 1)
      prove village.wakes_at(slot - 1, village.least_level(answer.outlook.latest, slot - 1))
    }
  }
}

// A reading that's taken late in a slot is charged for that slot again, but that's all that a newer
// reading can lose.
proof fn newer_loses_one_slot(
  village: Village,
  run: Run,
  older: Reading,
  newer: Reading,
  slot: Int,
) {
  require could_happen(village, run), was_taken(village, run, older), was_taken(village, run, newer)
  require older.at <= newer.at, slot_of(village, newer.at) <= slot
  claim village.least_level(newer, slot)
    >= village.least_level(older, slot) - village.battery.awake_cost
  decreases slot - slot_of(village, newer.at)

  if slot > slot_of(village, newer.at) {
    newer_loses_one_slot(village, run, older, newer, slot - 1)
  } else {
    holds_the_least(village, run, older, slot)
  }
}

// If one reading makes a slot firm, any newer one that's still good wakes the relay for it.
proof fn firm_wakes_the_relay(village: Village, run: Run, earlier: Reading, later: Answer) {
  require could_happen(village, run),
    was_taken(village, run, earlier),
    was_given(village, run, later)
  require earlier.at <= later.outlook.latest.at
  claim if village.is_good_for(earlier, slot_of(village, later.now)) { later.plan is not none }
  claim if village.is_firm_by(earlier, slot_of(village, later.now)) and later.plan is not none {
    later.is_on()
  }

  answer_is_right(village, run, later)
  newer_loses_one_slot(village, run, earlier, later.outlook.latest, slot_of(village, later.now))
}

proof fn levels_are_as_planned(village: Village, first: Plan, answers: [Answer], at: Int) {
  require goes_as_counted_on(village, first, answers), 0 <= at < answers.size
  claim at < first.steps.size and answers[at].outlook.latest.level == first.steps[at].level
  claim answers[at].is_on() == first.steps[at].is_on
  claim first.steps[at].is_on == (first.marks[at] is not :off)
  decreases at

  prove is_as_counted_on(village, first.first_slot, answers, at)
  prove planner.step_is_right(village, answers[0].outlook, first, at)

  if at > 0 { levels_are_as_planned(village, first, answers, at - 1) }
}
