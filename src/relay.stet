// What really happens to a relay that obeys the server, from one plan to the next. This is only a
// model for proofs. Its sunshine is whatever you like, and its battery may be read at any seconds,
// or not at all.
//
// The dates may change as it runs. So each answer has the village that the server then had, and
// `village` has each slot's wake level as it stood when that slot was under way.
import ./battery { Energy }
import ./calendar
import ./planner { Plan }
import ./priority { outranks }
import ./promises
import ./protocol { Request, offer_at, offer_count, reply, says_on }
import ./readings { Outlook, Reading }
import ./timetable
import ./village {
  Dates, Village, a_new_day_changes_nothing, kept_lose_nothing, wake_level_covers_the_reserve,
  waking_makes_firm, waking_protects,
}

part proofs/relay, proofs/changes

// The battery never holds less than a plan takes it to, however old the plan's reading is.
pub proof fn level_is_never_overrated(village: Village, run: Run, answer: Answer) {
  require could_happen(village, run), was_given(village, run, answer)
  claim if answer.plan is some(made)
      and made.first_slot > slot_of(village, answer.outlook.latest.at) {
    run.quarter(made.first_slot).levels[0] >= made.steps[0].level
  }

  if answer.plan is some(made) {
    answer_is_right(village, run, answer)
    holds_the_least(village, run, answer.outlook.latest, made.first_slot)
  }
}

// A slot that the relay really wakes for ends with the reserve, and enough to sleep through the
// planned days.
pub proof fn waking_leaves_the_reserve(village: Village, run: Run, slot: Int) {
  require could_happen(village, run), run.has(slot), run.has(slot + 1)
  claim if run.quarter(slot).woken_by is not none {
    run.quarter(slot + 1).levels[0]
      >= village.battery.reserve
        + village.battery.asleep_cost * (village.end_of_plan(slot) - slot - 1)
  }

  if run.quarter(slot).woken_by is some(answer) {
    answer_is_right(village, run, answer)
    holds_the_least(village, run, answer.outlook.latest, slot)
    wake_level_covers_the_reserve(village, slot)
  }
}

// If a phone is offered a firm window, then whenever the power switch asks during it, it's told to
// have the relay on. This is while the dates don't change. Unlike `firm_windows_outlast_changes`,
// it supposes nothing of what the server did between the two answers, or that it has any dates. So
// it also covers a restart, and a server with no dates file.
pub proof fn firm_windows_come(
  village: Village,
  run: Run,
  request: Request,
  promise: Answer,
  window: Size,
  switch_id: u16,
  later: Answer,
) {
  require could_happen(village, run), are_in_turn(village, run, promise, later)
  require has_not_changed(village, promise, later)
  claim if reply(request, promise.plan, promise.now) returns bytes and window < offer_count(bytes) {
    offer = offer_at(bytes, window)
    if offer.mark == 'F' and offer.covers(promise.now, later.now) {
      says_on(reply(Request { id: switch_id, minutes: 0 }, later.plan, later.now))
    }
  }

  firm_slots_come(village, run, promise, later)
}

// The same holds for all of every firm slot, whether or not a phone was told of it. It likewise
// covers what `firm_slots_outlast_changes` doesn't: a restart, and a server with no dates file.
pub proof fn firm_slots_come(village: Village, run: Run, promise: Answer, later: Answer) {
  require could_happen(village, run), are_in_turn(village, run, promise, later)
  require has_not_changed(village, promise, later)
  claim if promise.plan is some(made)
      and made.marks.get(slot_of(village, later.now) - made.first_slot) == :firm {
    later.is_on()
  }

  stays_firm(village, run, promise, later)
  firm_wakes_the_relay(village, run, promise.outlook.latest, later)
}

// However the weather turns out, the battery really is at the wake level all through a firm slot,
// from the second of the reading on, and as the slot ends.
pub proof fn firm_slots_have_the_energy(village: Village, run: Run, reading: Reading, slot: Int) {
  require could_happen(village, run), was_taken(village, run, reading)
  require run.has(slot), village.is_good_for(reading, slot), village.is_firm_by(reading, slot)
  claim every second in known_at(village, reading, slot)..900 {
    village.wakes_at(slot, run.quarter(slot).levels[second])
  }

  claim if run.has(slot + 1) { village.wakes_at(slot, run.quarter(slot + 1).levels[0]) }

  holds_the_least(village, run, reading, slot)
}

// However the dates change, the relay is on for all of each slot that any plan has marked firm.
pub proof fn firm_slots_outlast_changes(village: Village, run: Run, looks: [Look], at: Size) {
  require could_happen(village, run), is_history(village, run, looks), at < looks.size
  claim if was_promised(looks, at, looks[at].slot()) { looks[at].answer.is_on() }

  if was_promised(looks, at, looks[at].slot()) {
    best_is_true(village, run, looks, at)
    promises_stay_firm(village, run, looks, at, looks[at].slot())
    firm_wakes_the_relay(village, run, best_reading(village, looks, at), looks[at].answer)
  }
}

// So the power switch is told to have the relay on whenever it asks during a firm window.
pub proof fn firm_windows_outlast_changes(
  village: Village,
  run: Run,
  looks: [Look],
  asked: Size,
  request: Request,
  window: Size,
  at: Size,
  switch_id: u16,
) {
  require could_happen(village, run), is_history(village, run, looks)
  require asked <= at < looks.size, looks[asked].was_asked

  spec promise = looks[asked].answer
  spec later = looks[at].answer
  claim if reply(request, promise.plan, promise.now) returns bytes and window < offer_count(bytes) {
    offer = offer_at(bytes, window)
    if offer.mark == 'F' and offer.covers(promise.now, later.now) {
      says_on(reply(Request { id: switch_id, minutes: 0 }, later.plan, later.now))
    }
  }

  best_is_true(village, run, looks, asked)
  best_is_true(village, run, looks, at)
  promises_last(looks, asked, at, looks[at].slot())
  firm_slots_outlast_changes(village, run, looks, at)
}

// No promise is ever called off, since each new reading lets them all stand.
pub proof fn true_readings_call_nothing_off(
  village: Village,
  run: Run,
  looks: [Look],
  at: Size,
  promised: Int,
) {
  require could_happen(village, run), is_history(village, run, looks), 0 < at < looks.size
  require promised >= looks[at].slot(), was_promised(looks, at - 1, promised)

  spec earlier = looks[at - 1].answer.outlook.latest
  spec latest = looks[at].answer.outlook.latest
  claim promises.lets_stand(looks[at].answer.village, promised, earlier, latest, looks[at].slot())

  (here, now) = (looks[at].answer.village, looks[at].slot())
  best_is_true(village, run, looks, at)
  promises_stay_firm(village, run, looks, at, promised)
  same_least(here, village, latest, now)

  // It loses no more than what the promises have in hand.
  newer_loses_one_slot(village, run, best_reading(village, looks, at), latest, now)
  loss_never_grows(
    here,
    here.least_level(latest, now),
    best_level(village, looks, at),
    now,
    promised,
  )
  least_goes_on(here, latest, now, promised)

  // Nor is it taken for a drop.
  if here.is_good_for(earlier, now) {
    same_least(here, village, earlier, now)
    newer_loses_one_slot(village, run, earlier, latest, now)
  }
}

// Even after a drop or a wrong reading, if the promises that a change keeps were all sure to come,
// they still are, and each that was firm stays firm.
pub proof fn changes_weaken_no_promise(
  before: Village,
  after: Village,
  dates: Dates,
  slot: calendar.Slot,
  reading: Reading,
  kept: Int,
) {
  require identical(after, before.with_dates(dates, slot)), dates.since == slot + 1
  require before.is_good_for(reading, slot), dates.kept.has(kept)
  require every each in dates.kept { each > slot and before.is_sure_to_come(reading, each) }
  claim after.is_sure_to_come(reading, kept)
  claim if before.is_firm_by(reading, kept) { after.is_firm_by(reading, kept) }

  level = before.least_level(reading, slot)
  prove slot < kept < after.end_of_plan(slot)
  prove every each in slot + 1..kept + 1 {
    if after.need_at(each) == timetable.kept_rank {
      before.wakes_at(each, before.worst_from(level, slot, each))
    }
  }

  kept_lose_nothing(before, after, level, slot, kept)
  same_least(after, before, reading, slot)
  least_goes_on(after, reading, slot, kept)
}

// The relay wakes only for a slot that's kept, or that a need wants under the dates in force.
pub proof fn wakes_only_if_wanted_or_kept(look: Look) {
  require look.answer.village.has_dates(look.dates, look.slot())
  require planner.is_answer(look.answer.village, look.answer.outlook, look.slot(), look.answer.plan)
  require (look.dates.since else look.slot()) <= look.slot()
  claim if look.answer.is_on() and not look.dates.kept.has(look.slot()) {
    look.answer.village.need_at(look.slot()) is some(rank)
      and timetable.is_first_dated_need(
        rank,
        look.answer.village.timetable.needs,
        look.dates.entries,
        look.slot(),
      )
  }
}

// Once the relay wakes for a need, it's on all through each planned slot of a higher one. Only a
// change of the dates can stop that, or a log that's been silent until there's no plan at all.
pub proof fn higher_needs_keep_their_hours(
  village: Village,
  run: Run,
  waking: Answer,
  later: Answer,
) {
  require could_happen(village, run), are_in_turn(village, run, waking, later), waking.is_on()
  require waking.village.is_in_force(slot_of(village, waking.now))
  require has_not_changed(village, waking, later)
  require waking.village.need_at(slot_of(village, waking.now)) is some(rank)
    and outranks(waking.village.need_at(slot_of(village, later.now)), rank)
  require slot_of(village, later.now) < village.end_of_plan(slot_of(village, waking.now))
  claim if village.is_good_for(later.outlook.latest, slot_of(village, later.now)) { later.is_on() }

  waking_makes_firm(
    waking.village,
    waking.outlook.latest,
    slot_of(village, waking.now),
    slot_of(village, later.now),
  )
  stays_firm(village, run, waking, later)
  firm_wakes_the_relay(village, run, waking.outlook.latest, later)
}

// Once the relay wakes for a lower need, it's on all through each of the highest need's slots in
// the protected days, so long as readings keep coming and the dates don't change.
pub proof fn highest_need_is_protected(village: Village, run: Run, waking: Answer, later: Answer) {
  require could_happen(village, run), are_in_turn(village, run, waking, later), waking.is_on()
  require waking.village.is_in_force(slot_of(village, waking.now))
  require has_not_changed(village, waking, later)
  require waking.village.need_at(slot_of(village, waking.now)) is some(rank) and rank > 0
  require waking.village.need_at(slot_of(village, later.now)) == 0
  require slot_of(village, later.now) < village.end_of_protection(slot_of(village, waking.now))
  claim if village.is_good_for(later.outlook.latest, slot_of(village, later.now)) { later.is_on() }

  waking_protects(
    waking.village,
    waking.outlook.latest,
    slot_of(village, waking.now),
    slot_of(village, later.now),
  )
  stays_firm(village, run, waking, later)
  firm_wakes_the_relay(village, run, waking.outlook.latest, later)
}

// If all goes as a plan counted on, the relay is on for exactly the slots that were planned.
pub proof fn plans_come_true(village: Village, first: Plan, answers: [Answer], at: Size) {
  require goes_as_counted_on(village, first, answers), at < answers.size
  claim answers[at].is_on() == (first.marks[at] is not :off)

  levels_are_as_planned(village, first, answers, at)
}

// So then the power switch is told to have the relay on all through every window that was offered.
pub proof fn offered_windows_come(
  village: Village,
  first: Plan,
  answers: [Answer],
  request: Request,
  window: Size,
  switch_id: u16,
  at: Size,
) {
  require goes_as_counted_on(village, first, answers), at < answers.size
  claim if reply(request, first, answers[0].now) returns bytes and window < offer_count(bytes) {
    if offer_at(bytes, window).covers(answers[0].now, answers[at].now) {
      says_on(reply(Request { id: switch_id, minutes: 0 }, answers[at].plan, answers[at].now))
    }
  }

  plans_come_true(village, first, answers, at)
}

// The rules above aren't empty. A relay can be woken by any answer from a fresh reading, and spend
// its whole cost.
pub proof fn runs_can_happen(village: Village, answer: Answer, run: Run, left: Energy) {
  require identical(answer.village, village)
  require run.first_slot == slot_of(village, answer.now), answer.outlook.latest.at == answer.now
  require planner.is_answer(village, answer.outlook, run.first_slot, answer.plan), answer.is_on()
  require left == answer.outlook.latest.level - village.battery.awake_cost
  require identical(run.quarters, [
    Quarter { levels: range_list(0, 900).map(_ => answer.outlook.latest.level), woken_by: answer },
    Quarter { levels: range_list(0, 900).map(_ => left), woken_by: none },
  ])
  claim could_happen(village, run) and are_in_turn(village, run, answer, answer)
  claim has_not_changed(village, answer, answer)
}

// Nor are those about changes. A history can go on to a change, with any entries.
pub proof fn changes_can_happen(
  village: Village,
  run: Run,
  first: Look,
  next: Look,
  slot: calendar.Slot,
) {
  require is_history(village, run, [first]), slot == first.slot(), next.dates.since == slot + 1
  require every later in slot + 1..slot + 8 * 96 {
    next.dates.kept.has(later) == first.promises(later)
  }

  require identical(next.answer.village, first.answer.village.with_dates(next.dates, slot))
  require next.answer.now == first.answer.now, next.answer.outlook == first.answer.outlook
  require planner.is_answer(next.answer.village, next.answer.outlook, slot, next.answer.plan)
  claim is_history(village, run, [first, next])

  prove every later in slot + 1..slot + 8 * 96 {
    was_promised([first, next], 0, later) == first.promises(later)
  }
}

// ## The terms that the claims use

// What the server had in hand when it replied.
pub spec data Answer { now: Moment, village: Village, outlook: Outlook, plan: Plan? }

// One slot of a run. It has the battery's level at each second, and if the relay was on for any of
// them, an answer that it was obeying.
pub spec data Quarter { levels: [Energy], woken_by: Answer? }

pub spec data Run { first_slot: Int, quarters: [Quarter] }

// The relay wakes only when it's told to, it uses no more than its costs, and nothing else drains
// the battery.
pub spec fn could_happen(village: Village, run: Run) -> Bool {
  (every quarter in run.quarters { quarter.levels.size == 900 })
    and every slot in run.first_slot..run.first_slot + run.quarters.size {
      obeys(village, run, slot) and keeps_to_its_costs(village, run, slot)
    }
}

spec fn obeys(village: Village, run: Run, slot: Int) -> Bool {
  if run.quarter(slot).woken_by is some(answer) {
    was_given(village, run, answer) and slot_of(village, answer.now) == slot and answer.is_on()
  } else {
    true
  }
}

// From any second of a slot, the level falls by no more than the slot's cost until the next begins.
spec fn keeps_to_its_costs(village: Village, run: Run, slot: Int) -> Bool {
  quarter = run.quarter(slot)
  cost = if quarter.woken_by is none {
    village.battery.asleep_cost
  } else {
    village.battery.awake_cost
  }

  every second, level in quarter.levels {
    (every later in second..quarter.levels.size { quarter.levels[later] >= level - cost })
      and if run.has(slot + 1) { run.quarter(slot + 1).levels[0] >= level - cost }
  }
}

// It's the server's answer, from a true reading that had been taken by then.
pub spec fn was_given(village: Village, run: Run, answer: Answer) -> Bool {
  slot = slot_of(village, answer.now)
  run.has(slot)
    and was_taken(village, run, answer.outlook.latest)
    and answer.outlook.latest.at <= answer.now
    and planner.is_answer(answer.village, answer.outlook, slot, answer.plan)
    and answer.village.agrees_with(village, village.earliest_reading(slot), slot + 1)
}

spec fn was_taken(village: Village, run: Run, reading: Reading) -> Bool {
  run.quarter(slot_of(village, reading.at)).levels.get(second_of(reading.at)) == reading.level
}

// Both were given, and the later one is from the same reading or a newer one.
pub spec fn are_in_turn(village: Village, run: Run, earlier: Answer, later: Answer) -> Bool {
  was_given(village, run, earlier)
    and was_given(village, run, later)
    and earlier.now <= later.now
    and earlier.outlook.latest.at <= later.outlook.latest.at
}

// The wake levels that the earlier answer counted on have held until the later one.
pub spec fn has_not_changed(village: Village, earlier: Answer, later: Answer) -> Bool {
  earlier.village.agrees_with(
    village,
    slot_of(village, earlier.now),
    slot_of(village, later.now) + 1,
  )
}

// The dates that the server had at some time, and what it answered. If nobody was asking, that's
// what it would have answered.
pub spec data Look { dates: Dates, answer: Answer, was_asked: Bool }

pub spec fn Look.slot(self) -> Int { slot_of(@answer.village, @answer.now) }

// These are all that the server had since it started, in order.
pub spec fn is_history(village: Village, run: Run, looks: [Look]) -> Bool {
  every at in 0..looks.size { is_next(village, run, looks, at) }
}

// The dates are the same as before, or they change from the next slot and keep what was promised.
spec fn is_next(village: Village, run: Run, looks: [Look], at: Int) -> Bool {
  look = looks[at]
  was_given(village, run, look.answer)
    and look.answer.village.has_dates(look.dates, look.slot())
    and (look.dates.since else look.slot()) <= look.slot() + 1
    and if at > 0 {
      are_in_turn(village, run, looks[at - 1].answer, look.answer)
        and (identical(look.dates, looks[at - 1].dates) or is_change(looks, at))
    }
}

spec fn is_change(looks: [Look], at: Int) -> Bool {
  (dates, slot) = (looks[at].dates, looks[at].slot())
  looks[at - 1].slot() == slot
    and dates.since == slot + 1
    and every later in slot + 1..slot + 8 * 96 {
      dates.kept.has(later) == was_promised(looks, at - 1, later)
    }
}

// The slot was marked firm in a plan that was asked for, at this look or an earlier one.
pub spec fn was_promised(looks: [Look], at: Int, slot: Int) -> Bool {
  decreases max(at + 1, 0)

  0 <= at < looks.size and (looks[at].promises(slot) or was_promised(looks, at - 1, slot))
}

spec fn Look.promises(self, slot: Int) -> Bool {
  @was_asked and @answer.plan is some(made) and made.marks.get(slot - made.first_slot) == :firm
}

// There's an answer for each slot from the start of `first`, at any time in it, from a reading of
// the level that it began with. The relay obeys them and uses just its costs, and the sun is what
// `first` counted on. The later forecasts may be anything, but the dates don't change.
pub spec fn goes_as_counted_on(village: Village, first: Plan, answers: [Answer]) -> Bool {
  0 < answers.size <= first.marks.size
    and answers[0].plan == first
    and identical(answers[0].village, village)
    and every at in 0..answers.size { is_as_counted_on(village, first.first_slot, answers, at) }
}

spec fn is_as_counted_on(village: Village, first_slot: Int, answers: [Answer], at: Int) -> Bool {
  answer = answers[at]
  slot_of(village, answer.now) == first_slot + at
    and slot_of(village, answer.outlook.latest.at) == first_slot + at
    and planner.is_answer(answer.village, answer.outlook, first_slot + at, answer.plan)
    and answer.village.agrees_with(village, first_slot + at, first_slot + at + 1)
    and if at > 0 {
      previous = answers[at - 1]
      cost = if previous.is_on() { village.battery.awake_cost } else { village.battery.asleep_cost }
      sun = planner.sun_counted_on(answers[0].outlook, first_slot, at - 1)
      answer.outlook.latest.level
        == min(max(previous.outlook.latest.level - cost, 0) + sun, village.battery.capacity)
    }
}

pub spec fn Answer.is_on(self) -> Bool { @plan is some(made) and made.is_on() }

pub spec fn Run.has(self, slot: Int) -> Bool { 0 <= slot - @first_slot < @quarters.size }

pub spec fn Run.quarter(self, slot: Int) -> Quarter {
  if @has(slot) { @quarters[slot - @first_slot] } else { Quarter { levels: [], woken_by: none } }
}

spec fn slot_of(village: Village, moment: Moment) -> Int {
  calendar.slot_at(moment, village.offset)
}

// The first second of the slot that the reading says anything about.
spec fn known_at(village: Village, reading: Reading, slot: Int) -> Int {
  if slot == slot_of(village, reading.at) { second_of(reading.at) } else { 0 }
}

spec fn second_of(moment: Moment) -> Int { moment.seconds().floor_mod(900) }
