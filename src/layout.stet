// Lays the operator's dates out over a village's ordinary week.
part of village

// The operator's entries, and what was settled when they last changed.
pub data Dates {
  entries: List<Entry> = [],
  kept: Set<Int> = Set(),  // the later slots that had been marked firm
  since: Int? = none,      // the first slot that they apply to, unless they were there at startup
}

// The village with these dates, for planning on the day that `slot` is in. Entries may run for
// centuries, so only the days that matter to that day's plans are laid out.
pub fn Village.with_dates(self, dates: Dates, slot: Slot) -> Village {
  claim result.is_like(self) and result.has_dates(dates, slot)
  claim result.counts_by(dates, slot)

  // The slot that's under way and the earlier ones stay as they were.
  claim every earlier in @earliest_reading(slot)..@start_of(dates, slot) {
    result.needed_for(earlier) == @needed_for(earlier)
  }

  claim every earlier in @earliest_reading(slot)..@start_of(dates, slot) {
    result.counts_as(earlier) == @counts_as(earlier)
  }

  first_day = calendar.day_of(slot) - @days_ahead  // An earlier reading would have expired.
  first = first_day * slots_per_day

  // Slots from before the change stay as they were. It's later than `slot + 1` only if the clock
  // has gone back.
  start: Slot = (dates.since else first).clamp(first, slot + 1)
  past = List.filled_by(start - first, at => @schedule.demand(first + at))

  laid_out = timetable.lay_out(@timetable.needs, dates.entries, first_day, @days_laid_out())
  wanted = laid_out[past.size..]
  ranks = @ranks_from(start, wanted, dates.kept)
  schedule =
    priority.dated_schedule(@budget(), @days_ahead, copy @schedule.week, past, start, ranks)

  prove every each in first..start {
    covers_the_reserve(@battery, @days_ahead, schedule, each)
  } by {
    wake_level_covers_the_reserve(self, each)
  }

  needs_of_kept = @needs_of_kept_in(schedule, wanted)
  Village {
    battery: @battery,
    timetable: copy @timetable,
    offset: @offset,
    days_ahead: @days_ahead,
    protect_days: @protect_days,
    schedule,
    needs_of_kept,
  }
}

// Ranks each slot from `start`, given the highest need that wants it. This stops after the last
// slot that's out of the ordinary, since the week's wake levels will do from there.
fn Village.ranks_from(self, start: Slot, wanted: [Rank?], kept: Set<Int>) -> List<Rank?> {
  claim result.size <= wanted.size and every at in 0..wanted.size {
    rank = if at < result.size { result[at] } else { @timetable.need_at(start + at) }
    rank == if kept.has(start + at) { kept_rank } else { wanted[at] }
  }

  var ranks: List<Rank?> =
    List.filled_by(wanted.size, at => if kept.has(start + at) { kept_rank } else { wanted[at] })
  while not ranks.is_empty()
      and ranks[ranks.size - 1] == @timetable.need_at(start + ranks.size - 1) {
    _ = ranks.pop()
  }

  ranks
}

// The need that each of a new schedule's kept slots counts as. `wanted` begins with the schedule's
// start, and an earlier slot counts as it did before.
fn Village.needs_of_kept_in(self, schedule: Schedule, wanted: [Rank?]) -> Map<Int, Size> {
  proved require schedule.dated.size <= wanted.size, every need in wanted { need != kept_rank }
  claim every slot in schedule.start - schedule.past.size..schedule.start + schedule.dated.size {
    if demand_at(schedule, slot)?.rank == kept_rank {
      result.get(slot)
        == if slot < schedule.start { @counts_as(slot) } else { wanted[slot - schedule.start] }
    }
  }

  (first, start) = (schedule.start - schedule.past.size, schedule.start)
  var needs = Map<Int, Size>()
  for slot in first..start + schedule.dated.size {
    invariant every done, _ in needs { done < slot }
    invariant every done in first..slot {
      if demand_at(schedule, done)?.rank == kept_rank {
        needs.get(done) == if done < start { @counts_as(done) } else { wanted[done - start] }
      }
    }

    if schedule.demand(slot)?.rank != kept_rank { continue }
    need = if slot < start { @wanted_by(slot) } else { wanted[slot - start] }
    if need is some(rank) { needs[slot] = rank }
  }

  needs
}

// These are the days of an old reading, today, and the days that today's plans make promises about.
// From those, each rank looks `days_ahead` further, and then over the protected days.
fn Village.days_laid_out(self) -> Size {
  promised = max(@days_ahead, @protect_days)
  @days_ahead + 1 + promised + @timetable.needs.size * @days_ahead + @protect_days
}

// Laying the same dates out on a later day changes no slot that a plan has made a promise about. So
// the dates that are too far off to be laid out make no difference.
pub proof fn a_new_day_changes_nothing(
  village: Village,
  renewed: Village,
  dates: Dates,
  slot: Int,
  later: Int,
  at: Int,
) {
  require village.has_dates(dates, slot), renewed.has_dates(dates, later), village.is_like(renewed)
  require slot <= later, renewed.start_of(dates, later) <= at < village.end_of_promises(slot)
  claim village.need_at(at) == renewed.need_at(at)
    and village.needed_for(at) == renewed.needed_for(at)

  rules = village.budget()
  end = village.end_of_promises(slot)
    + (village.timetable.needs.size * village.days_ahead + village.protect_days) * 96
  prove every each in at..end { village.need_at(each) == renewed.need_at(each) } by {
    if not dates.kept.has(each) {
      // Each village gave the slot to the first need that wants it.
      timetable.only_one_is_first(
        village.need_at(each),
        renewed.need_at(each),
        village.timetable.needs,
        dates.entries,
        each,
      )
    }
  }

  if village.need_at(at) is some(rank) {
    prove (rank + 1) * village.days_ahead <= village.timetable.needs.size * village.days_ahead
    priority.same_demand(rules, village.days_ahead, village.schedule, renewed.schedule, rank, at)
  }
}

// ## The terms that the claims use

// The first of those that the dates apply to.
pub spec fn Village.start_of(self, dates: Dates, slot: Int) -> Int {
  first = @earliest_reading(slot)
  if dates.since is some(since) { max(first, min(since, slot + 1)) } else { first }
}

// The midnight that ends the days that a plan in `slot` makes any promise about.
pub spec fn Village.end_of_promises(self, slot: Int) -> Int {
  max(@end_of_plan(slot), @end_of_protection(slot))
}

// As far ahead as matters during `slot`, each slot is kept or has the highest need that wants it.
pub spec fn Village.has_dates(self, dates: Dates, slot: Int) -> Bool {
  end = @end_of_promises(slot) + (@timetable.needs.size * @days_ahead + @protect_days) * 96
  @is_in_force(@start_of(dates, slot)) and every later in @start_of(dates, slot)..end {
    if dates.kept.has(later) {
      @need_at(later) == kept_rank
    } else {
      timetable.is_first_dated_need(@need_at(later), @timetable.needs, dates.entries, later)
    }
  }
}

// To the end of a plan in `slot`, each slot counts as the highest need that wants it, kept or not.
pub spec fn Village.counts_by(self, dates: Dates, slot: Int) -> Bool {
  every later in @start_of(dates, slot)..@end_of_plan(slot) {
    timetable.is_first_dated_need(@counts_as(later), @timetable.needs, dates.entries, later)
  }
}
