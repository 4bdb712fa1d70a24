// Follows the dates file from one look to the next, and remembers which slots have been promised.
import system
import ./calendar { Slot }
import ./dates
import ./planner { Plan }
import ./promises
import ./readings { Reading }
import ./timetable { Entry }
import ./village { Dates, Village }

// A change has to be taken within five seconds. The server waits this long for a datagram too, so
// looks can be twice this far apart.
pub const look_interval = 2s

// What the operator was last told is wrong with the file. Entries are skipped only at startup.
type Problem = skipped(LogLine) | refused(LogLine)

pub type Diary {
  path: Path,
  looked: (MonotonicTime, Int)? = none,  // when, and in which slot
  in_force: Dates = Dates {},
  promised: Set<Int> = Set(),  // the slots to come that were marked firm, and not called off
  planned_in: Int? = none,     // the first slot of the last plan
  problem: Problem? = none,
}

pub fn Diary.new(take path: Path) -> Diary { Diary { path } }

pub fn Diary.is_due(self, slot: Int) -> Bool {
  (at, looked_in) = @looked else return true
  slot != looked_in or Clock.monotonic() - at >= look_interval
}

// Returns the village to plan with from now on, or none if this one will still do.
pub fn Diary.look(edit self, village: Village, slot: Slot) -> Village? {
  claim if result is some(laid_out) {
    laid_out.is_like(village)
      and laid_out.has_dates(@in_force, slot)
      and laid_out.counts_by(@in_force, slot)
  } else {
    identical(@in_force, old @in_force) and identical(@promised, old @promised)
  }

  // A file that's wrong as a whole changes nothing. Nor does one with a wrong entry, except at
  // startup, when the right ones are taken.
  claim if not dates.load returned _ { identical(@in_force, old @in_force) }
  claim every dates.load(_, _) returned contents {
    if old @looked is none {
      @in_force.entries == contents.entries
    } else if contents.mistake is not none {
      identical(@in_force, old @in_force)
    }
  }

  // A change applies from the next slot, and keeps all that was promised from then on.
  claim if old @looked is not none and not identical(@in_force, old @in_force) {
    @in_force.since == slot + 1 and every each: Int {
      @in_force.kept.has(each) == (each > slot and (old @promised).has(each))
    }
  }

  claim every each: Int {
    if each > slot { @promised.has(each) == (old @promised).has(each) }
  }

  (_, looked_in) = replace(edit @looked, (Clock.monotonic(), slot)) else {
    // At startup, the dates apply to all times.
    @in_force = Dates { entries: try @load_at_startup(village) }
    return village.with_dates(@in_force, slot)
  }

  // This comes first, so that a change finds the earlier slots laid out.
  is_new_day = calendar.day_of(slot) != calendar.day_of(looked_in)
  todays = if is_new_day { village.with_dates(@in_force, slot) } else { none }

  was_wrong = @problem is not none
  entries = @load(village) else return todays
  if entries == @in_force.entries {
    if was_wrong { Log.line("dates: back to normal, with the same entries") }
    return todays
  }

  @change(entries, slot)
  report(@in_force.entries.size, @in_force.kept.size)
  (todays else village).with_dates(@in_force, slot)
}

// There are no dates to fall back on yet, so a wrong entry costs only itself.
fn Diary.load_at_startup(edit self, village: Village) -> List<Entry>? {
  contents = dates.load(@path, village.timetable.needs) catch e {
    Log.line("dates: refused, so no dates are in force: {e}")
    @problem = :refused("{e}")
    return none
  }

  if contents.mistake is some(mistake) {
    taken = count_of(contents.entries.size, "entry", "entries")
    Log.line("dates: {taken} taken, and the rest skipped, beginning with {mistake}")
    @problem = :skipped("{mistake}")
  } else {
    report(contents.entries.size, kept: 0)
  }

  contents.entries
}

// Returns none if the file has any mistake.
fn Diary.load(edit self, village: Village) -> List<Entry>? {
  contents = dates.load(@path, village.timetable.needs) catch e {
    @refuse("{e}")
    return none
  }

  if contents.mistake is some(mistake) {
    is_as_at_startup = @problem == :skipped("{mistake}") and contents.entries == @in_force.entries
    if not is_as_at_startup { @refuse("{mistake}") }
    return none
  }

  @problem = none
  contents.entries
}

// The operator is told unless it's for the same reason again.
fn Diary.refuse(edit self, reason: LogLine) {
  if @problem != :refused(reason) { Log.line("dates: refused, so nothing changes: {reason}") }
  @problem = :refused(reason)
}

fn Diary.change(edit self, take entries: List<Entry>, slot: Slot) {
  @promised.retain(each => each > slot)
  @in_force = Dates { entries, kept: @promised, since: slot + 1 }
}

fn report(entries: Size, kept: Size) {
  taken = count_of(entries, "entry", "entries")
  Log.line("dates: {taken} taken, and {count_of(kept, "quarter hour", "quarter hours")} kept")
}

fn count_of(count: Size, one: Str, many: Str) -> LogLine {
  system.unquoted_line(count.with_noun(one, many))
}

// Every plan has to come through here before anyone is told of it.
pub fn Diary.remember(edit self, plan: Plan) {
  claim @planned_in == plan.first_slot
  claim every each: Int {
    @promised.has(each)
      == (each > plan.first_slot
        and ((old @promised).has(each) or plan.marks.get(each - plan.first_slot) == :firm))
  }

  for at, mark in plan.marks {
    invariant every each: Int {
      @promised.has(each)
        == ((old @promised).has(each) or plan.marks[..at].get(each - plan.first_slot) == :firm)
    }

    if mark is :firm { @promised.add(plan.first_slot + at) }
  }

  @promised.retain(each => each > plan.first_slot)
  @planned_in = plan.first_slot
}

// Calls all of the promises off, unless a new reading lets each of them stand. Returns the village
// to plan with from now on, or none if this one will still do.
pub fn Diary.check_promises(
  edit self,
  village: Village,
  earlier: Reading,
  latest: Reading,
  slot: Slot,
) -> Village? {
  spec do_all_stand = every each in old @promised {
    if each >= slot { promises.lets_stand(village, each, earlier, latest, slot) }
  }

  spec do_later_ones_stand = every each in old @promised {
    if each > slot { promises.lets_stand(village, each, earlier, latest, slot) }
  }

  claim if do_all_stand { result is none and identical(self, old self) }
  claim if not do_later_ones_stand {
    @promised.is_empty() and every each in @in_force.kept { each <= slot }
  }

  claim identical(@in_force.entries, (old @in_force).entries)
  claim if result is some(by_rank) {
    @promised.is_empty()
      and by_rank.is_like(village)
      and by_rank.has_dates(@in_force, slot)
      and by_rank.counts_by(@in_force, slot)
      and by_rank.is_in_force(slot + 1)
      and by_rank.agrees_with(village, village.earliest_reading(slot), slot)
      and if (old @planned_in) == slot { by_rank.agrees_with(village, slot, slot + 1) }
  } else {
    identical(@in_force, old @in_force)
      and (@promised.is_empty() or identical(@promised, old @promised))
  }

  since = @first_slot_after(calendar.slot_at(latest.at, village.offset), slot)
  if @promised.all(each => each < since or promises.stands(village, each, earlier, latest, slot)) {
    return none
  }

  @promised.clear()
  if @in_force.kept.all(each => each < since) { return none }
  Log.line("dates: the battery is too low for what was firm, so the promises are off")
  @in_force = Dates { entries: @in_force.entries, since }
  village.with_dates(@in_force, slot)
}

// The first slot whose wake level a reading can change. The one under way stays as it is if the
// relay may have been woken for it, or the dates have changed during it.
fn Diary.first_slot_after(self, read_in: Int, slot: Slot) -> Int {
  is_open = read_in < slot and @planned_in != slot and (@in_force.since else slot) <= slot
  if is_open { slot } else { slot + 1 }
}

// ## The terms that the claims use

pub spec fn Diary.has_promised(self, slot: Int) -> Bool { @promised.has(slot) }

pub spec fn Diary.remembers(self, plan: Plan) -> Bool {
  every at in 1..plan.marks.size {
    if plan.marks[at] is :firm { @promised.has(plan.first_slot + at) }
  }
}
