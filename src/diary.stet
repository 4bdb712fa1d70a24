// The dates in force. They change when the file does, and when the promises are called off.
import ./calendar { Slot }
import ./dates
import ./planner { Plan }
import ./promises { Promises, lets_stand }
import ./readings { Reading }
import ./timetable { Entry }
import ./village { Dates, Village }
import ./watcher { Watcher }

pub type Diary {
  watcher: Watcher,
  in_force: Dates = Dates {},
  pub readonly promised: Promises = Promises(),
}

pub fn Diary.new(take path: Path) -> Diary { Diary { watcher: Watcher(path) } }

pub fn Diary.is_due(self, slot: Int) -> Bool { @watcher.is_due(slot) }

// Returns the village to plan with from now on, or none if this one will still do.
pub fn Diary.look(edit self, village: Village, slot: Slot) -> Village? {
  claim if result is some(laid_out) {
    laid_out.is_like(village)
      and laid_out.has_dates(@in_force, slot)
      and laid_out.counts_by(@in_force, slot)
  } else {
    identical(@in_force, old @in_force) and identical(@promised, old @promised)
  }

  // A file that's wrong as a whole changes nothing. Nor does one with a wrong entry, except at
  // startup, when the right ones are taken.
  claim if not dates.load returned _ { identical(@in_force, old @in_force) }
  claim every dates.load(_, _) returned contents {
    if (old @watcher).looked is none {
      @in_force.entries == contents.entries
    } else if contents.mistake is not none {
      identical(@in_force, old @in_force)
    }
  }

  // A change applies from the next slot, and keeps all that was promised from then on.
  claim if (old @watcher).looked is not none and not identical(@in_force, old @in_force) {
    @in_force.since == slot + 1 and every each: Int {
      @in_force.kept.has(each) == (each > slot and (old @promised).slots.has(each))
    }
  }

  claim every each: Int {
    if each > slot { @promised.slots.has(each) == (old @promised).slots.has(each) }
  }

  last_look = @watcher.looked
  to_take = @watcher.look(village.timetable.needs, @in_force.entries, slot)
  (_, looked_in) = last_look else {
    // At startup, the dates apply to all times.
    @in_force = Dates { entries: try to_take }
    return village.with_dates(@in_force, slot)
  }

  // This comes first, so that a change finds the earlier slots laid out.
  is_new_day = calendar.day_of(slot) != calendar.day_of(looked_in)
  todays = if is_new_day { village.with_dates(@in_force, slot) } else { none }
  @change(to_take else return todays, slot)
  watcher.report_taken(@in_force.entries.size, @in_force.kept.size)
  (todays else village).with_dates(@in_force, slot)
}

fn Diary.change(edit self, take entries: List<Entry>, slot: Slot) {
  @promised.forget_through(slot)
  @in_force = Dates { entries, kept: @promised.slots, since: slot + 1 }
}

// Every plan has to come through here before anyone is told of it.
pub fn Diary.remember(edit self, plan: Plan) { @promised.remember(plan) }

// Calls all of the promises off, unless a new reading lets each of them stand. Returns the village
// to plan with from now on, or none if this one will still do.
pub fn Diary.call_off_if_needed(
  edit self,
  village: Village,
  earlier: Reading,
  latest: Reading,
  slot: Slot,
) -> Village? {
  spec do_all_stand = every each in (old @promised).slots {
    if each >= slot { lets_stand(village, each, earlier, latest, slot) }
  }

  spec do_later_ones_stand = every each in (old @promised).slots {
    if each > slot { lets_stand(village, each, earlier, latest, slot) }
  }

  claim if do_all_stand { result is none and identical(self, old self) }
  claim if not do_later_ones_stand {
    @promised.slots.is_empty() and every each in @in_force.kept { each <= slot }
  }

  claim identical(@in_force.entries, (old @in_force).entries)
  claim if result is some(by_rank) {
    @promised.slots.is_empty()
      and by_rank.is_like(village)
      and by_rank.has_dates(@in_force, slot)
      and by_rank.counts_by(@in_force, slot)
      and by_rank.is_in_force(slot + 1)
      and by_rank.agrees_with(village, village.earliest_reading(slot), slot)
      and if (old @promised).planned_in == slot { by_rank.agrees_with(village, slot, slot + 1) }
  } else {
    identical(@in_force, old @in_force)
      and (@promised.slots.is_empty() or identical(@promised, old @promised))
  }

  since = @first_open_slot(calendar.slot_at(latest.at, village.offset), slot)
  if @promised.all_stand(since, village, earlier, latest, slot) { return none }
  @call_off(village, since, slot)
}

// Forgets every promise, and keeps no slot from `since` on. Returns none if none of those was kept.
fn Diary.call_off(edit self, village: Village, since: Int, slot: Slot) -> Village? {
  @promised.forget_all()
  if @in_force.kept.all(each => each < since) { return none }
  Log.line("dates: the battery is too low for what was firm, so the promises are off")
  @in_force = Dates { entries: @in_force.entries, since }
  village.with_dates(@in_force, slot)
}

// The first slot whose wake level a reading can change. The one under way stays as it is if the
// relay may have been woken for it, or the dates have changed during it.
fn Diary.first_open_slot(self, read_in: Int, slot: Slot) -> Int {
  is_open = read_in < slot and @promised.planned_in != slot and (@in_force.since else slot) <= slot
  if is_open { slot } else { slot + 1 }
}
