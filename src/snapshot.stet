// Keeps the plan up to date. It's remade when a phone asks, so an idle server only watches the
// dates, but not for every request, so a busy one does little.
import ./calendar
import ./diary { Diary }
import ./planner { Plan }
import ./promises
import ./readings { Outlook }
import ./tracker { Tracker }
import ./village { Village }
import ./warnings

const max_age = 5s

pub type Snapshot {
  village: Frozen<Village>,
  diary: Diary?,                       // none if there's no dates file
  made: (MonotonicTime, Int)? = none,  // when, and in which slot
  tracker: Tracker = Tracker(),
  warned_of: List<Text> = [],
  pub readonly plan: Plan? = none,
}
  claim if @made is some((_, slot)) { is_current(@village, @tracker.outlook, slot, @plan) }
  claim @tracker.fits(@village)
  claim if @diary is some(known) and @plan is some(made) { known.promised.remembers(made) }

pub fn Snapshot.new(take village: Village, take dates: Path?) -> Snapshot {
  path = dates else return Snapshot { village: Frozen.of(village), diary: none }
  Snapshot { village: Frozen.of(village), diary: Diary(path) }.with_latest_dates(Clock.now())
}

pub fn Snapshot.has_dates(self) -> Bool { @diary is not none }

pub fn Snapshot.are_dates_due(self, now: Moment) -> Bool {
  @diary is some(known) and known.is_due(calendar.slot_at(now, @village.offset))
}

// This makes no plan, so nothing is promised that nobody asked for.
pub fn Snapshot.with_latest_dates(self, now: Moment) -> Snapshot {
  claim result.tracker == @tracker

  var next = copy self
  slot = calendar.slot_at(now, @village.offset)
  if edit next.diary is some(known) and known.look(@village, slot) is some(village) {
    return Snapshot { ..next, village: Frozen.of(village), made: none, plan: none }
  }

  next
}

pub fn Snapshot.is_fresh(self, now: Moment) -> Bool {
  claim if result { @is_for(now) }

  (at, slot) = @made else return false
  slot == calendar.slot_at(now, @village.offset) and Clock.monotonic() - at < max_age
}

// If the log can't be read, the last outlook stays in use until it's too old.
pub fn Snapshot.refreshed(self, log: Path, now: Moment) -> Snapshot {
  claim result.is_for(now) and result.village.is_like(@village)
  claim if @diary is none or result.tracker.outlook?.latest == @tracker.outlook?.latest {
    identical(result.village, @village)
  }

  claim readings.load(log, _) called
  claim every readings.load(_, _) returned tail {
    result.tracker == @tracker.after(@village, tail, now)
  }

  claim if not readings.load returned _ { result.tracker == @tracker }

  // Whatever a new reading shows, every promise that's left is sure to come. After a drop, each is
  // still firm.
  claim if result.diary is some(known)
      and @tracker.outlook?.latest is some(earlier)
      and result.tracker.outlook?.latest is some(latest)
      and latest != earlier {
    this_slot = calendar.slot_at(now, @village.offset)
    every later: Int {
      if later > this_slot and known.promised.slots.has(later) {
        promises.lets_stand(result.village, later, earlier, latest, this_slot)
      }
    }
  }

  (tracked, damage) = @read_log(log, now)
  var next = @with_tracker(tracked, now)
  next.make_plan(now)
  next.warned_of = warnings.find(damage, next.tracker, has_plan: next.plan is not none, now)
  warnings.report_change(@warned_of, next.warned_of)
  next
}

// Returns the tracker after a look at the log, and what was wrong with the file, if anything.
fn Snapshot.read_log(self, log: Path, now: Moment) -> (Tracker, Text?) {
  tail = readings.load(log, @village.battery.capacity) catch e { return (@tracker, "{e}") }
  tracked = @tracker.after(@village, tail, now)
  if tail.history.bad_lines == 0 { return (tracked, none) }
  (tracked, "skipping lines that are damaged or over the capacity")
}

// The result has no plan or warnings yet. A new reading may have called its promises off.
fn Snapshot.with_tracker(self, take tracked: Tracker, now: Moment) -> Snapshot {
  proved require tracked.fits(@village)

  slot = calendar.slot_at(now, @village.offset)
  var village = @village, followed = copy @diary
  if edit followed is some(known)
      and @tracker.outlook?.latest is some(earlier)
      and tracked.outlook?.latest is some(latest)
      and latest != earlier
      and known.call_off_if_needed(village, earlier, latest, slot) is some(by_rank) {
    village = Frozen.of(by_rank)
  }

  Snapshot { village, diary: followed, tracker: tracked }
}

// The diary remembers what the plan promises.
fn Snapshot.make_plan(edit self, now: Moment) {
  @plan = if @tracker.outlook is some(seen) { planner.plan(@village, seen, now) } else { none }
  @made = (Clock.monotonic(), calendar.slot_at(now, @village.offset))
  if edit @diary is some(known) and @plan is some(made) { known.remember(made) }
}

// ## The terms that the claims use

// Its plan is the one for its outlook, and begins with the slot that `now` is in.
pub spec fn Snapshot.is_for(self, now: Moment) -> Bool {
  is_current(@village, @tracker.outlook, calendar.slot_at(now, @village.offset), @plan)
}

spec fn is_current(village: Village, outlook: Outlook?, slot: Int, plan: Plan?) -> Bool {
  if outlook is some(seen) { planner.is_answer(village, seen, slot, plan) } else { plan is none }
}
