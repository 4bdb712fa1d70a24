// Keeps the plan up to date. It's remade when a phone asks, so an idle server does no work, but
// not for every request, so a busy one does little.
import ./calendar
import ./planner { Plan, Village }
import ./readings { Outlook }

const max_age = 5s

pub type Snapshot {
  made: (MonotonicTime, Int)? = none,  // when, and in which slot
  outlook: Outlook? = none,
  problem: Text? = none,
  pub readonly plan: Plan? = none,
}

pub fn Snapshot.new() -> Snapshot { Snapshot {} }

pub fn Snapshot.is_fresh(self, village: Village, now: Moment) -> Bool {
  (at, slot) = @made else return false
  slot == calendar.slot_at(now, village.offset) and Clock.monotonic() - at < max_age
}

// If the log has nothing to offer, as when it's just been rotated, the last outlook stays in use
// until it's too old.
pub fn Snapshot.refreshed(self, village: Village, log: Path, now: Moment) -> Snapshot {
  var outlook = @outlook, problem: Text? = none
  {
    history = readings.load(log, village.battery.capacity)
    outlook = history.outlook(now, village.offset) else outlook
    if history.bad_lines > 0 {
      problem = "skipping lines that are damaged or over the capacity"
    }
  } catch e {
    problem = "{e}"
  }

  plan = if outlook is some(seen) { planner.plan(village, seen, now) } else { none }
  if plan is none { problem = problem else "there's no recent one" }

  // Logging only the changes keeps callers from filling the disk.
  if problem != @problem { Log.line("readings: {problem else "back to normal"}") }
  Snapshot {
    made: (Clock.monotonic(), calendar.slot_at(now, village.offset)),
    outlook,
    problem,
    plan,
  }
}
