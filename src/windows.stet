// Finds the next windows in a plan that are long enough for a phone's connection.
import ./calendar { seconds_per_slot }
import ./firmness { Mark }

pub const max_windows = 4

// The slots `from..to` of a plan.
pub data Window { from: Size, to: Size, is_firm: Bool }

pub data Query {
  minutes: u16,  // how long a connection is needed
  elapsed: Int,  // how many seconds of the plan's first slot have passed
} where 0 <= elapsed < seconds_per_slot

pub fn Window.seconds_until(self, query: Query) -> Int {
  max(@from * seconds_per_slot - query.elapsed, 0)
}

// The whole minutes that it lasts, or that are left of it if it's under way.
pub fn Window.minutes(self, query: Query) -> Int {
  (@to * seconds_per_slot - query.elapsed - @seconds_until(query)) / 60
}

// The windows are in order, and don't overlap. Each stretch of firm slots that's long enough is a
// window by itself. Any other stretch that the relay is on for depends on sunshine.
pub fn next(marks: [Mark], query: Query) -> List<Window> {
  claim result.size <= max_windows
  claim every window in result { is_honest(window, marks, query) }

  firm = stretches(marks.map(mark => mark is :firm), query, is_firm: true)
  rest = List.filled_by(
    marks.size,
    at => marks[at] is not :off and not firm.any(window => window.from <= at < window.to),
  )
  all = (firm + stretches(rest, query, is_firm: false)).sorted_by(window => window.from)
  var chosen = copy all.first_items(max_windows)

  // Someone who can't take a chance on the weather always learns of the first firm window.
  if firm.first() is some(first) and not chosen.has(first) {
    chosen.truncate(max_windows - 1)
    chosen.push(first)
  }

  chosen
}

// A window for each unbroken stretch of usable slots that's long enough.
fn stretches(is_usable: [Bool], query: Query, is_firm: Bool) -> List<Window> {
  claim every window in result {
    window.is_firm == is_firm
      and is_long_enough(window, query)
      and window.from < window.to <= is_usable.size
      and every at in window.from..window.to { is_usable[at] }
  }

  var found = List<Window>(), from = 0
  for at, usable in is_usable {
    invariant 0 <= from <= at and every each in from..at { is_usable[each] }

    if not usable {
      from = at + 1
    } else if is_usable.get(at + 1) != true {
      window = Window { from, to: at + 1, is_firm }
      if window.minutes(query) >= query.minutes { found.push(window) }
    }
  }

  found
}

// ## The terms that the claims use

spec fn is_long_enough(window: Window, query: Query) -> Bool {
  window.to * 900 - max(window.from * 900, query.elapsed) >= Int(query.minutes) * 60
}

// It's long enough, the relay is planned to be on for all of it, and if it's called firm, it all
// is.
pub spec fn is_honest(window: Window, marks: [Mark], query: Query) -> Bool {
  is_long_enough(window, query)
    and window.from < window.to <= marks.size
    and every at in window.from..window.to {
      if window.is_firm { marks[at] is :firm } else { marks[at] is not :off }
    }
}
