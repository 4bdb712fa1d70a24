// Finds the next windows in a plan that are long enough for a phone's connection.
import ./calendar { seconds_per_slot }
import ./firmness { Mark }

pub const max_windows = 4

// The slots `from..to` of a plan.
pub data Window { from: Size, to: Size, is_firm: Bool }

pub data Query {
  minutes: u16,  // how long a connection is needed
  elapsed: Int,  // how many seconds of the plan's first slot have passed
} where 0 <= elapsed < seconds_per_slot

pub fn Window.seconds_until(self, query: Query) -> Int {
  max(@from * seconds_per_slot - query.elapsed, 0)
}

// The whole minutes that it lasts, or that are left of it if it's under way.
pub fn Window.minutes(self, query: Query) -> Int {
  (@to * seconds_per_slot - query.elapsed - @seconds_until(query)) / 60
}

// The first few of a plan's windows. Someone who can't take a chance on the weather always learns
// of the first firm one.
pub fn next(marks: [Mark], query: Query) -> List<Window> {
  claim result.size <= max_windows
  claim every window in result { is_honest(window, marks, query) }
  claim every window in result { is_whole(window, marks, query) }
  claim are_in_order(result)

  // No chance to connect is missed, unless the reply is full of earlier ones. The last place may
  // have gone to the first firm window.
  claim every from in 0..marks.size {
    every to in from + 1..marks.size + 1 {
      if is_honest(Window { from, to, is_firm: false }, marks, query) {
        (any window in result { overlaps(window, from, to) })
          or (result.size == max_windows
            and result[if result[3].is_firm { 2 } else { 3 }].to <= from)
      }
    }
  }

  // No firm connection could begin before the first firm window does.
  claim every from in 0..marks.size {
    every to in from + 1..marks.size + 1 {
      if is_honest(Window { from, to, is_firm: true }, marks, query) {
        any window in result { window.is_firm and window.from <= from }
      }
    }
  }

  // Whoever asks for 0 minutes is told if the relay is on now.
  claim if query.minutes == 0 and marks.size > 0 and marks[0] is not :off {
    result.size > 0 and result[0].from == 0
  } by {
    prove is_honest(Window { from: 0, to: 1, is_firm: false }, marks, query)
  }

  all = all_windows(marks, query)
  var chosen = copy all.first_items(max_windows)
  if all.find_where(window => window.is_firm) is some(first) and first >= max_windows {
    chosen[max_windows - 1] = all[first]
  }

  chosen
}

// Each stretch of firm slots that's long enough is a window by itself. Any other stretch that the
// relay is on for depends on sunshine.
fn all_windows(marks: [Mark], query: Query) -> List<Window> {
  claim every window in result { is_honest(window, marks, query) }
  claim every window in result { is_whole(window, marks, query) }
  claim are_in_order(result)
  claim every from in 0..marks.size {
    every to in from + 1..marks.size + 1 {
      if is_honest(Window { from, to, is_firm: false }, marks, query) {
        any window in result { overlaps(window, from, to) }
      }
    }
  }

  claim every from in 0..marks.size {
    every to in from + 1..marks.size + 1 {
      if is_honest(Window { from, to, is_firm: true }, marks, query) {
        any window in result { window.is_firm and window.from <= from and to <= window.to }
      }
    }
  }

  firm = stretches(marks.map(mark => mark is :firm), query, is_firm: true)
  rest = List.filled_by(
    marks.size,
    at => marks[at] is not :off and not firm.any(window => window.from <= at < window.to),
  )
  prove every at in 0..marks.size { rest[at] == belongs(at, marks, query, is_firm: false) }
  (firm + stretches(rest, query, is_firm: false)).sorted_by(window => window.from)
}

// A window for each unbroken stretch of usable slots that's long enough.
fn stretches(is_usable: [Bool], query: Query, is_firm: Bool) -> List<Window> {
  claim every window in result {
    window.is_firm == is_firm
      and is_long_enough(window, query)
      and window.from < window.to <= is_usable.size
      and every at in window.from..window.to { is_usable[at] }
  }

  claim every window in result {
    (window.from == 0 or not is_usable[window.from - 1])
      and (window.to == is_usable.size or not is_usable[window.to])
  }

  claim are_in_order(result)
  claim has_all_before(is_usable.size, result, is_usable, query)

  var found = List<Window>(), from = 0
  for at, usable in is_usable {
    invariant 0 <= from <= at and every each in from..at { is_usable[each] }
    invariant from == 0 or not is_usable[from - 1]

    invariant has_all_before(
      if is_usable.get(at) == true { from } else { at },
      found,
      is_usable,
      query,
    )

    if not usable {
      from = at + 1
    } else if is_usable.get(at + 1) != true {
      window = Window { from, to: at + 1, is_firm }
      if window.minutes(query) >= query.minutes { found.push(window) }
    }
  }

  found
}

// ## The terms that the claims use

spec fn is_long_enough(window: Window, query: Query) -> Bool {
  window.to * 900 - max(window.from * 900, query.elapsed) >= Int(query.minutes) * 60
}

// It's long enough, the relay is planned to be on for all of it, and if it's called firm, it all
// is.
pub spec fn is_honest(window: Window, marks: [Mark], query: Query) -> Bool {
  is_long_enough(window, query)
    and window.from < window.to <= marks.size
    and every at in window.from..window.to {
      if window.is_firm { marks[at] is :firm } else { marks[at] is not :off }
    }
}

// It has just the slots that belong in a window of its kind, and stops only where those do.
spec fn is_whole(window: Window, marks: [Mark], query: Query) -> Bool {
  not belongs(window.from - 1, marks, query, window.is_firm)
    and not belongs(window.to, marks, query, window.is_firm)
    and every at in window.from..window.to { belongs(at, marks, query, window.is_firm) }
}

// A slot that could be part of a firm connection doesn't belong in a sunshine window.
spec fn belongs(at: Int, marks: [Mark], query: Query, is_firm: Bool) -> Bool {
  if not 0 <= at < marks.size { return false }
  if is_firm { return marks[at] is :firm }
  marks[at] is not :off and every from in 0..at + 1 {
    every to in at + 1..marks.size + 1 {
      not is_honest(Window { from, to, is_firm: true }, marks, query)
    }
  }
}

// Each ends before any later one begins.
pub spec fn are_in_order(windows: [Window]) -> Bool {
  every later in 0..windows.size {
    every earlier in 0..later { windows[earlier].to <= windows[later].from }
  }
}

pub spec fn overlaps(window: Window, from: Int, to: Int) -> Bool {
  window.from < to and from < window.to
}

// Each run of usable slots that's long enough, and is over by `end`, is inside one of the windows.
spec fn has_all_before(end: Int, windows: [Window], is_usable: [Bool], query: Query) -> Bool {
  every from in 0..is_usable.size {
    every to in from + 1..min(end, is_usable.size) + 1 {
      if is_long_enough(Window { from, to, is_firm: false }, query)
          and every at in from..to { is_usable[at] } {
        any window in windows { window.from <= from and to <= window.to }
      }
    }
  }
}
