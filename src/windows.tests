// In `plan`, F is a firm slot, s needs sunshine, and a dot is off.
fn offered(plan: Str, minutes: u16, elapsed: Int = 0) -> Text {
  marks: List<Mark> = plan.bytes.map(c => match c {
    'F' => :firm
    's' => :sunshine
    else => :off
  })

  next(marks, Query { minutes, elapsed })
    .map(window => "{if window.is_firm { "F" } else { "s" }}{window.from}-{window.to}")
    .join(" ")
}

test "only windows that are long enough are offered" {
  expect offered("F.FF.sss", 15) == "F0-1 F2-4 s5-8"
  expect offered("F.FF.sss", 16) == "F2-4 s5-8"
  expect offered("F.FF.sss", 45) == "s5-8"
  expect offered("F.FF.sss", each(46, 65535)) == ""
  expect offered("", 0) == ""
}

test "a window that's partly firm is split only if its firm part is long enough" {
  expect offered("FFFss", 30) == "F0-3 s3-5"
  expect offered("FFFss", 45) == "F0-3"
  expect offered("FFFss", 60) == "s0-5"
}

test "only what's left of a window that's under way counts" {
  expect offered("FF", 29, elapsed: 60) == "F0-2"
  expect offered("FF", 29, elapsed: 61) == ""
  expect offered("F", 0, elapsed: 899) == "F0-1"
}

test "four windows are offered, and the first firm one is always among them" {
  expect offered("s.F.s.s.F", 15) == "s0-1 F2-3 s4-5 s6-7"
  expect offered("s.s.s.s.s.F.F", 15) == "s0-1 s2-3 s4-5 F10-11"
}

type Minutes = u16 where it <= 70

test "no chance to connect is missed" (marks: List<Mark>, minutes: Minutes, query: Query) {
  asked = Query { ..query, minutes }
  found = next(marks, asked)
  for at in 1..found.size { expect found[at - 1].to <= found[at].from }

  // Try a connection from the start of each slot.
  var first_firm: Int? = none
  for from in 0..marks.size {
    ends = max(from * 900, asked.elapsed) + max(Int(minutes) * 60, 1)
    slots = marks.slice(from, ends.ceil_div(900)) else continue
    if first_firm is none and slots.all(mark => mark is :firm) { first_firm = from }
    if not slots.has(:off) and found.size < max_windows {
      expect found.any(window => window.from < from + slots.size and from < window.to)
    }
  }

  expect found.first_where(window => window.is_firm)?.from == first_firm
}
