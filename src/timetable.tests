const sunday = 3 * 96  // 1970-01-04

fn clock_time(text: Str) -> ClockTime { ClockTime.read(text) else panic("not a time") }

fn need(from: Str, to: Str, days: [Weekday] = Weekday.all) -> Need {
  Need { name: "need", times: [Period { from: clock_time(from), to: clock_time(to), days }] }
}

test "a period includes its start, but not its end" {
  timetable = Timetable([need("09:00", "09:30")])
  expect [35, 36, 37, 38].map(slot => timetable.need_at(slot)) == [none, 0, 0, none]
}

test "where needs overlap, the higher one counts" {
  timetable = Timetable([need("09:00", "10:00"), need("00:00", "24:00")])
  expect [0, 36, 40, 95].map(slot => timetable.need_at(slot)) == [1, 0, 1, 1]
}

test "Saturday night runs into Sunday morning" {
  timetable = Timetable([need("23:45", "00:15", [:sat])])
  expect [-2, -1, 0, 1, 95].map(slot => timetable.need_at(sunday + slot))
    == [none, 0, 0, none, none]
}

test "a slot has the first need that covers it" (needs: List<Need>, day: Weekday, now: ClockTime) {
  slot = now.slots % 96
  yesterday = Weekday.all[(Int(day) + 6) % 7]
  expected = needs.find_where(each => each.times.any(period => {
    (from, to) = (period.from.slots, period.to.slots)
    if from < to { return period.days.has(day) and from <= slot < to }
    (period.days.has(day) and slot >= from) or (period.days.has(yesterday) and slot < to)
  }))

  expect Timetable(needs).need_at(sunday + Int(day) * 96 + slot) == expected
}
