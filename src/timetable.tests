const sunday = 3 * 96  // 1970-01-04

fn clock_time(text: Str) -> ClockTime { ClockTime.read(text) else panic("not a time") }

fn need(from: Str, to: Str, days: [Weekday] = Weekday.all) -> Need {
  Need { name: "need", times: [Period { from: clock_time(from), to: clock_time(to), days }] }
}

test "a period includes its start, but not its end" {
  timetable = Timetable([need("09:00", "09:30")])
  expect [35, 36, 37, 38].map(slot => timetable.need_at(slot)) == [none, 0, 0, none]
}

test "where needs overlap, the higher one counts" {
  timetable = Timetable([need("09:00", "10:00"), need("00:00", "24:00")])
  expect [0, 36, 40, 95].map(slot => timetable.need_at(slot)) == [1, 0, 1, 1]
}

test "Saturday night runs into Sunday morning" {
  timetable = Timetable([need("23:45", "00:15", [:sat])])
  expect [-2, -1, 0, 1, 95].map(slot => timetable.need_at(sunday + slot))
    == [none, 0, 0, none, none]
}

test "a slot has the first need that covers it" (needs: List<Need>, day: Weekday, now: ClockTime) {
  slot = now.slots % 96
  yesterday = Weekday.all[(Int(day) + 6) % 7]
  expected = needs.find_where(each => each.times.any(period => {
    (from, to) = (period.from.slots, period.to.slots)
    if from < to { return period.days.has(day) and from <= slot < to }
    (period.days.has(day) and slot >= from) or (period.days.has(yesterday) and slot < to)
  }))

  expect Timetable(needs).need_at(sunday + Int(day) * 96 + slot) == expected
}

// ## Dates. Day 0 is a Thursday.

fn extra(rank: Size, day: Int, from: Str, to: Str) -> Entry {
  Entry { rank, first_day: day, last_day: day, effect: :extra(need(from, to).times[0].hours()) }
}

fn off(rank: Size, first_day: Int, last_day: Int) -> Entry {
  Entry { rank, first_day, last_day, effect: :off }
}

test "a day off frees a need's hours for the next, but its extra hours stand" {
  needs = [need("09:00", "10:00"), need("00:00", "24:00")]
  entries = [off(0, 0, 0), extra(0, 0, "14:00", "15:00")]
  slots = lay_out(needs, each(entries[..], entries.reversed()), first_day: 0, days: 2)
  expect [36, 56, 96 + 36, 96 + 56].map(at => slots[at]) == [1, 0, 0, 1]
}

test "a night belongs to the date on which it begins" {
  slots = lay_out([need("23:00", "01:00")], [off(0, 0, 1)], first_day: 0, days: 3)
  expect [0, 95, 96, 191, 192, 287].map(at => slots[at]) == [0, none, none, none, none, 0]
  late = lay_out([need("09:00", "10:00")], [extra(0, -1, "23:00", "01:00")], first_day: 0, days: 2)
  expect [3, 4, 95, 96].map(at => late[at]) == [0, none, none, none]
}

test "extra hours don't take a higher need's" {
  needs = [need("09:00", "10:00"), need("20:00", "21:00")]
  slots = lay_out(needs, [extra(1, 0, "08:00", "11:00")], first_day: 0, days: 1)
  expect [32, 36, 40].map(at => slots[at]) == [1, 0, 1]
}

test "with no entries, any date is as in the ordinary week" (needs: List<Need>, first_day: i16) {
  timetable = Timetable(needs)
  for at, found in lay_out(needs, [], first_day, days: 2) {
    expect found == timetable.need_at(Int(first_day) * 96 + at)
  }
}
