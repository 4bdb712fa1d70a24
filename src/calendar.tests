import time

fn at(text: Str) -> Moment { time.parse(text) else panic("not a time") }

test "Nepal's Sunday begins at 18:15 UTC on Saturday" {
  sunday = slot_at(at("2027-01-09T18:15:00Z"), 345)
  expect slot_of_week(sunday) == 3 * 96 and weekday_of(day_of(sunday)) is :sun
  expect slot_at(at("2027-01-09T18:14:59.999Z"), 345) == sunday - 1
  expect seconds_into_slot(at("2027-01-09T18:16:05Z")) == 65
}

test "a clock that was reset to 1970 still has a slot" {
  expect slot_of_week(slot_at(Moment.epoch(), -300)) == 6 * 96 + 19 * 4  // on Wednesday evening
}

test "a time of day reads back" (clock_time: ClockTime) {
  expect ClockTime.read("{clock_time}") == clock_time
}

test "a time of day has to be on the quarter hour" {
  expect ClockTime.read("09:45")?.slots == 39
  expect ClockTime.read("24:00")?.slots == 96
  expect ClockTime.read(each("09:10", "24:15", "9:00", "09", "-1:00", "09:00:00", "")) is none
}
