// Time in slots. They're numbered from the village's midnight on 1970-01-01.

pub const seconds_per_slot = 900
pub const slots_per_hour = 4
pub const slots_per_day = 96
pub const slots_per_week = 672

// Minutes ahead of UTC.
pub type UtcOffset = Int
  where -720 <= it <= 840 and it % 15 == 0, "must be a time zone's offset in minutes, such as 345"

// How many whole days are planned after the rest of today.
pub type DaysAhead = Int where 1 <= it <= 7

// A number of whole days after the rest of today, up to the most that can be protected.
pub type Days = Int where 1 <= it <= 14

// A slot's number, with room for any date that a clock can give.
pub type Slot = Int where -1_000_000_000 <= it <= 1_000_000_000

pub type Weekday = sun | mon | tue | wed | thu | fri | sat

pub fn slot_at(moment: Moment, offset: UtcOffset) -> Int {
  // In every time zone, slots begin on the quarter hours of UTC.
  claim result * 900 + moment.seconds().floor_mod(900) == moment.seconds() + offset * 60

  (moment.seconds() + offset * 60).floor_div(seconds_per_slot)
}

pub fn seconds_into_slot(moment: Moment) -> Int { moment.seconds().floor_mod(seconds_per_slot) }

// A week begins with slot 0, and so on a Thursday. This is in the innermost loops, where a call
// would slow the tests, which aren't optimized.
pub inline fn slot_of_week(slot: Int) -> Size { slot.floor_mod(slots_per_week) }

// Days are numbered from 1970-01-01, as slots are.
pub fn day_of(slot: Int) -> Int { slot.floor_div(slots_per_day) }

pub fn weekday_of(day: Int) -> Weekday { Weekday.all[(day + Int(Weekday.thu)).floor_mod(7)] }

// How many slots there are from `slot` to the midnight that ends this many days after its own.
pub fn slots_through(days: Days, slot: Int) -> Size {
  claim slot + result == (slot.floor_div(96) + 1 + days) * 96

  (days + 1) * slots_per_day - slot.floor_mod(slots_per_day)
}

// A time of day on the quarter hour, from 00:00 to 24:00.
pub type ClockTime { pub readonly slots: Size } where slots <= slots_per_day

pub ClockTime is Shown {
  fn text(self) -> Text {
    "{(@slots / slots_per_hour).zero_pad(2)}:{(@slots % slots_per_hour * 15).zero_pad(2)}"
  }
}

pub ClockTime is FromText {
  misfit = "must be a time on the quarter hour, such as 09:45"

  fn read(text: Str) -> ClockTime? {
    (hour_text, rest) = text.cut(':')
    if hour_text.size != 2 { return none }
    hour = try hour_text.parse_digits(10)
    minute_text = try rest
    quarter = try ["00", "15", "30", "45"].find_where(each => each == minute_text)
    slots = hour * slots_per_hour + quarter
    if slots <= slots_per_day { ClockTime { slots } } else { none }
  }
}
