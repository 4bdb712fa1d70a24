// The village's ranked needs, laid out over a week.
import ./calendar { ClockTime, Weekday, slots_per_day, slots_per_week }

// A need's place in the village's list, where 0 matters most. A slot that nobody needs has none.
pub type Rank = Size

// A period that ends earlier than it begins runs past midnight. `days` are those that it begins on.
pub data Period { from: ClockTime, to: ClockTime, days: List<Weekday> = Weekday.all }
  where from.slots < slots_per_day, "a period can't begin at 24:00",
    from != to, "a period can't end when it begins, and a whole day is 00:00 to 24:00",
    not days.is_empty(), "a period needs at least one day"

pub data Need { name: Text, times: List<Period> }

pub type Timetable { week: List<Rank?> } where week.size == slots_per_week

// `needs` has the most important first. A slot that several of them want has the highest's rank.
pub fn Timetable.new(needs: [Need]) -> Timetable {
  var week = List<Rank?>.filled(slots_per_week, none)
  for rank, need in needs {
    for period in need.times {
      for day in period.days {
        start = Int(day) * slots_per_day + period.from.slots
        for slot in start..start + period.slot_count() {
          if week[slot % slots_per_week] is none { week[slot % slots_per_week] = rank }
        }
      }
    }
  }

  Timetable { week }
}

fn Period.slot_count(self) -> Int {
  @to.slots - @from.slots + if @to.slots < @from.slots { slots_per_day } else { 0 }
}

pub fn Timetable.need_at(self, slot: Int) -> Rank? { @week[calendar.slot_of_week(slot)] }
