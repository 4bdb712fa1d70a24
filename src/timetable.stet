// The village's ranked needs, laid out over a week.
import ./calendar { ClockTime, Weekday, slots_per_day, slots_per_week }

// A need's place in the village's list, where 0 matters most. A slot that nobody needs has none.
pub type Rank = Size

// A period that ends earlier than it begins runs past midnight. `days` are those that it begins on.
pub data Period { from: ClockTime, to: ClockTime, days: List<Weekday> = Weekday.all }
  where from.slots < slots_per_day, "a period can't begin at 24:00",
    from != to, "a period can't end when it begins, and a whole day is 00:00 to 24:00",
    not days.is_empty(), "a period needs at least one day"

pub data Need { name: Text, times: List<Period> }

// Extra hours for a need, beginning on each of these days. With no hours, it cancels the need's
// weekly periods that begin on them. Days are numbered from 1970-01-01.
pub data Entry { rank: Size, first_day: Int, last_day: Int, hours: Period? }

pub type Timetable { week: List<Rank?> } where week.size == slots_per_week

// `needs` has the most important first. A slot that several of them want has the highest's rank.
pub fn Timetable.new(needs: [Need]) -> Timetable {
  claim every slot in 0..slots_per_week { is_first_need(result.week[slot], needs, slot) }

  var week = List<Rank?>.filled(slots_per_week, none)
  for rank, need in needs {
    // The needs above this rank have all their slots, and the rest have none yet.
    invariant every slot in 0..slots_per_week { is_first_need(week[slot], needs[..rank], slot) }

    spec higher = week
    for at, period in need.times {
      invariant every slot in 0..slots_per_week {
        week[slot]
          == if higher[slot] is none and wants(need.times[..at], slot) {
            rank
          } else {
            higher[slot]
          }
      }

      period.fill(edit week, rank)
    }
  }

  Timetable { week }
}

// Gives `rank` each slot of this period that's still free.
fn Period.fill(self, edit week: [Rank?], rank: Rank) {
  require week.size == slots_per_week
  claim every slot in 0..slots_per_week {
    week[slot]
      == if (old week)[slot] is none and @covers(@days, slot) { rank } else { (old week)[slot] }
  }

  for day in @days {
    spec earlier = week
    start = Int(day) * slots_per_day + @from.slots
    for slot in start..start + @slot_count() {
      invariant every each in 0..slots_per_week {
        week[each]
          == if earlier[each] is none and (start <= each < slot or each + 672 < slot) {
            rank
          } else {
            earlier[each]
          }
      }

      if week[slot % slots_per_week] is none { week[slot % slots_per_week] = rank }
    }
  }
}

fn Period.slot_count(self) -> Int {
  @to.slots - @from.slots + if @to.slots < @from.slots { slots_per_day } else { 0 }
}

pub fn Timetable.need_at(self, slot: Int) -> Rank? { @week[calendar.slot_of_week(slot)] }

// ## The terms that the claims use
//
// Their slots count from the start of Sunday.

spec fn is_first_need(found: Rank?, needs: [Need], slot: Int) -> Bool {
  (if found is some(rank) { rank < needs.size and wants(needs[rank].times, slot) } else { true })
    and every higher in 0..(found else needs.size) { not wants(needs[higher].times, slot) }
}

spec fn wants(times: [Period], slot: Int) -> Bool {
  any period in times { period.covers(period.days, slot) }
}

// If the period begins on these days, the slot is in it.
spec fn Period.covers(self, days: [Weekday], slot: Int) -> Bool {
  any day in days { @covers_from(day, slot) }
}

spec fn Period.covers_from(self, day: Weekday, slot: Int) -> Bool {
  (today, time) = (slot / 96, slot % 96)
  if @from.slots < @to.slots { return today == Int(day) and @from.slots <= time < @to.slots }
  (today == Int(day) and time >= @from.slots) or (today == (Int(day) + 1) % 7 and time < @to.slots)
}
