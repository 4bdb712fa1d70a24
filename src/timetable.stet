// The village's ranked needs, laid out over a week, or over some dates.
import json { Json }
import ./calendar { ClockTime, Weekday, slots_per_day, slots_per_week }

// A need's place in the village's list, where 0 matters most. A slot that nobody needs has none.
pub type Rank = Int where -1 <= it <= 1 << 56

// A slot that was promised before the dates changed ranks above every need.
pub const kept_rank: Rank = -1

// A period that ends earlier than it begins runs past midnight. `days` are those that it begins on.
pub data Period { from: ClockTime, to: ClockTime, days: List<Weekday> = Weekday.all }
  where from.slots < slots_per_day, "a period can't begin at 24:00",
    from != to, "a period can't end when it begins, and a whole day is 00:00 to 24:00",
    not days.is_empty(), "a period needs at least one day"

pub Period is Json

pub data Need { name: Text, times: List<Period> }

// A period's times, without its days. They can only come from a period, so they follow its rules.
pub type Hours { pub readonly from: ClockTime, pub readonly to: ClockTime }

pub fn Period.hours(self) -> Hours { Hours { from: @from, to: @to } }

// Extra hours begin on each of an entry's days. `off` cancels the weekly periods that do.
pub type Effect = extra(Hours) | off

pub data Entry { rank: Size, first_day: Int, last_day: Int, effect: Effect }

// The week begins with slot 0, as a schedule's does.
pub type Timetable { pub readonly needs: List<Need>, week: List<Rank?> }
  where week.size == slots_per_week
  claim every need in @week { need != kept_rank }

// `needs` has the most important first. A slot that several of them want has the highest's rank.
pub fn Timetable.new(needs: [Need]) -> Timetable {
  claim every slot in 0..slots_per_week { is_first_dated_need(result.week[slot], needs, [], slot) }

  Timetable { needs, week: lay_out(needs, [], first_day: 0, days: 7) }
}

fn Hours.slot_count(self) -> Int {
  @to.slots - @from.slots + if @to.slots < @from.slots { slots_per_day } else { 0 }
}

pub fn Timetable.need_at(self, slot: Int) -> Rank? { @week[calendar.slot_of_week(slot)] }

// The highest need that wants each slot of these days, given the entries.
pub fn lay_out(needs: [Need], entries: [Entry], first_day: Int, days: Size) -> List<Rank?> {
  claim result.size == days * 96
  claim every at in 0..result.size {
    is_first_dated_need(result[at], needs, entries, first_day * 96 + at)
  }

  var slots = List<Rank?>.filled(days * slots_per_day, none)
  for rank, need in needs {
    // The needs above this rank have all their slots, and the rest have none yet.
    invariant slots.size == days * 96 and every at in 0..slots.size {
      is_first_dated_need(slots[at], needs[..rank], entries, first_day * 96 + at)
    }

    spec higher = slots
    own = entries.filter(entry => entry.rank == rank)

    // A period that begins the day before may run past midnight.
    for day in first_day - 1..first_day + days {
      invariant slots.size == days * 96 and every at in 0..slots.size {
        slot = first_day * 96 + at
        today = slot.floor_div(96)
        is_filled = (today < day and has_from(need, entries, rank, today, slot))
          or (today - 1 < day and has_from(need, entries, rank, today - 1, slot))
        slots[at] == if higher[at] is none and is_filled { rank } else { higher[at] }
      }

      periods = need.periods_on(day, own)
      prove every at in 0..slots.size {
        any_reaches(periods, day, first_day * 96 + at)
          == has_from(need, entries, rank, day, first_day * 96 + at)
      }

      fill_day(edit slots, first_day, periods, day, rank)
    }
  }

  slots
}

// Gives `rank` each free slot of these periods, which begin on `day`.
fn fill_day(edit slots: [Rank?], first_day: Int, periods: [Hours], day: Int, rank: Rank) {
  claim every at in 0..slots.size {
    slots[at]
      == if (old slots)[at] is none and any_reaches(periods, day, first_day * 96 + at) {
        rank
      } else {
        (old slots)[at]
      }
  }

  for period in periods {
    start = (day - first_day) * slots_per_day + period.from.slots
    for at in max(start, 0)..min(start + period.slot_count(), slots.size) {
      if slots[at] is none { slots[at] = rank }
    }
  }
}

// The hours of the periods that begin on this day, given the need's own entries.
fn Need.periods_on(self, day: Int, entries: [Entry]) -> List<Hours> {
  extra = entries.filter_map(entry => if entry.is_for(day) and entry.effect is :extra(hours) {
    hours
  } else {
    none
  })

  if entries.any(entry => entry.is_for(day) and entry.effect is :off) { return extra }
  weekday = calendar.weekday_of(day)
  extra + @times.filter_map(period => if period.days.has(weekday) { period.hours() } else { none })
}

fn Entry.is_for(self, day: Int) -> Bool { @first_day <= day <= @last_day }

pub proof fn only_one_is_first(
  found: Rank?,
  other: Rank?,
  needs: [Need],
  entries: [Entry],
  slot: Int,
) {
  require is_first_dated_need(found, needs, entries, slot),
    is_first_dated_need(other, needs, entries, slot)
  claim found == other
}

// ## The terms that the claims use

pub spec fn is_first_dated_need(found: Rank?, needs: [Need], entries: [Entry], slot: Int) -> Bool {
  (if found is some(rank) {
    0 <= rank < needs.size and has(needs, entries, rank, slot)
  } else {
    true
  }) and every higher in 0..(found else needs.size) { not has(needs, entries, higher, slot) }
}

// The slot is in one of the need's periods, which began that day or the day before.
spec fn has(needs: [Need], entries: [Entry], rank: Int, slot: Int) -> Bool {
  day = slot.floor_div(96)
  0 <= rank < needs.size
    and (has_from(needs[rank], entries, rank, day, slot)
      or has_from(needs[rank], entries, rank, day - 1, slot))
}

spec fn has_from(need: Need, entries: [Entry], rank: Int, day: Int, slot: Int) -> Bool {
  is_extra = any entry in entries {
    applies(entry, rank, day)
      and entry.effect is :extra(hours)
      and reaches(hours.from, hours.to, day, slot)
  }

  is_off = any entry in entries { applies(entry, rank, day) and entry.effect is :off }
  is_weekly = any period in need.times {
    period.days.has(Weekday.all[(day + 4).floor_mod(7)])
      and reaches(period.from, period.to, day, slot)
  }

  is_extra or (is_weekly and not is_off)
}

spec fn any_reaches(periods: [Hours], day: Int, slot: Int) -> Bool {
  any period in periods { reaches(period.from, period.to, day, slot) }
}

spec fn applies(entry: Entry, rank: Int, day: Int) -> Bool {
  entry.rank == rank and entry.first_day <= day <= entry.last_day
}

// If a period with these times begins on this day, the slot is in it.
spec fn reaches(from: ClockTime, to: ClockTime, day: Int, slot: Int) -> Bool {
  last_day = if to.slots < from.slots { day + 1 } else { day }
  day * 96 + from.slots <= slot < last_day * 96 + to.slots
}
