// The operator's file of extra hours and days off. example/dates.json is one.
import io
import json { Json }
import time { Date }
import ./calendar { ClockTime }
import ./timetable { Effect, Entry, Need, Period }

const max_entries = 200

// An entry as it's written in the file.
data Written {
  need: Text,
  date: Date,
  until: Date? = none,
  from: ClockTime? = none,
  to: ClockTime? = none,
  off: Bool = false,
}

Written is Json { null_is_none = false }

// Entries are numbered from 1. A mistake in the file as a whole has no number.
pub data Mistake { entry: Int?, reason: LogLine }

pub Mistake is Shown {
  fn text(self) -> LogLine {
    if @entry is some(number) { "entry {number}: {@reason}" } else { @reason }
  }
}

// The entries that are right, and the first mistake in the others. They're sorted, so files with
// the same ones give equal lists.
pub data Contents { entries: List<Entry>, mistake: Mistake? }

// Fails if the file as a whole is wrong.
pub fn load(path: Path, needs: [Need]) -> Contents {
  file = io.open(path)
  _ = file.size()  // This refuses a pipe, which could keep the server waiting.

  // A slip in the path could name years of log, so a file that's plainly no list isn't read whole.
  if file.read_exact(0, 4096) is some(head) and not head.has('[') and not head.trim().is_empty() {
    fail Mistake { entry: none, reason: "must be a list" }
  }

  parse(file.read_all(), needs)
}

pub fn parse(text: [u8], needs: [Need]) -> Contents {
  // A repeated name or deep nesting is a mistake in just its own entry.
  options = json.Options { allow_duplicates: true, keep_deeper_raw: true }
  doc = json.parse_with(text, options) catch e { fail syntax_mistake(e, text) }
  items = doc.root().items() catch _ { fail Mistake { entry: none, reason: "must be a list" } }
  if items.count() > max_entries {
    fail Mistake { entry: none, reason: "there are more than {max_entries} entries" }
  }

  var entries = List<Entry>(), mistake: Mistake? = none
  for at, item in items.list() {
    entries.push(parse_entry(item, at + 1, needs)) catch e {
      if mistake is none { mistake = e }
    }
  }

  entries.sort_by(sort_key)
  Contents { entries, mistake }
}

fn sort_key(entry: Entry) -> (Int, Int, Int, Int, Int) {
  (from, to) = if entry.effect is :extra(hours) {
    (hours.from.slots, hours.to.slots)
  } else {
    (0, 0)
  }

  (entry.rank, entry.first_day, entry.last_day, from, to)
}

fn syntax_mistake(error: json.Error, text: [u8]) -> Mistake {
  reason: LogLine = if error.cause is :not_json and error.offset is some(offset) {
    "line {text.first_items(offset).count(byte => byte == '\n') + 1}: {error.reason}"
  } else {
    error.reason
  }

  Mistake { entry: none, reason }
}

fn parse_entry(item: json.Node, number: Int, needs: [Need]) -> Entry {
  written = item.decode_strict<Written>() catch e {
    // The path is like [0].date, or just [0].
    field = (e.path.cut(']').1 else "").trim_prefix(".")
    reason: LogLine = if field.is_empty() { e.reason } else { "{field}: {e.reason}" }
    fail Mistake { entry: number, reason }
  }

  written.checked(item, needs) catch e {
    reason = match e {
      Problem(problem) => problem.message
      json.Error(error) => error.reason
    }

    fail Mistake { entry: number, reason }
  }
}

table Problem   | message: LogLine {
  unknown_need  | "the config has no need with that name"
  shared_name   | "the config has more than one need with that name"
  ends_too_soon | "until can't be before date"
  hours_and_off | "it can't have both times and off"
  no_hours      | "it needs either from and to, or off"
}

fn Written.checked(self, item: json.Node, needs: [Need]) -> Entry {
  rank = needs.find_where(need => need.name == @need) else fail Problem.unknown_need
  if needs.count(need => need.name == @need) > 1 { fail Problem.shared_name }
  until = @until else @date
  if until < @date { fail Problem.ends_too_soon }
  Entry { rank, first_day: @date.day_number(), last_day: until.day_number(), effect: @effect(item) }
}

fn Written.effect(self, item: json.Node) -> Effect {
  if @off {
    if @from is not none or @to is not none { fail Problem.hours_and_off }
    return :off
  }

  if @from is none or @to is none { fail Problem.no_hours }

  // Reading the times as one of the config's periods gives them its rules, and their messages.
  :extra(item.decode<Period>().hours())
}
