// Watches the dates file from one look to the next, and tells the operator what it finds.
import system
import ./dates
import ./timetable { Entry, Need }

// A change has to be taken within five seconds. The server waits this long for a datagram too, so
// looks can be twice this far apart.
pub const look_interval = 2s

// What the operator was last told is wrong with the file. Entries are skipped only at startup.
type Problem = skipped(LogLine) | refused(LogLine)

// What a look found in the file. A mistake is in the operator's words.
type Finding = right(List<Entry>) | partly_right(List<Entry>, LogLine) | wrong(LogLine)

pub type Watcher {
  path: Path,
  pub readonly looked: (MonotonicTime, Int)? = none,  // when, and in which slot
  problem: Problem? = none,
}

pub fn Watcher.new(take path: Path) -> Watcher { Watcher { path } }

pub fn Watcher.is_due(self, slot: Int) -> Bool {
  (at, looked_in) = @looked else return true
  slot != looked_in or Clock.monotonic() - at >= look_interval
}

// Returns the entries to take, or none if those in force stay.
pub fn Watcher.look(edit self, needs: [Need], in_force: [Entry], slot: Int) -> List<Entry>? {
  is_startup = replace(edit @looked, (Clock.monotonic(), slot)) is none
  found = examine(@path, needs)
  if is_startup { @take_at_startup(found) } else { @take_while_running(found, in_force) }
}

fn examine(path: Path, needs: [Need]) -> Finding {
  contents = dates.load(path, needs) catch e { return :wrong("{e}") }
  if contents.mistake is some(mistake) { return :partly_right(contents.entries, "{mistake}") }
  :right(contents.entries)
}

// There are no dates to fall back on yet, so a wrong entry costs only itself.
fn Watcher.take_at_startup(edit self, take found: Finding) -> List<Entry>? {
  match take found {
    :right(entries) => {
      report_taken(entries.size, kept: 0)
      entries
    }
    :partly_right(entries, mistake) => {
      taken = count_of(entries.size, "entry", "entries")
      Log.line("dates: {taken} taken, and the rest skipped, beginning with {mistake}")
      @problem = :skipped(mistake)
      entries
    }
    :wrong(reason) => {
      Log.line("dates: refused, so no dates are in force: {reason}")
      @problem = :refused(reason)
      none
    }
  }
}

// A file with any mistake is refused whole.
fn Watcher.take_while_running(edit self, take found: Finding, in_force: [Entry]) -> List<Entry>? {
  match take found {
    :right(entries) => {
      was_wrong = @problem.take() is not none
      if entries != in_force { return entries }
      if was_wrong { Log.line("dates: back to normal, with the same entries") }
    }

    // The operator has been told of this at startup. But if the right entries have changed since,
    // the refusal is news, or a visit that was just added would be lost without a word.
    :partly_right(entries, mistake) if @problem == :skipped(mistake) and entries == in_force => {}
    :partly_right(_, reason) | :wrong(reason) => @refuse(reason)
  }

  none
}

// The operator is told unless it's for the same reason again.
fn Watcher.refuse(edit self, reason: LogLine) {
  if @problem != :refused(reason) { Log.line("dates: refused, so nothing changes: {reason}") }
  @problem = :refused(reason)
}

pub fn report_taken(entries: Size, kept: Size) {
  taken = count_of(entries, "entry", "entries")
  Log.line("dates: {taken} taken, and {count_of(kept, "quarter hour", "quarter hours")} kept")
}

fn count_of(count: Size, one: Str, many: Str) -> LogLine {
  system.unquoted_line(count.with_noun(one, many))
}
