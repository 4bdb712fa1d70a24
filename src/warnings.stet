// What the operator is told about the log.
import system
import ./tracker { Tracker }

// The operator hears that the log has stopped long before its last reading expires.
const old_age = 2h
const old_age_warning = "the one in use is more than two hours old"

// `damage` is what was wrong with the file itself, if anything.
pub fn find(take damage: Text?, tracker: Tracker, has_plan: Bool, now: Moment) -> List<Text> {
  var warnings = List<Text>()
  if take damage is some(warning) { warnings.push(warning) }
  if tracker.clocks_disagree() { warnings.push("the controller's clock seems to be wrong") }
  if tracker.outlook is some(seen) and now - seen.latest.at > old_age {
    warnings.push(old_age_warning)
  }

  if not has_plan { warnings.push("there's no recent one") }
  warnings
}

// Logging only the changes keeps callers from filling the disk.
pub fn report_change(before: [Text], after: [Text]) {
  if after == before { return }
  report = if after.is_empty() { "back to normal" } else { after.join("; ") }
  Log.line("readings: {system.unquoted_line(report)}")
}
