// The village's config file. example/village.json is one.
import json { Json }
import settings
import ./battery { Battery }
import ./calendar { Days, DaysAhead, UtcOffset }
import ./timetable { Need, Timetable }
import ./village { Village }

data Config is Json {
  utc_offset_minutes: UtcOffset = 345,  // Nepal's
  days_ahead: DaysAhead = 2,
  protect_days: Days = 7,
  battery: Battery,
  needs: List<Need>,  // the most important first
}

pub fn load(path: Path) -> Village {
  config = settings.json_file<Config>(path)
  village = Village(
    config.battery,
    Timetable(config.needs),
    config.utc_offset_minutes,
    config.days_ahead,
    config.protect_days,
  )

  for rank, need in config.needs {
    if not village.can_ever_wake_for(rank) {
      Log.line("even a full battery won't wake the relay for {need.name}")
    }
  }

  village
}
