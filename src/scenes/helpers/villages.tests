// The configs and dates that the scenes share. Thursday is 2027-01-07.
import random

// Clinic calls each afternoon, and lessons on Thursday mornings, in Nepal.
pub const two_needs = `
  {
    "days_ahead": 1,
    "protect_days": 1,
    "battery": { "capacity": 1000, "reserve": 100, "awake_cost": 10, "asleep_cost": 0 },
    "needs": [
      { "name": "clinic calls", "times": [{ "from": "14:00", "to": "15:00" }] },
      { "name": "lessons", "times": [{ "from": "10:00", "to": "12:00", "days": ["thu"] }] }
    ]
  }
  `

// Three daily needs, in time zone 0.
pub const three_needs = `
  {
    "utc_offset_minutes": 0,
    "days_ahead": 1,
    "protect_days": 1,
    "battery": { "capacity": 1000, "reserve": 100, "awake_cost": 10, "asleep_cost": 0 },
    "needs": [
      { "name": "clinic calls", "times": [{ "from": "14:00", "to": "15:00" }] },
      { "name": "lessons", "times": [{ "from": "10:00", "to": "12:00" }] },
      { "name": "family calls", "times": [{ "from": "06:00", "to": "07:00" }] }
    ]
  }
  `

// One need, which always wants the relay on, in Nepal.
pub const always = `
  {
    "days_ahead": 1,
    "battery": { "capacity": 1000, "reserve": 100, "awake_cost": 10, "asleep_cost": 0 },
    "needs": [{ "name": "calls", "times": [{ "from": "00:00", "to": "24:00" }] }]
  }
  `

// A clinic on Mondays, and a lower need that wants the relay all day, in time zone 0.
pub const weekly_clinic = `
  {
    "utc_offset_minutes": 0,
    "battery": { "capacity": 10000, "reserve": 1000, "awake_cost": 100, "asleep_cost": 1 },
    "needs": [
      { "name": "clinic", "times": [{ "from": "09:00", "to": "11:00", "days": ["mon"] }] },
      { "name": "anything", "times": [{ "from": "00:00", "to": "24:00" }] }
    ]
  }
  `

// The same without its lower need.
pub const clinic_alone = `
  {
    "utc_offset_minutes": 0,
    "battery": { "capacity": 10000, "reserve": 1000, "awake_cost": 100, "asleep_cost": 1 },
    "needs": [{ "name": "clinic", "times": [{ "from": "09:00", "to": "11:00", "days": ["mon"] }] }]
  }
  `

pub const example: Str = embed "../../../example/village.json"

pub fn protecting(days: Int, config: Str = weekly_clinic) -> Text {
  config.replace(`"battery"`, `"protect_days": ` + "{days}" + `, "battery"`)
}

// A village whose needs each have one of these hours on Thursdays.
pub fn hourly_needs(hours: [Int]) -> Text {
  needs = hours.map(hour => {
    times = `"from": "` + hour.zero_pad(2) + `:00", "to": "` + (hour + 1).zero_pad(2) + `:00"`
    `{"name": "` + "hour {hour}" + `", "times": [{"days": ["thu"], ` + times + `}]}`
  })

  "{weekly_clinic.cut_text(`"needs"`).0}" + `"needs": [` + needs.join(", ") + `]}`
}

// ## Entries for the village with the weekly clinic

pub const visit = `{"need": "clinic", "date": "2027-01-09", "from": "14:00", "to": "16:00"}`
pub const monday_off = `{"need": "clinic", "date": "2027-01-11", "off": true}`
pub const june_off = `{"need": "anything", "date": "2027-06-01", "off": true}`

pub const anything_off =
  `{"need": "anything", "date": "2027-01-07", "until": "2027-01-09", "off": true}`

pub fn list_of(entries: [Str]) -> Text { "[{entries.join(", ")}]" }

// ## Entries for the village with three needs

// Returns a few entries, and the needs that then want each quarter hour from Thursday's start.
pub fn random_dates(edit rng: random.Rng) -> (Text, List<List<Int>>) {
  var entries = List<Text>(), is_off = Set<(Int, Int)>(), ranks = List.filled(5 * 96, List<Int>())
  for _ in 0..rng.below(5) {
    (rank, day, from, hours) = (rng.below(3), rng.below(3), rng.below(24), 1 + rng.below(6))
    start =
      `{"need": "` + ["clinic calls", "lessons", "family calls"][rank] + `", "date": "2027-01-0`
    if rng.below(2) == 0 {
      entries.push(start + "{7 + day}" + `", "off": true}`)
      is_off.add((rank, day))
    } else {
      times =
        `", "from": "` + from.zero_pad(2) + `:00", "to": "` + ((from + hours) % 24).zero_pad(2)
      entries.push(start + "{7 + day}" + times + `:00"}`)
      for slot in from * 4..(from + hours) * 4 { ranks[day * 96 + slot].push(rank) }
    }
  }

  for slot, edit wanted in ranks {
    rank = match slot % 96 / 4 {
      14 => 0
      10 | 11 => 1
      6 => 2
      else => continue
    }

    if not is_off.has((rank, slot / 96)) { wanted.push(rank) }
  }

  ("[{entries.join(", ")}]", ranks)
}
