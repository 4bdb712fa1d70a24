// Extra hours and days off that are in the dates file when the server starts.
import server/scenarios { Checkpoint }
import ./helpers/phone { Windows, is_told_on, leaving_monday, leaving_the_visit, windows_for }
import ./helpers/villages { example, list_of, monday_off, visit, weekly_clinic }
import ./helpers/world { go_to, log_level, with_dates }

with scenarios

test "a lower need saves for a visit" {
  (level, expected): (Int, Windows) = each(
    (10_000, leaving_the_visit),
    (3455, [(0, 15, 'S'), (223_200, 120, 'F')]),
    (3454, [(223_200, 120, 'F')]),
  )
  with_dates(list_of([visit]), level, () => {
    expect windows_for(15) == expected
    expect Checkpoint {}.was_logged("1 entry taken, and 0 quarter hours kept")
  })
}

test "a visit counts through the last protected day, and not once it's past" {
  (date, expected): (Text, Windows) = each(
    ("2027-01-14", [(0, 945, 'F'), (56_700, 15, 'S')]),
    ("2027-01-15", leaving_monday),
    ("2027-01-06", leaving_monday),
  )
  with_dates(list_of([visit.replace("2027-01-09", date)]), () => {
    expect windows_for(15) == expected
  })
}

test "a visit that's months away is saved for when its time nears" {
  with_dates(list_of([visit.replace("01-09", "07-10")]), () => {
    expect windows_for(15) == leaving_monday
    go_to("2027-07-08T00:00:00Z")
    log_level(10_000)
    expect windows_for(15) == leaving_the_visit
  })
}

test "nothing is saved for cancelled hours" {
  with_dates(list_of([monday_off]), () => {
    expect windows_for(15) == [(0, 1260, 'F'), (75_600, 15, 'S')]
  })
}

test "a day off frees the weekly hours, but extra ones stand" {
  extra = visit.replace("01-09", "01-11")
  (dates, level, expected): (Text, Int, Windows) = each(
    (list_of([monday_off]), 10_000, [(0, 1065, 'F'), (63_900, 15, 'S')]),
    (list_of([monday_off]), 2200, []),
    ("[]", 2200, [(0, 120, 'F')]),
    (list_of([monday_off, extra]), 2200, [(18_000, 120, 'F')]),
    (list_of([extra, monday_off]), 2200, [(18_000, 120, 'F')]),
  )
  with_dates(dates, level, when: "2027-01-11T09:00:00Z", () => {
    expect windows_for(15) == expected
  })
}

test "days off are local dates, and leave the end of the night before" {
  config = `
    {
      "utc_offset_minutes": 345,
      "battery": { "capacity": 10000, "reserve": 1000, "awake_cost": 100, "asleep_cost": 1 },
      "needs": [{ "name": "night", "times": [{ "from": "23:00", "to": "01:00" }] }]
    }
    `
  dates = `[{"need": "night", "date": "2027-01-07", "until": "2027-01-08", "off": true}]`
  with_dates(dates, config: config, when: "2027-01-07T00:00:00+05:45", () => {
    expect windows_for(15) == [(0, 60, 'F'), (255_600, 60, 'F')]
  })
}

test "a need that's warned of is served when the dates make room" {
  small = weekly_clinic.replace("10000", "2200")
  with_dates(list_of([monday_off]), level: 2200, config: small, () => {
    expect Checkpoint {}.was_logged("won't wake the relay for anything") and is_told_on()
  })
}

const example_dates: Str = embed "../../example/dates.json"

test "the example village takes the example dates" {
  with_dates(example_dates, config: example, () => {
    expect Checkpoint {}.was_logged("2 entries taken")
  })
}
