// A dates file that's missing or has mistakes.
import random
import server/scenarios { checkpoint }
import ./helpers/phone {
  WindowsWithNeeds, after_minutes, for_anything, leaving_monday, leaving_the_visit, needs_for,
  windows_for,
}
import ./helpers/villages { clinic_alone, list_of, monday_off, random_dates, three_needs, visit }
import ./helpers/world {
  go_to, log_level, on_thursday, reports_on, save_dates, times_logged, with_dates,
}

with scenarios

// ## While the server runs

fn expect_refusal(dates: Str?, reason: Str) {
  with_dates(list_of([visit]), () => {
    expect windows_for(15) == leaving_the_visit
    since = checkpoint()
    for minutes in 1..=3 {
      save_dates(dates)
      on_thursday("00:0{minutes}:00")
      expect windows_for(15) == after_minutes(minutes, leaving_the_visit)
    }

    [report] = reports_on("dates", since)[..] else panic("there's one report")
    expect report.contains(reason)

    // Putting it right is no change, and the same mistake is then news again.
    save_dates(list_of([visit]))
    expect since.was_logged("back to normal") and not since.was_logged("taken")
    save_dates(dates)
    expect reports_on("dates", since).size == 3
  })
}

test "a file with a mistake is refused whole, and reported once" {
  (good, bad) = each(
    ("clinic", "dentist"),
    ("01-09", "02-30"),
    (`"from"`, `"until": "2027-01-08", "from"`),
    ("14:00", "14:10"),
    ("14:00", "16:00"),
    (`"from"`, `"off": true, "from"`),
    (`, "from": "14:00", "to": "16:00"`, ""),
    (`"from"`, `"room": 3, "from"`),
  )
  expect_refusal(list_of([each(visit, monday_off), visit.replace(good, bad)]), "entry 2")
}

test "a file that's missing, empty, cut off, too long or not a list is refused, and reported once" {
  (dates, reason): (Text?, Text) = each(
    (none, "no such file"),
    ("", "empty"),
    (list_of([monday_off, visit])[..70], "ends too soon"),
    (list_of(List.filled(201, monday_off)), "more than 200"),
    ("2027-01-07T00:00:00Z 10000 0\n".repeat(1000), "must be a list"),
  )
  expect_refusal(dates, reason)
}

// ## At startup

test "a file that's missing at startup is reported, and the server runs on" {
  with_dates(none, () => {
    [report] = reports_on("dates")[..] else panic("there's one report")
    expect report.contains("no such file") and windows_for(15) == leaving_monday
  })
}

test "at startup, a file that isn't a list of up to 200 gives no dates, and says so" {
  (dates, reason): (Text?, Text) = each(
    (none, "no such file"),
    (list_of([visit, visit])[..100], "ends too soon"),
    (list_of([visit, visit.replace(",", "")]), "line 1"),
    (list_of(List.filled(200, visit) + ["7"]), "more than 200"),
    (visit, "must be a list"),
  )
  with_dates(dates, config: clinic_alone, () => {
    on_thursday("00:00:30")
    expect needs_for(15).is_empty()
    [report] = reports_on("dates")[..] else panic("there's one report")
    expect report.contains("no dates are in force") and report.contains(reason)

    // Startup is over, though no dates were taken.
    save_dates(list_of([visit, "7"]))
    expect needs_for(15).is_empty() and times_logged("refused, so nothing changes") == 1
  })
}

test "at startup, a wrong entry doesn't cost the visit, and is reported once" {
  (good, bad) = each(
    ("clinic", "dentist"),
    ("01-09", "02-30"),
    ("14:00", "14:10"),
    (`"from"`, `"room": 3, "from"`),
  )
  wrong = visit.replace(good, bad)
  (dates, mistake) =
    each((list_of([wrong, visit]), "entry 1:"), (list_of([visit, wrong]), "entry 2:"))
  with_dates(dates, config: clinic_alone, () => {
    expect needs_for(15) == [(223_200, 120, 'F', 1)]
    on_thursday("00:00:30")
    [report] = reports_on("dates")[..] else panic("there's one report")
    expect report.contains("1 entry taken") and report.contains(mistake)

    // From now on, a wrong file is refused whole. That's news, even if the mistake isn't.
    since = checkpoint()
    save_dates(list_of([wrong]))
    on_thursday("00:01:00")
    expect needs_for(15) == [(223_140, 120, 'F', 1)]
    [refusal] = reports_on("dates", since)[..] else panic("there's one report")
    expect refusal.contains("refused, so nothing changes: entry 1:")

    save_dates(list_of([visit]))
    expect since.was_logged("back to normal") and not since.was_logged("taken")
  })
}

test "at startup, every entry may be wrong, and an empty list is then no change" {
  dates = list_of([visit.replace("clinic", "dentist"), visit.replace("14:00", "14:10")])
  with_dates(dates, () => {
    expect needs_for(15) == for_anything
    on_thursday("00:00:30")
    [report] = reports_on("dates")[..] else panic("there's one report")
    expect report.contains("0 entries taken")
    expect report.contains("entry 1: the config has no need with that name")

    since = checkpoint()
    save_dates("[]")
    [mended] = reports_on("dates", since)[..] else panic("there's one report")
    expect mended.contains("back to normal, with the same entries")
  })
}

// Each is JSON, and none is an entry.
fn wrong_entries(right: Str) -> List<Text> {
  [
    right.replace(`"need": "`, `"need": "x`),
    right.replace(`"need": "`, `"need": "\ud83d`),
    right.replace("01-0", "02-3"),
    right.replace(`"date"`, `"until"`),
    right.replace(`"date"`, `"until": "2027-01-01", "date"`),
    right.replace(`"date"`, `"until": null, "date"`),
    right.replace(`"date"`, `"date": "2027-01-08", "date"`),
    right.replace(`"date"`, `"room": 1e999, "date"`),
    "[{right}]",
    "[".repeat(500) + "]".repeat(500),
    `{}`,
    `"],"`,
    "null",
    "7",
  ]
}

fn offered_at_startup(dates: Str, level: Int) -> (List<WindowsWithNeeds>, Text) {
  var replies = List<WindowsWithNeeds>(), reports = List<Text>()
  with_dates(dates, level, three_needs, () => {
    for day in 0..3 {
      if day > 0 { go_to("2027-01-0{7 + day}T00:00:00Z") }
      log_level(level)
      replies.push(needs_for(0))
    }

    reports = reports_on("dates")
  })

  expect reports.size == 1
  (replies, reports[0])
}

test "at startup, wrong entries of any kind and number cost only themselves" (seed: u16) {
  set_time_limit(120s)
  var rng = random.new(seed)
  (right, _) = random_dates(edit rng)
  var entries: List<Text> =
    right.trim_chars(ascii_set("[]")).replace("}, ", "}\n").lines().map(line => copy line)
  (count, level) = (entries.size, 100 + rng.below(901))
  wrong = wrong_entries(visit.replace("clinic", "lessons"))
  var first = count
  for _ in 0..=rng.below(3) {
    at = rng.below(entries.size + 1)
    entries.insert(at, wrong[rng.below(wrong.size)])
    first = min(first, at)
  }

  (replies, report) = offered_at_startup("[{entries.join(", ")}]", level)
  expect replies == offered_at_startup(right, level).0
  expect report.contains(" {count} entr") and report.contains("entry {first + 1}:")
}
