const needs: List<Need> = ["clinic", "school", "twin", "twin"].map(name => Need { name, times: [] })

const visit = `{"need": "clinic", "date": "2027-01-09", "from": "14:00", "to": "16:00"}`
const holiday = `{"need": "school", "date": "2027-01-20", "until": "2027-01-31", "off": true}`

fn list_of(entries: [Str]) -> Text { "[{entries.join(", ")}]" }

fn mistake_in(text: Str) -> Text {
  contents = parse(text, needs) catch e { return "{e}" }
  if contents.mistake is some(mistake) { "{mistake}" } else { "no mistake" }
}

fn entries_in(text: Str) -> List<Entry> {
  contents = parse(text, needs)
  expect contents.mistake is none
  contents.entries
}

test "an entry gives extra hours on a date, or a need's days off" {
  [extra, off] = entries_in(list_of([visit, holiday]))[..] else panic("there are two")
  expect (extra.rank, extra.first_day, extra.last_day) == (0, 20_827, 20_827)
  expect extra.effect is :extra(hours) and hours.from.slots == 56 and hours.to.slots == 64
  expect off == Entry { rank: 1, first_day: 20_838, last_day: 20_849, effect: :off }
}

test "the same entries are equal, however they're written" {
  later = visit.replace("16:00", "17:00")
  wordy = visit.replace(`"from"`, `"until": "2027-01-09", "off": false, "from"`)
  expect entries_in(list_of([visit, later, holiday]))
    == entries_in(list_of([holiday, later, wordy]))
}

test "a mistake is reported with its entry" {
  (good, bad, reason) = each(
    ("clinic", "dentist", "no need with that name"),
    ("clinic", "twin", "more than one need"),
    ("01-09", "02-30", "date"),
    ("2027-01-09", "2027-1-9", "date"),
    (`"date"`, `"until"`, "date"),
    (`"from"`, `"until": "2027-01-08", "from"`, "before date"),
    (`"from"`, `"until": null, "from"`, "until"),
    ("14:00", "14:10", "quarter hour"),
    ("14:00", "16:00", "can't end when it begins"),
    ("14:00", "24:00", "can't begin at 24:00"),
    (`"from"`, `"off": true, "from"`, "both times and off"),
    (`"from": "14:00"`, `"off": true`, "both times and off"),
    (`, "from": "14:00", "to": "16:00"`, "", "either from and to, or off"),
    (`"from": "14:00", "to": "16:00"`, `"off": false`, "either from and to, or off"),
    (`, "to": "16:00"`, "", "either from and to, or off"),
    (`"from"`, `"days": ["sat"], "from"`, "days"),
    (`"from"`, `"to": "17:00", "from"`, "to"),
    (visit, "7", "object"),
  )
  report = mistake_in(list_of([holiday, visit.replace(good, bad), visit]))
  expect report.starts_with("entry 2: ") and report.contains(reason)
}

test "a file that isn't a whole list is refused" {
  whole = list_of([visit, holiday])
  expect parse(whole[..each(0..whole.size)], needs) fails Mistake { .. }
  expect parse(each(visit, "null", "[] []"), needs) fails Mistake { entry: none, .. }
}

test "a list may have from 0 to 200 entries" {
  count = each(0, 200)
  expect entries_in(list_of(List.filled(count, visit))).size == count
  expect mistake_in(list_of(List.filled(201, visit))) == "there are more than 200 entries"
}

test "any date will do, however long ago or far off" {
  text = holiday.replace("2027-01-20", "0001-01-01").replace("2027-01-31", "9999-12-31")
  expect entries_in(list_of([text])).size == 1
}

test "broken JSON is reported with its line" {
  expect mistake_in("[\n{visit},\n{holiday.replace(",", "")}\n]")
    .starts_with("line 3: must be JSON")
}

test "an unknown field is given by its entry and its name" {
  expect mistake_in("[\n{holiday},\n{visit.replace(`"from"`, `"room": 3, "from"`)}\n]")
    == `entry 2: "room": isn't allowed here`
}

test "a byte-order mark is skipped" { expect entries_in("\u{feff}{list_of([visit])}").size == 1 }
