// What N? says that each window is for.
import random
import server/scenarios { checkpoint, move_clock }
import ./helpers/phone {
  Windows, WindowsWithNeeds, for_anything, needs_for, windows_for, without_needs,
}
import ./helpers/villages {
  anything_off, hourly_needs, list_of, monday_off, random_dates, three_needs, visit, weekly_clinic,
}
import ./helpers/world {
  go_to, log_level, on_thursday, reports_on, save_dates, with_dates, with_server,
}

with scenarios

test "N? gets the windows that W? does, and what each is for" {
  with_server(weekly_clinic, "00:00:00.001Z", () => {
    log_level(10_000)
    expect needs_for(15) == for_anything
  })
}

test "a visit's window is for its need" {
  (dates, expected): (Text, WindowsWithNeeds) = each(
    ("[]", for_anything),
    (list_of([visit]), [(0, 990, 'F', 2), (59_400, 15, 'S', 2), (223_200, 120, 'F', 1)]),
  )
  with_dates(dates, () => {
    expect needs_for(15) == expected and windows_for(15) == without_needs(expected)
  })
}

test "a window names each of its needs, until that need's last second has passed" {
  (clock, expected): (Text, WindowsWithNeeds) = each(
    ("08:00:00", [(0, 1065, 'F', 3), (63_900, 15, 'S', 2)]),
    ("10:59:00", [(0, 1051, 'F', 3), (63_060, 15, 'S', 2)]),
    ("10:59:59", [(0, 1050, 'F', 3), (63_001, 15, 'S', 2)]),
    ("11:00:00", [(0, 1065, 'F', 2), (63_900, 15, 'S', 2)]),
  )
  with_dates("[]", when: "2027-01-11T{clock}Z", () => { expect needs_for(15) == expected })
}

test "only the highest need that wants a quarter hour is named" {
  (dates, level, expected): (Text, Int, WindowsWithNeeds) = each(
    ("[]", 2200, [(0, 120, 'F', 1)]),
    (list_of([monday_off]), 10_000, [(0, 1065, 'F', 2), (63_900, 15, 'S', 2)]),
  )
  with_dates(dates, level, when: "2027-01-11T09:00:00Z", () => { expect needs_for(15) == expected })
}

test "the eighth need and all later ones share 128" {
  (hour, minutes, needs) = each((0, 540, 255), (6, 180, 192), (7, 120, 128), (8, 60, 128))
  config = hourly_needs([0, 1, 2, 3, 4, 5, 6, 7, 8])
  with_dates("[]", config: config, when: "2027-01-07T0{hour}:00:00Z", () => {
    expect needs_for(15) == [(0, minutes, 'F', needs)]
  })
}

// ## While the dates change

test "what N? was told is kept, and counts as the needs that now want it" {
  (date, expected): (Text, WindowsWithNeeds) = each(
    ("2027-01-09", [(0, 1109, 'F', 2), (223_140, 120, 'F', 1)]),
    ("2027-01-07", [(0, 1109, 'F', 3), (66_540, 15, 'S', 2)]),
  )
  with_dates("[]", () => {
    expect needs_for(15) == for_anything
    save_dates(list_of([visit.replace("2027-01-09", date)]))
    on_thursday("00:01:00")
    expect needs_for(15) == expected
  })
}

test "kept hours that nobody wants are for nothing, from the next quarter hour" {
  with_dates("[]", () => {
    expect needs_for(15) == for_anything
    save_dates(list_of([anything_off]))
    on_thursday("00:01:00")
    expect needs_for(15) == [(0, 1109, 'F', 2)]
    go_to("2027-01-07T00:15:00Z")
    expect needs_for(15) == [(0, 1095, 'F', 0)]

    // The last kept quarter hour stays as it was too, if its need comes back while it's under way.
    go_to("2027-01-07T18:15:00Z")
    expect needs_for(0) == [(0, 15, 'F', 0)]
    save_dates("[]")
    expect needs_for(0) == [(0, 14, 'F', 0), (895, 15, 'S', 2)]
  })
}

// Runs for a day and a half, in which a phone asks now and then by one kind of request, and the
// dates may change twice in a quarter hour. Returns the windows, and what the operator was told.
fn asking_by(is_needs: Bool, seed: u16) -> (List<Windows>, List<Text>) {
  var rng = random.new(seed), replies = List<Windows>(), reports = List<Text>()
  (first, wanted_at_first) = random_dates(edit rng)
  with_dates(first, 300 + rng.below(701), three_needs, () => {
    (midnight, since) = (Clock.now(), checkpoint())
    var wanted = copy wanted_at_first
    for slot in 0..144 {
      move_clock(midnight + 15m * slot + 1s * rng.below(800) + 500ms - Clock.now())
      if rng.below(8) == 0 { log_level(100 + rng.below(901)) }
      for _ in 0..[0, 0, 0, 0, 1, 2][rng.below(6)] {
        (dates, changed) = random_dates(edit rng)
        save_dates(dates)
        wanted = wanted[..slot + 1] + changed[slot + 1..]
      }

      if rng.below(2) == 0 { continue }
      (minutes, now) = (u16(rng.below(70)), Clock.now().seconds() - midnight.seconds())
      if not is_needs {
        replies.push(windows_for(minutes))
        continue
      }

      windows = needs_for(minutes)
      replies.push(without_needs(windows))
      for (seconds, length, _, needs) in windows {
        // A window ends with a quarter hour, and its minutes are rounded down.
        slots = wanted[(now + seconds) / 900..(now + seconds + 60 * length).ceil_div(900)]
        named = Set.of(slots.filter_map(ranks => ranks.min()))
        expect needs == named.keys().sum(rank => [1, 2, 4][rank])
      }
    }

    reports = reports_on("dates", since)
  })

  (replies, reports)
}

test "N? names just the needs of each window, and is promised what W? would be" (seed: u16) {
  set_time_limit(120s)
  expect asking_by(is_needs: true, seed) == asking_by(is_needs: false, seed)
}
