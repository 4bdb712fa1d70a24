// Starting and stopping the real main, on a simulated network and clock. The scenes about what it
// does in between are in scenes/, by subject.
import server/scenarios { Checkpoint, checkpoint, run_command, send_sigterm }
import ./scenes/helpers/villages { protecting, two_needs, weekly_clinic }
import ./scenes/helpers/world { arguments, with_server }

with scenarios

test "the server stops when it's told to" {
  with_server(() => {
    since = checkpoint()
    send_sigterm()
    expect since.exit_codes() == [0]
  })
}

test "a bad config stops the server from starting, and says why" {
  (good, bad, reason) = each(
    (`"reserve": 100`, `"reserve": 1001`, "more than the capacity"),
    (`"reserve": 100`, `"reserve": -1`, "reserve must be 0 to"),
    (`"reserve": 100`, `"reserve": 99.5`, "reserve must be"),
    (`"reserve": 100`, `"reserv": 100`, "reserv"),
    (`"asleep_cost": 0`, `"asleep_cost": 11`, "more than awake_cost"),
    (`"days_ahead": 1`, `"days_ahead": 8`, "days_ahead"),
    (`"protect_days": 1`, `"protect_days": 0`, "protect_days"),
    (`"protect_days": 1`, `"protect_days": 15`, "protect_days"),
    (`"protect_days": 1`, `"protect_days": 2.5`, "protect_days"),
    (`"protect_days": 1`, `"protect_days": "7"`, "protect_days"),
    (`"protect_days": 1`, `"protect_days": null`, "protect_days"),
    (`"days_ahead": 1`, `"utc_offset_minutes": 350`, "time zone"),
    ("14:00", "14:10", "quarter hour"),
    ("14:00", "15:00", "can't end when it begins"),
    ("14:00", "24:00", "can't begin at 24:00"),
    (`["thu"]`, "[]", "at least one day"),
  )
  scenarios.run(
    main,
    autostart: false,
    files: [("village.json", two_needs.replace(good, bad))],
    () => {
      outcome = run_command(arguments)
      expect outcome.exit_code == 2 and outcome.stderr.contains(reason)
    },
  )
}

test "the operator is told of a need that could never be served" {
  // Lessons take the reserve, both days' clinic calls, the cushion and their own slot.
  (capacity, is_warned) = each((199, true), (200, false))
  with_server(two_needs.replace("1000", "{capacity}"), () => {
    log = Checkpoint {}
    expect log.was_logged("lessons") == is_warned and not log.was_logged("clinic")
  })
}

test "the operator is told of a need that the protected days shut out" {
  small = weekly_clinic.replace("10000", "2200")
  (config, is_warned) = each((small, true), (protecting(2, small), false))
  with_server(config, () => {
    log = Checkpoint {}
    expect log.was_logged("anything") == is_warned and not log.was_logged("clinic")
  })
}
