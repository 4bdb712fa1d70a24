// These tests run the real main on a simulated network and clock.
import server/scenarios { checkpoint, run_command, send_sigterm, udp_connect_to, write_bytes }

with scenarios

const village = """
  \{
    "days_ahead": 1,
    "battery": \{ "capacity": 1000, "reserve": 100, "awake_cost": 10, "asleep_cost": 0 },
    "needs": [
      \{ "name": "clinic calls", "times": [\{ "from": "14:00", "to": "15:00" }] },
      \{ "name": "lessons", "times": [\{ "from": "10:00", "to": "12:00", "days": ["thu"] }] }
    ]
  }
  """

const arguments = "--listen 127.0.0.1:8090 --config village.json"

fn with_server(config: Str = village, scenario: fn()) {
  scenarios.run(main, settings: arguments.words().list(), files: [("village.json", config)], () => {
    udp_connect_to("phone", 8090)
    scenario()
  })
}

fn request(id: u16, minutes: u16) -> List<u8> {
  var bytes: List<u8> = ['W', '?']
  bytes.put_be16(id)
  bytes.put_be16(minutes)
  bytes.grow_to(32, 0)
  bytes
}

// Returns the reply, which is empty if none came.
fn send(datagram: [u8], phone: Str = "phone") -> List<u8> {
  write_bytes(phone, datagram, 100ms).bytes()
}

test "a phone is told when there's no plan" {
  with_server(() => { expect send(request(0x0102, 30)) == ['W', '-', 1, 2] })
}

test "a datagram that isn't a request gets no reply" {
  with_server(() => {
    good = request(1, 30)
    expect send(good[..31]).is_empty()
    expect send(concat([good, [0]])).is_empty()
    expect send(concat([good[..31], [1]])).is_empty()
    expect send(concat(["W+", good[2..]])).is_empty()
    expect send(send(good)).is_empty()
    expect not send(good).is_empty()
  })
}

test "the server stops when it's told to" {
  with_server(() => {
    since = checkpoint()
    send_sigterm()
    expect since.exit_codes() == [0]
  })
}

test "a bad config stops the server from starting, and says why" {
  (good, bad, reason) = each(
    (`"reserve": 100`, `"reserve": 1001`, "more than the capacity"),
    (`"reserve": 100`, `"reserve": -1`, "reserve must be 0 to"),
    (`"reserve": 100`, `"reserve": 99.5`, "reserve must be"),
    (`"reserve": 100`, `"reserv": 100`, "reserv"),
    (`"asleep_cost": 0`, `"asleep_cost": 11`, "more than awake_cost"),
    (`"days_ahead": 1`, `"days_ahead": 8`, "days_ahead"),
    (`"days_ahead": 1`, `"utc_offset_minutes": 350`, "time zone"),
    ("14:00", "14:10", "quarter hour"),
    ("14:00", "15:00", "can't end when it begins"),
    ("14:00", "24:00", "can't begin at 24:00"),
    (`["thu"]`, "[]", "at least one day"),
  )
  scenarios.run(
    main,
    autostart: false,
    files: [("village.json", village.replace(good, bad))],
    () => {
      outcome = run_command(arguments)
      expect outcome.exit_code == 2 and outcome.stderr.contains(reason)
    },
  )
}

test "the operator is told of a need that could never be served" {
  // Lessons take the reserve, both days' clinic calls, the cushion and their own slot.
  (capacity, is_warned) = each((199, true), (200, false))
  with_server(village.replace("1000", "{capacity}"), () => {
    log = scenarios.Checkpoint {}
    expect log.was_logged("lessons") == is_warned and not log.was_logged("clinic")
  })
}
