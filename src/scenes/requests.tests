// Which datagrams get a reply, and what its bytes say.
import sim
import tasks
import server/scenarios { move_clock, udp_connect_to, wait, write_file }
import ./helpers/phone { local_windows, needs_for, request, send }
import ./helpers/villages { hourly_needs, three_needs, weekly_clinic }
import ./helpers/world { log_level, with_dates, with_server }

with scenarios

test "a reply gives each window's start, length and mark" {
  with_server(() => {
    log_level(1000)
    expect send(request('W', 0x0102, 90)) == ['W', '+', 1, 2, 0, 0, 0x0e, 0x10, 0, 120, 'F']
    expect local_windows(60) == ["07T10:00 120 F", "07T14:00 60 F", "08T14:00 60 F"]
    expect local_windows(each(121, 65535)).is_empty()
  })
}

test "a window that's under way starts now, and is offered until too little is left" {
  with_server(() => {
    move_clock(2h + 30m + 30s)
    log_level(1000)
    expect local_windows(29)[0] == "07T11:30 29 F"
    expect local_windows(30)[0] == "07T14:00 60 F"
  })
}

test "four windows with their needs are no larger than the request" {
  with_dates("[]", config: hourly_needs([8, 6, 4, 2, 0]), () => {
    expect send(request('N', 7, 15)).size == request('N', 7, 15).size
    expect needs_for(15)
      == [(0, 60, 'F', 16), (7200, 60, 'F', 8), (14_400, 60, 'F', 4), (21_600, 60, 'F', 2)]
  })
}

test "a phone is told when there's no plan" {
  with_server(() => { expect send(request('W', 0x0102, 30)) == ['W', '-', 1, 2] })
}

test "N? is told when there's no window, or no plan" {
  with_server(weekly_clinic, "00:00:00.001Z", () => {
    write_file("readings.log", "")
    expect send(request('N', 0x0102, 15)) == ['N', '-', 1, 2]
    log_level(1000)
    wait(5s)
    expect send(request('N', 0x0102, 15)) == ['N', '+', 1, 2]
  })
}

// ## Datagrams that aren't requests

test "a datagram that isn't a request gets no reply" {
  with_server(() => {
    good = request('W', 1, 30)
    expect send(good[..31]).is_empty()
    expect send(concat([good, [0]])).is_empty()
    expect send(concat([good[..31], [1]])).is_empty()
    expect send(concat(["W+", good[2..]])).is_empty()
    expect send(send(good)).is_empty()
    expect not send(good).is_empty()
  })
}

test "N? gets no reply unless it has just its 30 zeros" {
  with_dates("[]", config: hourly_needs([0, 2, 4, 6]), () => {
    good = request('N', 1, 15)
    for at in 6..36 {
      expect send(concat([good[..at], [1], good[at + 1..]])).is_empty()
    }

    for size in 1..36 { expect send(good[..size]).is_empty() }
    expect send(concat([good, [0]])).is_empty()
    expect send(concat(["W?", good[2..]])).is_empty()
    expect send(concat(["N+", good[2..]])).is_empty()
    expect send(send(good)).is_empty()
    expect not send(good).is_empty()
  })
}

// ## Several phones at once

test "phones that ask at once each get their own answer" {
  with_server(() => {
    log_level(1000)
    for phone in 0..3 { udp_connect_to("phone-{phone}", 8090) }
    counts = simulate(
      only: [],
      () => tasks.map_index(3, phone => local_windows(u16(60 * (phone + 1)), "phone-{phone}").size),
    )
    expect counts == [3, 1, 0]
  })
}

test "phones that ask at once by W? and N? each get their own kind of reply" {
  with_server(three_needs, "00:00:00.001Z", () => {
    log_level(1000)
    for phone in 0..4 { udp_connect_to("phone-{phone}", 8090) }
    sim.set_max_delay(5ms)  // A phone waits only 100 ms for its reply.
    replies = simulate(only: [], () => tasks.map_index(4, phone => {
      send(
        if phone % 2 == 0 { request('W', 7, 120) } else { request('N', 7, 120) },
        "phone-{phone}",
      )
    }))

    expect replies.map(reply => (Char(reply[0]), reply.size))
      == [('W', 18), ('N', 20), ('W', 18), ('N', 20)]
    expect replies[1][11] == 2 and replies[3][19] == 2
  })
}
