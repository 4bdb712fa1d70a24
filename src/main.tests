// These tests run the real main on a simulated network and clock.
import server/scenarios { checkpoint, send_sigterm, udp_connect_to, write_bytes }

with scenarios

fn with_server(scenario: fn()) {
  scenarios.run(main, settings: ["--listen", "127.0.0.1:8090"], () => {
    udp_connect_to("phone", 8090)
    scenario()
  })
}

fn request(id: u16, minutes: u16) -> List<u8> {
  var bytes: List<u8> = ['W', '?']
  bytes.put_be16(id)
  bytes.put_be16(minutes)
  bytes.grow_to(32, 0)
  bytes
}

// Returns the reply, which is empty if none came.
fn send(datagram: [u8], phone: Str = "phone") -> List<u8> {
  write_bytes(phone, datagram, 100ms).bytes()
}

test "a phone is told when there's no plan" {
  with_server(() => { expect send(request(0x0102, 30)) == ['W', '-', 1, 2] })
}

test "a datagram that isn't a request gets no reply" {
  with_server(() => {
    good = request(1, 30)
    expect send(good[..31]).is_empty()
    expect send(concat([good, [0]])).is_empty()
    expect send(concat([good[..31], [1]])).is_empty()
    expect send(concat(["W+", good[2..]])).is_empty()
    expect send(send(good)).is_empty()
    expect not send(good).is_empty()
  })
}

test "the server stops when it's told to" {
  with_server(() => {
    since = checkpoint()
    send_sigterm()
    expect since.exit_codes() == [0]
  })
}
