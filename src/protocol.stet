// The datagrams that a phone and the server exchange. README.md shows their layout.
import ./calendar
import ./planner { Plan }
import ./windows { Query }

// A request is padded to the size of the largest reply. A sender's address can be forged, so a
// larger reply would let someone use the relay to multiply a flood.
pub const request_size = 32

pub data Request {
  id: u16,       // repeated in the reply
  minutes: u16,  // how long a connection the phone needs
}

pub fn parse_request(datagram: [u8]) -> Request? {
  claim if result is not none { datagram.size == request_size }

  if datagram.size != request_size or not datagram.starts_with("W?") { return none }
  if datagram[6..].any(byte => byte != 0) { return none }
  Request { id: try datagram.be16(2), minutes: try datagram.be16(4) }
}

// `plan` is none if the server doesn't know the battery's level. Otherwise it begins with the slot
// that `now` is in.
pub fn reply(request: Request, plan: Plan?, now: Moment) -> List<u8> {
  claim result.size <= request_size
  claim parse_request(result) is none

  var bytes: List<u8> = ['W', if plan is none { '-' } else { '+' }]
  bytes.put_be16(request.id)
  known = plan else return bytes
  query = Query { minutes: request.minutes, elapsed: calendar.seconds_into_slot(now) }
  for at, window in windows.next(known.marks, query) {
    invariant bytes.size == 4 + 7 * at and bytes[1] == '+'

    bytes.put_be32(u32(window.seconds_until(query)))
    bytes.put_be16(u16(window.minutes(query)))
    bytes.push(if window.is_firm { 'F' } else { 'S' })
  }

  bytes
}
