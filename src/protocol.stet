// The datagrams that a phone and the server exchange. README.md shows their layout.

// A request is padded to the size of the largest reply. A sender's address can be forged, so a
// larger reply would let someone use the relay to multiply a flood.
pub const request_size = 32

pub data Request {
  id: u16,       // repeated in the reply
  minutes: u16,  // how long a connection the phone needs
}

pub fn parse_request(datagram: [u8]) -> Request? {
  if datagram.size != request_size or not datagram.starts_with("W?") { return none }
  if datagram[6..].any(byte => byte != 0) { return none }
  Request { id: try datagram.be16(2), minutes: try datagram.be16(4) }
}

// Says that the server doesn't know the battery's level, and so has no plan.
pub fn no_plan_reply(id: u16) -> List<u8> {
  claim result.size <= request_size
  claim parse_request(result) is none

  var reply: List<u8> = ['W', '-']
  reply.put_be16(id)
  reply
}
