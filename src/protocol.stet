// The datagrams that a phone and the server exchange. README.md shows their layout.
import ./calendar
import ./planner { Plan }
import ./windows { Query, Window }

// A request is padded to the size of its largest reply. A sender's address can be forged, so a
// larger reply would let someone use the relay to multiply a flood.
pub table Kind | letter: u8 | request_size: Size {
  plain        | 'W'        | 32
  with_needs   | 'N'        | 36
}

pub const max_request_size = Kind.with_needs.request_size

pub data Request {
  kind: Kind = :plain,
  id: u16,       // repeated in the reply
  minutes: u16,  // how long a connection the phone needs
}

pub fn parse_request(datagram: [u8]) -> Request? {
  claim (result is not none)
    == (((datagram.size == 32 and datagram[..2] == "W?")
        or (datagram.size == 36 and datagram[..2] == "N?"))
      and every byte in datagram[6..] { byte == 0 })
  claim if result is some(request) {
    (request.kind is :with_needs) == (datagram[0] == 'N')
      and request.id == big_endian(datagram[2..4])
      and request.minutes == big_endian(datagram[4..6])
  }

  kind: Kind = if datagram.starts_with("N") { :with_needs } else { :plain }
  if datagram.size != kind.request_size or not datagram.starts_with([kind.letter, '?']) {
    return none
  }

  if datagram[6..].any(byte => byte != 0) { return none }
  Request { kind, id: try datagram.be16(2), minutes: try datagram.be16(4) }
}

// `plan` is none if the server doesn't know the battery's level. Otherwise it begins with the slot
// that `now` is in.
pub fn reply(request: Request, plan: Plan?, now: Moment) -> List<u8> {
  claim never panics
  claim result.size <= request.kind.request_size
  claim parse_request(result) is none
  claim result.size >= 4 and big_endian(result[2..4]) == request.id
  claim result[0] == if request.kind is :with_needs { 'N' } else { 'W' }
  claim if plan is none { result[1] == '-' and result.size == 4 } else { result[1] == '+' }

  // The rest is exactly the plan's next windows.
  claim if plan is some(known) {
    elapsed = now.seconds().floor_mod(900)
    chosen = windows.next(known.marks, Query { minutes: request.minutes, elapsed })
    result.size == start_of(result, chosen.size)
      and every at, window in chosen { describes(offer_at(result, at), window, elapsed) }
  }

  // Each window names the needs of its slots, and no others.
  claim if request.kind is :with_needs and plan is some(known) {
    elapsed = now.seconds().floor_mod(900)
    every at, window in windows.next(known.marks, Query { minutes: request.minutes, elapsed }) {
      names_just(needs_at(result, at), known.needs[window.from..window.to])
    }
  }

  // A phone isn't misled about any second that it's offered.
  claim every at in 0..offer_count(result) {
    offer = offer_at(result, at)
    offer.minutes >= request.minutes and plan is some(known) and is_planned(offer, known, now)
  }

  // The power switch asks for 0 minutes, and is told to do what the plan does.
  claim if request.minutes == 0 { says_on(result) == (plan is some(known) and known.is_on()) }

  var bytes: List<u8> = [request.kind.letter, if plan is none { '-' } else { '+' }]
  bytes.put_be16(request.id)
  known = plan else return bytes
  query = Query { minutes: request.minutes, elapsed: calendar.seconds_into_slot(now) }
  chosen = windows.next(known.marks, query)
  for at, window in chosen {
    invariant bytes.size == start_of(bytes, at) and bytes[1] == '+'
    invariant every done in 0..at {
      describes(offer_at(bytes, done), chosen[done], query.elapsed)
    }

    invariant if request.kind is :with_needs {
      every done in 0..at {
        names_just(needs_at(bytes, done), known.needs[chosen[done].from..chosen[done].to])
      }
    }

    bytes.put_be32(u32(window.seconds_until(query)))
    bytes.put_be16(u16(window.minutes(query)))
    bytes.push(if window.is_firm { 'F' } else { 'S' })
    if request.kind is :with_needs { bytes.push(needs_byte(known.needs[window.from..window.to])) }
  }

  bytes
}

// Each of the first seven needs has a bit of its own, and the rest share the eighth.
fn needs_byte(needs: [Size?]) -> u8 {
  claim names_just(result, needs)

  var byte: u8 = 0
  for at, need in needs {
    invariant names_just(byte, needs[..at])

    if need is some(rank) { byte |= 1 << min(rank, 7) }
  }

  byte
}

// Both kinds of request get the same windows from a plan.
pub proof fn kinds_get_the_same_windows(id: u16, minutes: u16, plan: Plan?, now: Moment) {
  claim if reply(Request { kind: :plain, id, minutes }, plan, now) returns plain
      and reply(Request { kind: :with_needs, id, minutes }, plan, now) returns with_needs {
    offer_count(with_needs) == offer_count(plain)
      and every at in 0..offer_count(plain) { offer_at(with_needs, at) == offer_at(plain, at) }
  }
}

// Nobody walks up during a window and finds the relay on for a need that they weren't told of.
pub proof fn no_need_is_a_surprise(request: Request, plan: Plan, now: Moment, at: Size, wait: Int) {
  spec elapsed = now.seconds().floor_mod(900)
  spec bytes = reply(request, plan, now)

  require request.kind is :with_needs, at < offer_count(bytes)
  require 0 <= wait - offer_at(bytes, at).seconds < 60 * offer_at(bytes, at).minutes

  claim if plan.needs[(elapsed + wait) / 900] is some(rank) { names(needs_at(bytes, at), rank) }

  window = windows.next(plan.marks, Query { minutes: request.minutes, elapsed })[at]
  slot = (elapsed + wait) / 900
  if plan.needs[slot] is some(rank) {
    prove shares_bit(plan.needs[window.from..window.to][slot - window.from], min(rank, 7))
  }
}

// ## The terms that the claims use

// The byte has the bit of each of these needs, and no other.
spec fn names_just(byte: u8, needs: [Size?]) -> Bool {
  every rank in 0..8 {
    names(byte, rank) == any need in needs { shares_bit(need, rank) }
  }
}

spec fn names(byte: u8, rank: Size) -> Bool {
  worth: [u8; 8] = [1, 2, 4, 8, 16, 32, 64, 128]
  (byte & worth[min(rank, 7)]) != 0
}

spec fn shares_bit(need: Size?, rank: Size) -> Bool {
  need is some(own) and (own == rank or (own >= 7 and rank >= 7))
}

// A window, as a phone reads it from a reply.
pub spec data Offer { seconds: Int, minutes: Int, mark: u8 }

pub spec fn offer_count(bytes: [u8]) -> Int {
  if has_needs(bytes) { max(bytes.size - 4, 0) / 8 } else { max(bytes.size - 4, 0) / 7 }
}

spec fn has_needs(bytes: [u8]) -> Bool { bytes.size > 0 and bytes[0] == 'N' }

// Where a reply's window begins.
spec fn start_of(bytes: [u8], at: Int) -> Int {
  if has_needs(bytes) { 4 + 8 * at } else { 4 + 7 * at }
}

pub spec fn offer_at(bytes: [u8], at: Int) -> Offer {
  require 0 <= at < offer_count(bytes)

  start = start_of(bytes, at)
  Offer {
    seconds: big_endian(bytes[start..start + 4]),
    minutes: big_endian(bytes[start + 4..start + 6]),
    mark: bytes[start + 6],
  }
}

spec fn needs_at(bytes: [u8], at: Int) -> u8 {
  require has_needs(bytes) and 0 <= at < offer_count(bytes)

  bytes[start_of(bytes, at) + 7]
}

// The offer was made at `asked`, and `moment` is in it, counting in whole seconds.
pub spec fn Offer.covers(self, asked: Moment, moment: Moment) -> Bool {
  @seconds <= moment.seconds() - asked.seconds() < @seconds + 60 * @minutes
}

// The power switch keeps the relay on while the first window starts in 0 seconds.
pub spec fn says_on(bytes: [u8]) -> Bool {
  offer_count(bytes) > 0 and offer_at(bytes, 0).seconds == 0
}

spec fn describes(offer: Offer, window: Window, elapsed: Int) -> Bool {
  start = max(window.from * 900, elapsed)
  offer.seconds == start - elapsed
    and offer.minutes == (window.to * 900 - start) / 60
    and offer.mark == if window.is_firm { 'F' } else { 'S' }
}

// Each of the offer's seconds is in a slot that the plan is on for, and that's firm if the offer
// is.
pub spec fn is_planned(offer: Offer, plan: Plan, now: Moment) -> Bool {
  every wait in offer.seconds..offer.seconds + 60 * offer.minutes {
    at = (now.seconds().floor_mod(900) + wait) / 900
    0 <= at < plan.marks.size
      and if offer.mark == 'F' { plan.marks[at] is :firm } else { plan.marks[at] is not :off }
  }
}
