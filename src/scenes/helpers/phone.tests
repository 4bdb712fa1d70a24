// Asks the server as a phone or the power switch does, and reads its replies.
import time
import server/scenarios { write_bytes }

// `kind` is 'W', or 'N' to ask for the needs too.
pub fn request(kind: u8, id: u16, minutes: u16) -> List<u8> {
  var bytes: List<u8> = [kind, '?']
  bytes.put_be16(id)
  bytes.put_be16(minutes)
  bytes.grow_to(if kind == 'N' { 36 } else { 32 }, 0)
  bytes
}

// Returns the reply, which is empty if none came.
pub fn send(datagram: [u8], phone: Str = "phone") -> List<u8> {
  write_bytes(phone, datagram, 100ms).bytes()
}

// Each window's seconds until it starts, its minutes and its mark.
pub type Windows = List<(Int, Int, Char)>

// The same, and then its byte of needs.
pub type WindowsWithNeeds = List<(Int, Int, Char, Int)>

// Returns none if there's no plan. A reply to W? names no needs, so they're given as 0.
fn ask(kind: u8, minutes: u16, phone: Str = "phone") -> WindowsWithNeeds? {
  datagram = request(kind, 7, minutes)
  reply = send(datagram, phone)
  if reply == [kind, '-', 0, 7] { return none }
  expect reply.starts_with([kind, '+', 0, 7]) and reply.size <= datagram.size
  reply[4..].chunks(if kind == 'N' { 8 } else { 7 }).map(window => {
    (some(seconds), some(length)) = (window.be32(0), window.be16(4)) else panic("it's cut short")
    expect length >= minutes
    (Int(seconds), Int(length), Char(window[6]), if kind == 'N' { Int(window[7]) } else { 0 })
  })
}

pub fn has_plan() -> Bool { ask('W', 0) is not none }

// Asks as the power switch does.
pub fn is_told_on() -> Bool { ask('W', 0)?.first() is some((0, _, _, _)) }

pub fn windows_for(minutes: u16) -> Windows {
  without_needs(ask('W', minutes) else panic("there's no plan"))
}

pub fn needs_for(minutes: u16) -> WindowsWithNeeds {
  ask('N', minutes) else panic("there's no plan")
}

pub fn without_needs(windows: WindowsWithNeeds) -> Windows {
  windows.map(((seconds, minutes, mark, _)) => (seconds, minutes, mark))
}

// Each window's day and time, its minutes and its mark, as a phone in Nepal would show them.
pub fn local_windows(minutes: u16, phone: Str = "phone", offset: Duration = 345m) -> List<Text> {
  asked_at = Clock.now()
  windows = ask('W', minutes, phone) else return ["no plan"]
  windows.map(((seconds, length, mark, _)) => {
    "{time.format(asked_at + 1s * seconds + offset)[8..16]} {length} {mark}"
  })
}

pub fn utc_windows(minutes: u16) -> List<Text> { local_windows(minutes, offset: 0s) }

// The stretches of time that a reply calls firm.
pub fn firm_stretches(minutes: u16) -> List<(Moment, Moment)> {
  asked_at = Clock.now().round_down(1s)
  (ask('W', minutes) else []).filter_map(((seconds, length, mark, _)) => {
    start = asked_at + 1s * seconds
    if mark == 'F' { (start, start + 1m * length) } else { none }
  })
}

// The same windows, this many minutes on. None of them has begun or ended since.
pub fn after_minutes(minutes: Int, windows: Windows) -> Windows {
  windows.map(((seconds, length, mark)) => {
    if seconds == 0 { (0, length - minutes, mark) } else { (seconds - 60 * minutes, length, mark) }
  })
}

// ## What the village with the weekly clinic offers as Thursday begins, with a full battery

pub const leaving_monday: Windows = [(0, 1110, 'F'), (66_600, 15, 'S')]
pub const for_anything: WindowsWithNeeds = [(0, 1110, 'F', 2), (66_600, 15, 'S', 2)]
pub const leaving_the_visit: Windows = [(0, 990, 'F'), (59_400, 15, 'S'), (223_200, 120, 'F')]

// The reply at 00:01, if the visit was added after a phone had asked at 00:00.
pub const kept_and_the_visit: Windows = [(0, 1109, 'F'), (223_140, 120, 'F')]
