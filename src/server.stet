// Receives each datagram, and replies if it's a request.
import net
import tasks
import ./protocol
import ./snapshot { Snapshot }
import ./watcher

data Datagram { sender: net.Peer, bytes: List<u8> }

shared port Latest = Holder { get, set }

type Holder { snapshot: Frozen<Snapshot> }

fn Holder.get(self) -> Frozen<Snapshot> { @snapshot }

fn Holder.set(edit self, take snapshot: Frozen<Snapshot>) { @snapshot = snapshot }

// Returns true if it was canceled, and false if the socket failed.
pub fn serve(socket: net.Socket, take first: Snapshot, log: Path) -> Bool {
  has_dates = first.has_dates()
  patience = if has_dates { watcher.look_interval } else { forever }
  with Latest = Holder { snapshot: Frozen.of(first) } {
    // Requests are answered one at a time, so a flood fills only the socket's buffer. The same task
    // looks at the dates, so a change can't come between a plan and its reply.
    tasks.workers<Datagram?>(
      max_tasks: 1,
      limits: tasks.request_limits,
      () => next_datagram(socket, patience),
      received => {
        if received is some(datagram) { handle_datagram(socket, log, datagram) }
        if has_dates { _ = follow_dates(Clock.now()) }
      },
    )
  }

  tasks.is_canceled()
}

// The item is none if no datagram came in that time.
fn next_datagram(socket: net.Socket, patience: Duration) -> tasks.Next<Datagram?> {
  var bytes = List<u8>()
  match tasks.limit_waits(
    patience,
    () => Udp.receive(socket, edit bytes, protocol.max_request_size),
  ) {
    :ok(_, sender) => :ok(Datagram { sender, bytes })
    :refused | :timed_out => :ok(none)
    :closed | :canceled | :malformed => :done
  }
}

fn handle_datagram(socket: net.Socket, log: Path, datagram: Datagram) {
  // The relay can't multiply a flood, or be set talking to another relay forever.
  claim never uses network except [Udp.reply]
  claim Udp.reply.calls.size <= 1
  claim before Udp.reply(_, _, bytes) {
    bytes.size <= datagram.bytes.size and protocol.parse_request(bytes) is none
  }

  // Every request is answered, to its sender, from the plan for the time that it came.
  claim if protocol.parse_request(datagram.bytes) is not none { Udp.reply called }
  claim before Udp.reply(_, receiver, bytes) {
    receiver == datagram.sender
      and protocol.parse_request(datagram.bytes) is some(request)
      and any Clock.now() returned now {
        any snapshot_for(_, _) returned latest {
          latest.is_for(now) and bytes == protocol.reply(request, latest.plan, now)
        }
      }
  }

  request = protocol.parse_request(datagram.bytes) else return
  now = Clock.now()
  latest = snapshot_for(log, now)

  // If the reply is lost, the phone asks again.
  _ = Udp.reply(socket, datagram.sender, protocol.reply(request, latest.plan, now))
}

fn snapshot_for(log: Path, now: Moment) -> Frozen<Snapshot> {
  claim result.is_for(now)

  var latest = follow_dates(now)
  if not latest.is_fresh(now) {
    latest = Frozen.of(latest.refreshed(log, now))
    Latest.set(latest)
  }

  latest
}

fn follow_dates(now: Moment) -> Frozen<Snapshot> {
  var latest = Latest.get()
  if latest.are_dates_due(now) {
    latest = Frozen.of(latest.with_latest_dates(now))
    Latest.set(latest)
  }

  latest
}
