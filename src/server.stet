// Receives each datagram, and replies if it's a request.
import net
import tasks
import ./planner { Village }
import ./protocol
import ./snapshot { Snapshot }

data Datagram { sender: net.Peer, bytes: List<u8> }

shared port Latest = Holder { get, set }

type Holder { snapshot: Frozen<Snapshot> }

fn Holder.get(self) -> Frozen<Snapshot> { @snapshot }

fn Holder.set(edit self, take snapshot: Frozen<Snapshot>) { @snapshot = snapshot }

// Returns true if it was canceled, and false if the socket failed.
pub fn serve(socket: net.Socket, village: Village, log: Path) -> Bool {
  with Latest = Holder { snapshot: Frozen.of(Snapshot(village)) } {
    // Requests are answered one at a time, so a flood fills only the socket's buffer.
    tasks.workers<Datagram>(
      max_tasks: 1,
      limits: tasks.request_limits,
      () => next_datagram(socket),
      datagram => handle_datagram(socket, log, datagram),
    )
  }

  tasks.is_canceled()
}

fn next_datagram(socket: net.Socket) -> tasks.Next<Datagram> {
  var bytes = List<u8>()
  match Udp.receive(socket, edit bytes, protocol.request_size) {
    :ok(_, sender) => :ok(Datagram { sender, bytes })
    :refused | :timed_out => :not_yet
    :closed | :canceled | :malformed => :done
  }
}

fn handle_datagram(socket: net.Socket, log: Path, datagram: Datagram) {
  // The relay can't multiply a flood, or be set talking to another relay forever.
  claim never uses network except [Udp.reply]
  claim Udp.reply.calls.size <= 1
  claim before Udp.reply(_, _, bytes) {
    bytes.size <= datagram.bytes.size and protocol.parse_request(bytes) is none
  }

  // Every request is answered, to its sender, from the plan for the time that it came.
  claim if protocol.parse_request(datagram.bytes) is not none { Udp.reply called }
  claim before Udp.reply(_, receiver, bytes) {
    receiver == datagram.sender
      and protocol.parse_request(datagram.bytes) is some(request)
      and any Clock.now() returned now {
        any snapshot_for(_, _) returned latest {
          latest.is_for(now) and bytes == protocol.reply(request, latest.plan, now)
        }
      }
  }

  request = protocol.parse_request(datagram.bytes) else return
  now = Clock.now()
  latest = snapshot_for(log, now)

  // If the reply is lost, the phone asks again.
  _ = Udp.reply(socket, datagram.sender, protocol.reply(request, latest.plan, now))
}

fn snapshot_for(log: Path, now: Moment) -> Frozen<Snapshot> {
  claim result.is_for(now)

  var latest = Latest.get()
  if not latest.is_fresh(now) {
    latest = Frozen.of(latest.refreshed(log, now))
    Latest.set(latest)
  }

  latest
}
