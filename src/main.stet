// waking-hours --listen HOST:PORT --config FILE --readings FILE [--dates FILE]
//
// A UDP server that tells villagers when a solar wireless relay expects to be on.
import cli
import io
import net
import serving
import tasks
import ./config
import ./server
import ./snapshot { Snapshot }

// Nothing is sent except by the function whose claims rule out floods.
claim never uses network except [net.listen_udp, Udp.receive, server.handle_datagram]

data Options is cli.Cli {
  listen: net.Address,  // where phones send their requests
  config: cli.File,     // the village's battery and needs, in JSON
  readings: cli.File,   // the charge controller's log
  dates: cli.File?,     // extra hours and days off, in JSON, which may be edited at any time
}

// The exit code is 2 for a bad option or config, and 1 for any other failure.
fn main() -> u8 {
  options = cli.read<Options>("waking-hours")
  village = config.load(options.config.path())
  first = Snapshot(village, options.dates?.path())
  _serving = serving.begin()
  socket = net.listen_udp(options.listen.host, options.listen.port)
  Console.line("listening on {options.listen}")
  was_told_to_stop = tasks.cancel_when(
    () => server.serve(socket, first, options.readings.path()),
    () => { _ = Signal.wait_for_term() },
  )
  if was_told_to_stop { 0 } else { io.report(1, "waking-hours: the socket failed") }
}
