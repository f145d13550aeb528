// A panic while the shared state is being changed would end the server, and lose every bearing.
must only panic explicitly

import cli
import io
import net
import serving
import tasks
import server/config
import ./audience { Audience }
import ./network { Network, Rules }
import ./relay { Fusion, Watchers }
import ./stations

// `relay.answer` checks the sender's token, and nothing else may act in anybody's name.
claim never uses Fusion.report except [relay.answer]
claim never uses Fusion.recalibrate except [relay.answer]

// These two are proved to pass the clock's time. Any other could drop bearings too soon, or give a
// fix a sequence number that's behind the clock.
claim never uses Fusion.expire except [relay.answer, relay.due_notices]
claim never uses Fusion.fix_at except [relay.answer, relay.due_notices]
claim never uses Watchers.tell except [relay.answer, relay.due_notices]
claim never uses Watchers.announce except [relay.due_notices]

type WindowLength = Duration where it > 0s, "must be longer than 0s"
type Degrees = Int where 0 <= it < 90

// Merges direction-finding bearings into a live fix for each frequency. TOKENS holds a NAME:TOKEN
// pair for each station and mapping client, with commas between them.
data Options is cli.Cli {
  listen: net.Address,  // where datagrams arrive
  stations: cli.File,  // a JSON file that says where each station stands, or that it's mobile
  window: WindowLength = 60s,  // how long a bearing counts
  min_angle: Degrees = 15,  // a fix needs two lines that cross at more than this many degrees
}

// The exit code is 2 for a bad option or setting, and 1 for any other failure.
fn main() -> u8 {
  options = cli.read<Options>("bearing-relay") catch e { return cli.report(e) }
  rules = Rules { window: options.window, min_crossing: options.min_angle * 10 }
  network = Network(stations.load(options.stations.path()), rules)
  tokens = config.tokens_from_env("TOKENS")

  _serving = serving.begin()
  socket = net.listen_udp(options.listen.host, options.listen.port)
  port = LocalPort.of_socket(socket) else return io.report(1, "the socket has no port")
  Console.line("listening on {options.listen.line_with_port(port)}")

  was_told_to_stop = with Fusion = network, Watchers = Audience(Clock.now()) {
    tasks.cancel_when(
      () => {
        relay.serve(socket, tokens)
        tasks.is_canceled()
      },
      () => { _ = Signal.wait_for_term() },
    )
  }

  if was_told_to_stop { 0 } else { io.report(1, "the socket failed") }
}
