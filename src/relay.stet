// Answers each datagram, and pushes fixes to the clients that watch them.
import logging
import net { Peer, Socket }
import tasks
import server/auth
import server/config { Tokens }
import ./audience { Audience, Notice, TooManyWatches }
import ./calibration { Recalibration }
import ./fix { Fix }
import ./network { Frequency, Network, Refusal }
import ./protocol { Request }

// However fast the bearings come, a watcher gets at most one push this often for each frequency.
const push_interval = 100ms

// A send waits while the socket's buffer is full, and the datagrams behind it wait too.
const send_timeout = 50ms

// A receive is begun again this often, so that one which hangs can't leave the server deaf.
const receive_timeout = 1s

pub shared port Fusion = Network { report, recalibrate, fix_at, expire }
pub shared port Watchers = Audience { watch, unwatch, expire, frequencies, tell, announce }

// Returns when it's canceled, or when the socket fails.
pub fn serve(socket: Socket, tokens: Tokens) {
  tasks.cancel_when(() => answer_requests(socket, tokens), () => push_fixes(socket))
}

// A datagram that can't be sent is like one that's lost, which clients have to allow for anyway.
fn send(socket: Socket, peer: Peer, text: Str) {
  _ = tasks.limit_waits(send_timeout, () => Udp.reply(socket, peer, text))
}

fn push_fixes(socket: Socket) {
  while tasks.sleep(push_interval) is :woke {
    for notice in due_notices() { send(socket, notice.peer, protocol.describe(notice)) }
  }
}

// All the fixes are read in one step, so a round of pushes has all of a recalibration or none of
// it.
fn due_notices() -> List<Notice> {
  Watchers.expire(Clock.monotonic())
  watched = Watchers.frequencies()
  now = Clock.now()
  fixes = atomic Fusion {
    Fusion.expire(now)
    Map.of(watched, frequency => (frequency, Fusion.fix_at(frequency, now)))
  }

  Watchers.announce(fixes)
}

fn answer_requests(socket: Socket, tokens: Tokens) {
  loop {
    var datagram = List<u8>()
    received = tasks.limit_waits(receive_timeout, () => {
      Udp.receive(socket, edit datagram, protocol.max_request_size)
    })

    match received {
      :ok(_, peer) => if answer(datagram, peer, tokens) is some(reply) { send(socket, peer, reply) }
      :refused | :timed_out => {}
      :closed | :canceled | :malformed => return
    }
  }
}

fn answer(datagram: [u8], peer: Peer, tokens: Tokens) -> Text? {
  envelope = try protocol.open(datagram)
  owner = auth.verify_token_text(envelope.token, tokens) else return protocol.denied
  if owner.subject != envelope.sender { return protocol.denied }
  request = envelope.request() else return protocol.malformed
  carry_out(request, owner.subject, peer) catch e {
    match e {
      Refusal(refusal) => request.refused(protocol.reason_for(refusal))
      TooManyWatches(_) => request.refused(protocol.too_many_watches)
    }
  }
}

fn carry_out(request: Request, sender: Str, peer: Peer) -> Text {
  now = Clock.now()
  match request {
    :bearing(frequency, bearing) => Fusion.report(sender, frequency, bearing, now)
    :recalibrate(recalibration) => recalibrate(sender, recalibration, now)
    :query(frequency) => return current_fix(peer, frequency, now)
    :watch(frequency) => {
      Watchers.watch(sender, peer, frequency, Clock.monotonic())
      return current_fix(peer, frequency, now)
    }
    :unwatch(frequency) => Watchers.unwatch(sender, peer, frequency)
  }

  request.accepted()
}

fn current_fix(peer: Peer, frequency: Frequency, now: Moment) -> Text {
  protocol.describe(Watchers.tell(peer, frequency, Fusion.fix_at(frequency, now)))
}

fn recalibrate(station: Str, recalibration: Recalibration, now: Moment) {
  // Old bearings go in the same step, so that each change that's logged is the correction's alone.
  outcome = atomic Fusion {
    Fusion.expire(now)
    Fusion.recalibrate(station, recalibration, now)
  }

  :applied(changes) = outcome else return
  logging.log(:info, "recalibrated", fields: [("station", "{station}")], numbers: [
    ("calibration", recalibration.number),
    ("correction", recalibration.correction),
    ("fixes_changed", changes.size),
  ])

  for change in changes {
    logging.log(
      :info,
      "fix changed",
      fields: [
        ("station", "{station}"),
        ("from", "{place_of(change.before)}"),
        ("to", "{place_of(change.after)}"),
      ],
      numbers: [("frequency", change.frequency)],
    )
  }
}

fn place_of(fix: Fix?) -> Text {
  position = fix?.position else return "nofix"
  "{protocol.degrees(position.latitude)},{protocol.degrees(position.longitude)}"
}
