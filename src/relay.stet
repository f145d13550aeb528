// Answers each datagram, and pushes fixes to the clients that watch them.
import logging
import net { Peer, Socket }
import tasks
import server/auth
import server/config { Tokens }
import ./audience { Audience, Notice, TooManyWatches }
import ./calibration { NewNumber, Proposal, Recalibration }
import ./fix { Fix }
import ./network { Change, Frequency, Network, Refusal }
import ./protocol { Request }

// However fast the bearings come, a watcher gets at most one push this often for each frequency.
const push_interval = 100ms

// A send waits while the socket's buffer is full, and the datagrams behind it wait too.
const send_timeout = 50ms

// A receive is begun again this often, so that one which hangs can't leave the server deaf.
const receive_timeout = 1s

pub shared port Fusion = Network { report, recalibrate, fix_at, expire }
pub shared port Watchers = Audience { watch, unwatch, expire, frequencies, tell, announce }

// Returns when it's canceled, or when the socket fails.
pub fn serve(socket: Socket, tokens: Tokens) {
  tasks.cancel_when(() => answer_requests(socket, tokens), () => push_fixes(socket))
}

// A datagram that can't be sent is like one that's lost, which clients have to allow for anyway.
fn send(socket: Socket, peer: Peer, text: Str) {
  _ = tasks.limit_waits(send_timeout, () => Udp.reply(socket, peer, text))
}

fn push_fixes(socket: Socket) {
  // Each push is a notice of the latest round, and goes to that notice's peer.
  claim before Udp.reply(_, peer, text) {
    last due_notices() returned notices and any notice in notices {
      notice.peer == peer and text == protocol.describe(notice).bytes
    }
  }

  while tasks.sleep(push_interval) is :woke {
    for notice in due_notices() { send(socket, notice.peer, protocol.describe(notice)) }
  }
}

spec fn is_now(time: Moment) -> Bool { last Clock.now() returned now and time == now }

// Whether this is the fix that was read for the frequency, at the clock's latest time.
spec fn is_current(frequency: Frequency, fix: Fix?) -> Bool {
  last Clock.now() returned now
    and any Fusion.fix_at(asked, time) returned found {
      asked == frequency and time == now and found == fix
    }
}

// All the fixes are read in one step, so a round of pushes has all of a recalibration or none of
// it. These ports never wait, so no newer fix can be given a lower sequence number meanwhile.
fn due_notices() -> List<Notice> uses Clock, Fusion, Watchers {
  // What's announced is the current fix of each frequency that's watched, and nothing else.
  claim before Watchers.announce(fixes, _) {
    (every frequency, fix in fixes { is_current(frequency, fix) })
      and last Watchers.frequencies() returned watched
      and every frequency in watched { fixes.has(frequency) }
  }

  claim last Watchers.announce(_, _) returned notices and identical(notices, result)
  claim before Watchers.announce(_, time) { is_now(time) }

  // Watches and bearings are only dropped by the server's own clock.
  claim before Watchers.expire(time) { last Clock.monotonic() returned now and time == now }
  claim before Fusion.expire(time) { is_now(time) }
  claim before Fusion.fix_at(_, time) { is_now(time) }

  Watchers.expire(Clock.monotonic())
  watched = Watchers.frequencies()
  now = Clock.now()
  fixes = atomic Fusion {
    Fusion.expire(now)
    Map.of(watched, frequency => (frequency, Fusion.fix_at(frequency, now)))
  }

  Watchers.announce(fixes, now)
}

fn answer_requests(socket: Socket, tokens: Tokens) {
  // A reply is the answer to the latest datagram, and goes to its sender.
  claim before answer(_, peer, _) {
    last Udp.receive(_, _, _) returned received and received is :ok(_, sender) and sender == peer
  }

  claim before Udp.reply(_, peer, text) {
    last answer(_, sender, _) returned reply and sender == peer and reply?.bytes == text
  }

  loop {
    var datagram = List<u8>()
    received = tasks.limit_waits(receive_timeout, () => {
      Udp.receive(socket, edit datagram, protocol.max_request_size)
    })

    match received {
      :ok(_, peer) => if answer(datagram, peer, tokens) is some(reply) { send(socket, peer, reply) }
      :refused | :timed_out => {}
      :closed | :canceled | :malformed => return
    }
  }
}

// Whether the datagram gives this name, and `tokens` was found to list its token under that name.
spec fn is_signed_by(datagram: [u8], name: Str, tokens: Tokens) -> Bool {
  protocol.open(datagram) is some(envelope)
    and envelope.sender == name
    and any auth.verify_token_text(token, known) returned owner {
      token == envelope.token and identical(known, tokens) and owner?.subject == name
    }
}

spec fn request_in(datagram: [u8]) -> Request? { (try protocol.open(datagram)).request() }

spec fn is_passed_on(request: Request?) -> Bool {
  (request is not some(:bearing(_, _)) or Fusion.report called)
    and (request is not some(:recalibrate(_)) or Fusion.recalibrate called)
    and (request is not some(:query(_)) or Watchers.tell called)
    and (request is not some(:watch(_)) or Watchers.tell called or Watchers.watch failed _)
}

fn answer(datagram: [u8], peer: Peer, tokens: Tokens) -> Text? {
  // Nothing is done in a name unless the datagram has that name's token, and asks for just that.
  claim before Fusion.report(name, frequency, bearing, _) {
    is_signed_by(datagram, name, tokens) and request_in(datagram) == :bearing(frequency, bearing)
  }

  claim before Fusion.recalibrate(name, proposal, _) {
    is_signed_by(datagram, name, tokens) and request_in(datagram) == :recalibrate(proposal)
  }

  claim before Watchers.watch(name, _, _, _) { is_signed_by(datagram, name, tokens) }
  claim before Watchers.unwatch(name, _, _) { is_signed_by(datagram, name, tokens) }

  // Everything is judged by the server's own clock, and never by a time that a datagram gives.
  claim before Fusion.report(_, _, _, time) { is_now(time) }
  claim before Fusion.recalibrate(_, _, time) { is_now(time) }
  claim before Fusion.expire(time) { is_now(time) }
  claim before Fusion.fix_at(_, time) { is_now(time) }
  claim before Watchers.tell(_, _, _, time) { is_now(time) }
  claim before Watchers.watch(_, _, _, time) { last Clock.monotonic() returned now and time == now }

  // A query or a watch is answered with the current fix of the frequency that it names.
  claim before Watchers.tell(to, frequency, fix, _) {
    to == peer
      and is_current(frequency, fix)
      and (request_in(datagram) == :query(frequency) or request_in(datagram) == :watch(frequency))
  }

  claim every Watchers.tell(_, _, _, _) returned notice { result == protocol.describe(notice) }

  // The `ok` to a recalibration is written from the number that the network gave it.
  claim every Fusion.recalibrate(_, _, _) returned outcome {
    result == request_in(datagram)?.accepted_as(outcome.number)
  }

  // Without its own token, a sender gets the same reply whatever names and tokens there are.
  claim match protocol.open(datagram) {
    none => result is none
    some(envelope) => is_signed_by(datagram, envelope.sender, tokens) or result == protocol.denied
  }

  // With it, a bearing, a recalibration, a query or a watch is always passed on.
  claim if protocol.open(datagram) is some(envelope) {
    auth.verify_token_text(envelope.token, _) called
      and (not is_signed_by(datagram, envelope.sender, tokens) or is_passed_on(envelope.request()))
  }

  envelope = try protocol.open(datagram)
  owner = auth.verify_token_text(envelope.token, tokens) else return protocol.denied
  if owner.subject != envelope.sender { return protocol.denied }
  request = envelope.request() else return protocol.malformed
  carry_out(request, owner.subject, peer) catch e {
    match e {
      Refusal(refusal) => request.refused(protocol.reason_for(refusal))
      TooManyWatches(_) => request.refused(protocol.too_many_watches)
    }
  }
}

fn carry_out(request: Request, sender: Str, peer: Peer) -> Text {
  now = Clock.now()
  match request {
    :bearing(frequency, bearing) => Fusion.report(sender, frequency, bearing, now)
    :recalibrate(proposal) => return request.accepted_as(recalibrate(sender, proposal, now))
    :query(frequency) => return current_fix(peer, frequency, now)
    :watch(frequency) => {
      Watchers.watch(sender, peer, frequency, Clock.monotonic())
      return current_fix(peer, frequency, now)
    }
    :unwatch(frequency) => Watchers.unwatch(sender, peer, frequency)
  }

  request.accepted()
}

// As in `due_notices`, nothing waits between reading the fix and numbering it.
fn current_fix(peer: Peer, frequency: Frequency, now: Moment) -> Text uses Fusion, Watchers {
  protocol.describe(Watchers.tell(peer, frequency, Fusion.fix_at(frequency, now), now))
}

// Returns the number that it was accepted under.
fn recalibrate(station: Str, proposal: Proposal, now: Moment) -> NewNumber {
  // Old bearings go in the same step, so that each change that's logged is the correction's alone.
  outcome = atomic Fusion {
    Fusion.expire(now)
    Fusion.recalibrate(station, proposal, now)
  }

  if outcome.effect is :applied(changes) {
    log_recalibration(station, proposal.with_number(outcome.number), changes)
  }

  outcome.number
}

fn log_recalibration(station: Str, recalibration: Recalibration, changes: [Change]) {
  logging.log(:info, "recalibrated", fields: [("station", "{station}")], numbers: [
    ("calibration", recalibration.number),
    ("correction", recalibration.correction),
    ("fixes_changed", changes.size),
  ])

  for change in changes {
    logging.log(
      :info,
      "fix changed",
      fields: [
        ("station", "{station}"),
        ("from", "{place_of(change.before)}"),
        ("to", "{place_of(change.after)}"),
      ],
      numbers: [("frequency", change.frequency)],
    )
  }
}

fn place_of(fix: Fix?) -> Text {
  position = fix?.position else return "nofix"
  "{protocol.degrees(position.latitude)},{protocol.degrees(position.longitude)}"
}
