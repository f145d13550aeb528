// Answers each datagram, and drops old bearings in between.
import logging
import net
import tasks
import server/auth
import server/config { Tokens }
import ./calibration { Recalibration }
import ./fix { Fix }
import ./network { Network }
import ./protocol { Request }

const tick = 100ms

pub shared port Fusion = Network { report, recalibrate, fix_at, expire }

// Returns when it's canceled, or when the socket fails.
pub fn serve(socket: net.Socket, tokens: Tokens) {
  tasks.cancel_when(
    () => answer_requests(socket, tokens),
    () => {
      while tasks.sleep(tick) is :woke { Fusion.expire(Clock.now()) }
    },
  )
}

fn answer_requests(socket: net.Socket, tokens: Tokens) {
  loop {
    var datagram = List<u8>()
    match Udp.receive(socket, edit datagram, protocol.max_request_size) {
      :ok(_, peer) => if answer(datagram, tokens) is some(reply) {
        _ = Udp.reply(socket, peer, reply)  // A reply that isn't sent is like one that's lost.
      }
      :refused | :timed_out => {}
      :closed | :canceled | :malformed => return
    }
  }
}

fn answer(datagram: [u8], tokens: Tokens) -> Text? {
  envelope = try protocol.open(datagram)
  owner = auth.verify_token_text(envelope.token, tokens) else return protocol.denied
  if owner.subject != envelope.sender { return protocol.denied }
  request = envelope.request() else return protocol.malformed
  carry_out(request, owner.subject) catch refusal { request.refused(refusal) }
}

fn carry_out(request: Request, sender: Str) -> Text {
  now = Clock.now()
  match request {
    :bearing(frequency, bearing) => {
      Fusion.report(sender, frequency, bearing, now)
      request.accepted()
    }
    :recalibrate(recalibration) => {
      recalibrate(sender, recalibration, now)
      request.accepted()
    }
    :query(frequency) => protocol.describe(frequency, Fusion.fix_at(frequency, now))
  }
}

fn recalibrate(station: Str, recalibration: Recalibration, now: Moment) {
  // Old bearings go in the same step, so that each change that's logged is the correction's alone.
  outcome = atomic Fusion {
    Fusion.expire(now)
    Fusion.recalibrate(station, recalibration, now)
  }

  :applied(changes) = outcome else return
  logging.log(:info, "recalibrated", fields: [("station", "{station}")], numbers: [
    ("calibration", recalibration.number),
    ("correction", recalibration.correction),
    ("fixes_changed", changes.size),
  ])

  for change in changes {
    logging.log(
      :info,
      "fix changed",
      fields: [
        ("station", "{station}"),
        ("from", "{place_of(change.before)}"),
        ("to", "{place_of(change.after)}"),
      ],
      numbers: [("frequency", change.frequency)],
    )
  }
}

fn place_of(fix: Fix?) -> Text {
  position = fix?.position else return "nofix"
  "{protocol.degrees(position.latitude)},{protocol.degrees(position.longitude)}"
}
