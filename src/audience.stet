// The mapping clients that watch each frequency, and what each was last told.
import net { Peer }
import ./fix { Fix }
import ./network { Frequency }

// UDP doesn't say when a client has gone, so a watch ends unless it's renewed.
const lease = 60s

const max_watches_per_client = 256

pub data TooManyWatches {}

// A fix to send, or the news that there's none. Datagrams can overtake each other, so a later
// notice has a higher `sequence`.
pub data Notice { peer: Peer, sequence: Int, frequency: Frequency, fix: Fix? }

type Watch { client: Text, until: MonotonicTime, told: Fix? = none }

pub type Audience { sequence: Int, watches: Map<Frequency, Map<Peer, Watch>> = Map() }

// Counting from the time in microseconds keeps the sequence rising across a restart.
pub fn Audience.new(now: Moment) -> Audience { Audience { sequence: now.micros() } }

fn Audience.watch_count(self, client: Str) -> Int {
  var count = 0
  for _, peers in @watches { count += peers.count((_, watch) => watch.client == client) }
  count
}

fn Audience.is_watching(self, client: Str, peer: Peer, frequency: Frequency) -> Bool {
  @watches.get(frequency)?.get(peer) is some(watch) and watch.client == client
}

// Begins a watch, or renews it.
pub fn Audience.watch(edit self, client: Str, peer: Peer, frequency: Frequency, now: MonotonicTime)
    fails TooManyWatches {
  is_renewal = @is_watching(client, peer, frequency)
  if not is_renewal and @watch_count(client) >= max_watches_per_client { fail TooManyWatches {} }
  @watches.get_or_insert(frequency, Map()).put(peer, Watch { client, until: now + lease })
}

pub fn Audience.unwatch(edit self, client: Str, peer: Peer, frequency: Frequency) {
  if @is_watching(client, peer, frequency) { @watches[frequency].swap_remove(peer) }
}

pub fn Audience.expire(edit self, now: MonotonicTime) {
  for _, edit peers in @watches { peers.retain((_, watch) => now < watch.until) }
  @watches.retain((_, peers) => not peers.is_empty())
}

pub fn Audience.frequencies(self) -> List<Frequency> { @watches.keys() }

// Makes a notice for one peer, who may or may not be watching.
pub fn Audience.tell(edit self, peer: Peer, frequency: Frequency, fix: Fix?) -> Notice {
  if edit @watches.get(frequency) is some(peers) and edit peers.get(peer) is some(watch) {
    watch.told = fix
  }

  @sequence += 1
  Notice { peer, sequence: @sequence, frequency, fix }
}

// Makes a notice for each watcher who was last told something else.
pub fn Audience.announce(edit self, frequency: Frequency, fix: Fix?) -> List<Notice> {
  peers = @watches.get(frequency) else return []
  behind = peers.filter_map((peer, watch) => if watch.told != fix { peer } else { none })
  behind.map(peer => @tell(peer, frequency, fix))
}
