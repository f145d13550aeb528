// The stations, and the bearings that they've reported on each frequency.
import ./track { Bearing }

pub type Frequency = Int where it > 0  // in hertz

pub type Refusal = not_a_station

pub type Network { stations: Set<Text>, bearings: Map<(Frequency, Text), List<Bearing>> = Map() }

pub fn Network.new(take stations: Set<Text>) -> Network { Network { stations } }

pub fn Network.report(edit self, station: Str, frequency: Frequency, bearing: Bearing)
    fails Refusal {
  if not @stations.has(station) { fail Refusal.not_a_station }
  @bearings.get_or_insert((frequency, copy station), []).push(bearing)
}
