// The operator's file of stations, which says where each one stands.
import json { Json }
import settings
import ./angle
import ./sphere { Position }

// A fix lists its stations, and these two limits keep that list well within one datagram.
const max_stations = 64
const max_name_size = 16

const name_characters = ascii_set_where(c => c.is_letter() or c.is_digit() or c is '-' | '_' | '/')

type Name = Text
  where 1 <= it.size <= max_name_size and it.bytes.all(c => name_characters.has(c)),
    "must be 1 to 16 letters, digits, -, _ or /"

// A pole is ruled out, since no direction is north there.
type Latitude = F64 where -90.0 < it < 90.0
type Longitude = F64 where -180.0 <= it <= 180.0

// A standard deviation, in degrees. It can't be finer than the bearings themselves.
type Accuracy = F64 where 0.1 <= it <= 90.0

data Listing is Json {
  name: Name,
  latitude: Latitude,
  longitude: Longitude,
  accuracy: Accuracy = 2.0,
}

data File is Json { stations: List<Listing> }
  where stations.size <= max_stations, "lists more than 64 stations",
    has_unique_names(stations), "lists a name twice"

fn has_unique_names(listings: [Listing]) -> Bool {
  listings.all(listing => listings.count(other => other.name == listing.name) == 1)
}

// Here `accuracy` is in tenths of a degree.
pub data Station { name: Text, site: Position, accuracy: Int }

pub fn load(path: Path) -> List<Station> {
  settings.json_file<File>(path).stations.map(listing => Station {
    name: listing.name,
    site: Position.from_degrees(listing.latitude, listing.longitude),
    accuracy: angle.from_radians(listing.accuracy.to_radians()),
  })
}
