// The operator's file of stations, which says where each one stands, or that it's mobile.
import json { Json }
import settings
import ./angle
import ./sphere { Position }

// A fix lists its stations, and these limits keep that list well within one datagram.
const max_stations = 64
const max_mobile_stations = 12
const max_name_size = 16

const name_characters = ascii_set_where(c => c.is_letter() or c.is_digit() or c is '-' | '_' | '/')

type Name = Text
  where 1 <= it.size <= max_name_size and it.bytes.all(c => name_characters.has(c)),
    "must be 1 to 16 letters, digits, -, _ or /"

// A pole is ruled out, since no direction is north there.
pub type Latitude = F64 where -90.0 < it < 90.0
pub type Longitude = F64 where -180.0 <= it <= 180.0

// A standard deviation, in degrees. It can't be finer than the bearings themselves.
type Accuracy = F64 where 0.1 <= it <= 90.0

data Listing {
  name: Name,
  mobile: Bool = false,
  latitude: Latitude? = none,
  longitude: Longitude? = none,
  accuracy: Accuracy = 2.0,
}
  where mobile or (latitude is not none and longitude is not none),
    "needs a latitude and a longitude, unless it's mobile",
    not mobile or (latitude is none and longitude is none),
    "is mobile, so it can't have a latitude or a longitude"

Listing is Json { null_is_none = false }

fn Listing.site(self) -> Position? { Position.from_degrees(try @latitude, try @longitude) }

data File is Json { stations: List<Listing> }
  where stations.size <= max_stations, "lists more than 64 stations",
    stations.count(listing => listing.mobile) <= max_mobile_stations,
    "lists more than 12 mobile stations",
    has_unique_names(stations), "lists a name twice"

fn has_unique_names(listings: [Listing]) -> Bool {
  listings.all(listing => listings.count(other => other.name == listing.name) == 1)
}

// A mobile station has no `site`. Here `accuracy` is in tenths of a degree.
pub data Station { name: Text, site: Position?, accuracy: Int }

pub fn Station.is_mobile(self) -> Bool { @site is none }

pub fn load(path: Path) -> List<Station> {
  settings.json_file<File>(path).stations.map(listing => Station {
    name: listing.name,
    site: listing.site(),
    accuracy: angle.from_radians(listing.accuracy.to_radians()),
  })
}
