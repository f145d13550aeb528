// Reads the parts of a reply or a push.
import ../fit { Ellipse }
import ../geodesy
import ../sphere { Position }

pub fn without_sequence(reply: Str) -> Text {
  "{reply.words().filter(word => not word.starts_with("seq=")).join(" ")}\n"
}

// A fix's position, the size of its ellipse, and its lines.
pub fn summary(reply: Str) -> Text {
  reply.words()
    .filter(word => word.cut('=').0 is "lat" | "lon" | "major" | "minor" | "lines")
    .join(" ")
}

// The stations and bearings that a reply's fix comes from.
pub fn lines_in(reply: Str) -> Text {
  if reply.starts_with("nofix ") { return "none" }
  (_, lines) = reply.trim().cut_text(" lines=")
  lines else panic("that isn't a fix: {reply}")
}

pub fn sequence_in(reply: Str) -> Int {
  reply.words().get(2)?.strip_prefix("seq=")?.to_int() else panic("there's no sequence: {reply}")
}

pub fn number_after(prefix: Str, reply: Str) -> F64 {
  (_, rest) = reply.replace(",", " ").cut_text(prefix)
  rest?.words().first()?.to_float() else panic("there's no {prefix} in {reply}")
}

fn whole_number_after(prefix: Str, reply: Str) -> Int {
  number_after(prefix, reply).to_int() else panic("it's a finite number")
}

pub fn ellipse_holds(latitude: F64, longitude: F64, reply: Str) -> Bool {
  center = Position.from_degrees(number_after("lat=", reply), number_after("lon=", reply))
  ellipse = Ellipse {
    major: whole_number_after("major=", reply),
    minor: whole_number_after("minor=", reply),
    direction: whole_number_after("axis=", reply),
  }

  geodesy.size_to_hold(Position.from_degrees(latitude, longitude), center, ellipse) <= 1.0
}
