fn is_accepted(listings: [Text]) -> Bool {
  json.try_decode<File>("\{\"stations\": [{listings.join(",")}]}") is not none
}

fn listing(name: Str, latitude: F64 = 51.5, longitude: F64 = -0.1) -> Text {
  "\{\"name\": \"{name}\", \"latitude\": {latitude}, \"longitude\": {longitude}}"
}

expect is_accepted([listing("G4ABC/P"), listing("hill_2", -89.9, 180.0)])
expect is_accepted(List.filled_by(64, i => listing("s{i}")))
expect not is_accepted(List.filled_by(65, i => listing("s{i}")))
expect not is_accepted([listing("hill"), listing("hill")])
expect not is_accepted([listing(each("", "two words", "a:b", "a,b", "seventeen-letters"))])
expect not is_accepted([listing("hill", latitude: each(90.0, -90.0))])
expect not is_accepted([listing("hill", longitude: 180.1)])
