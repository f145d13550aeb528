fn is_accepted(listings: [Text]) -> Bool {
  json.try_decode<File>("\{\"stations\": [{listings.join(",")}]}") is not none
}

fn listing(name: Str, latitude: F64 = 51.5, longitude: F64 = -0.1) -> Text {
  "\{\"name\": \"{name}\", \"latitude\": {latitude}, \"longitude\": {longitude}}"
}

expect is_accepted([listing("G4ABC/P"), listing("hill_2", -89.9, 180.0)])
expect is_accepted(List.filled_by(64, i => listing("s{i}")))
expect not is_accepted(List.filled_by(65, i => listing("s{i}")))
expect not is_accepted([listing("hill"), listing("hill")])
expect not is_accepted([listing(each("", "two words", "a:b", "a,b", "seventeen-letters"))])
expect not is_accepted([listing("hill", latitude: each(90.0, -90.0))])
expect not is_accepted([listing("hill", longitude: 180.1)])

fn mobile(name: Str) -> Text { "\{\"name\": \"{name}\", \"mobile\": true}" }

test "12 of the 64 stations may be mobile, and no more" {
  (mobile_count, fixed_count, expected) = each((12, 52, true), (13, 0, false), (12, 53, false))
  cars = List.filled_by(mobile_count, i => mobile("car{i}"))
  expect is_accepted(cars + List.filled_by(fixed_count, i => listing("s{i}"))) == expected
}

fn accepts_fields(fields: Str) -> Bool { is_accepted(["\{\"name\": \"car\", {fields}}"]) }

test accepts_fields {
  `"mobile": true, "accuracy": 5`                   => true
  `"mobile": true, "latitude": 52`                  => false
  `"mobile": true, "longitude": 5`                  => false
  `"mobile": true, "latitude": 52, "longitude": 5`  => false
  `"mobile": true, "latitude": null`                => false
  `"mobile": false, "latitude": 52, "longitude": 5` => true
  `"mobile": false`                                 => false
  `"latitude": 52`                                  => false
  `"longitude": 5`                                  => false
  `"accuracy": 5`                                   => false
}
