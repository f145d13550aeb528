{
  "stations": [
    {"name": "hill", "latitude": 52.1, "longitude": 4.9, "accuracy": 1.5},
    {"name": "pier", "latitude": 52.0, "longitude": 5.1},
    {"name": "car", "mobile": true}
  ]
}
