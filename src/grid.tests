fn area_of(latitude: Latitude, longitude: Longitude) -> Area {
  Location { latitude, longitude }.cell().area()
}

expect area_of(-8.134912, -78.990817) == Area { south: -8.15, west: -79, north: -8.1, east: -78.95 }
expect area_of(-0.000001, 0) == Area { south: -0.05, west: 0, north: 0, east: 0.05 }
expect area_of(-90, 179.999999) == Area { south: -90, west: 179.95, north: -89.95, east: 180 }
