fn shows(lens: Lens, place: Vec2) -> Bool {
  (x, y) = lens.pixel_of(place)
  -0.1 <= x <= lens.width + 0.1 and -0.1 <= y <= lens.height + 0.1
}

test "any window shows all of the grounds" {
  size = each((1280.0, 800.0), (390.0, 800.0), (2000.0, 500.0), (200.0, 120.0))
  lens = Lens { width: size.0, height: size.1 }
  expect shows(lens, grounds.bounds.low) and shows(lens, grounds.bounds.high)
}

test "zooming keeps the place under the pointer where it is" {
  var lens = Lens { width: each(1280.0, 390.0) }
  place = lens.place_at(200.0, 300.0)
  lens.follow(Motion { x: 200.0, y: 300.0, scale: 4.0 })
  (x, y) = lens.pixel_of(place)
  expect (x - 200.0).abs() < 0.1 and (y - 300.0).abs() < 0.1
  expect not shows(lens, grounds.bounds.low)
}
