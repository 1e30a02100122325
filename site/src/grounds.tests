test "there are fifty thousand spots, in sight and clear of the road and the hedges" {
  (grounds, hedges) = (Grounds(), List.filled_by(fields.size, field => hedges_of(field)))
  expect grounds.spots.size == 50_000
  expect grounds.spots.all(spot => depth_in(hedges[spot.field], spot.at) > 10)
  expect grounds.spots.all(spot => nearest_field(spot.at) == spot.field)
  expect grounds.spots.all(spot => grounds.road.offset_of(spot.at).away > 25)
  expect grounds.spots.all(spot => bounds.has(spot.at - 8) and bounds.has(spot.at + 8))
  for field in 0..fields.size {
    expect grounds.spots.count(spot => spot.field == field) > 3000
  }
}

expect nearest_field(vec2(800, 700)) == 7
