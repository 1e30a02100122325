import shading { vec2 }

fn is_near(a: Vec2, b: Vec2) -> Bool { (a - b).length() < 0.01 }

fn elbow(smoothing: Int) -> Path {
  Path.through([vec2(0, 0), vec2(60, 0), vec2(60, 120)], smoothing)
}

test "a path is measured along its sides" {
  (point, direction) = elbow(0).at(93)
  expect elbow(0).length == 180
  expect is_near(point, vec2(60, 33)) and is_near(direction, vec2(0, 1))
  expect elbow(0).offset_of(vec2(70, 48)) == Offset { along: 108, away: 10 }
}

test "smoothing cuts the corner, and leaves the ends where they were" {
  expect elbow(20).offset_of(vec2(60, 0)).away > 8
  expect elbow(20).points[0] == vec2(0, 0) and elbow(20).end() == vec2(60, 120)
}

test "a path's bounds have room for the margin" {
  bounds = elbow(0).bounds(5)
  expect bounds.has(vec2(64, -4)) and not bounds.has(vec2(66, 0))
}
