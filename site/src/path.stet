// A smooth line on the ground. All places and distances are in meters, with y running down.
import shading { Vec2 }

const rough_spacing: F32 = 6

// The points are evenly spaced.
pub type Path { pub readonly points: List<Vec2>, pub readonly length: F32 } where points.size >= 2

// A point's place beside a path: how far along it, and how far away from it.
pub data Offset { along: F32, away: F32 }

// A path from the first corner to the last. Each round of `smoothing` rounds the others off more.
pub fn Path.through(corners: [Vec2], smoothing: Int) -> Path {
  var points = respaced(corners)
  for _ in 0..smoothing {
    points = List.filled_by(points.size, k => if 0 < k < points.size - 1 {
      (points[k - 1] + points[k] + points[k + 1]) / 3
    } else {
      points[k]
    })
  }

  Path { points: respaced(points), length: length_of(points) }
}

pub fn length_of(corners: [Vec2]) -> F32 {
  var length: F32 = 0
  for k in 1..corners.size { length += (corners[k] - corners[k - 1]).length() }
  length
}

fn respaced(corners: [Vec2]) -> List<Vec2> {
  require not corners.is_empty()

  length = length_of(corners)
  steps = max((length / rough_spacing).round().to_int_clamped(), 1)
  var points: List<Vec2> = [corners[0]], walked: F32 = 0
  for k in 1..corners.size {
    side = (corners[k] - corners[k - 1]).length()
    while points.size < steps and length * F32(points.size) / F32(steps) < walked + side {
      ahead = length * F32(points.size) / F32(steps) - walked
      points.push(corners[k - 1].mix(corners[k], ahead / side))
    }

    walked += side
  }

  points + [corners[corners.size - 1]]
}

pub fn Path.end(self) -> Vec2 { @points[@points.size - 1] }

fn Path.spacing(self) -> F32 { @length / F32(@points.size - 1) }

// The point that's this far along, and the path's direction there. Past an end, it runs straight
// on.
pub fn Path.at(self, along: F32) -> (Vec2, Vec2) {
  steps = along / @spacing()
  k = steps.to_int_clamped(0, @points.size - 2)
  step = @points[k + 1] - @points[k]
  (@points[k] + step * (steps - F32(k)), step / @spacing())
}

// This goes by the nearest of the path's points, so it may be out by half of their spacing.
pub fn Path.offset_of(self, place: Vec2) -> Offset {
  var nearest = 0, least = (@points[0] - place).length_squared()
  for k, point in @points {
    squared = (point - place).length_squared()
    if squared < least { (nearest, least) = (k, squared) }
  }

  Offset { along: F32(nearest) * @spacing(), away: least.sqrt() }
}

pub data Bounds { low: Vec2, high: Vec2 }

pub fn Bounds.around(center: Vec2, size: Vec2) -> Bounds {
  Bounds { low: center - size / 2, high: center + size / 2 }
}

pub fn Path.bounds(self, margin: F32) -> Bounds {
  var low = @points[0], high = @points[0]
  for point in @points { (low, high) = (low.min(point), high.max(point)) }
  Bounds { low: low - margin, high: high + margin }
}

pub fn Bounds.has(self, place: Vec2) -> Bool {
  @low.x <= place.x <= @high.x and @low.y <= place.y <= @high.y
}

pub fn Bounds.nearest(self, place: Vec2) -> Vec2 { place.max(@low).min(@high) }

pub fn Bounds.size(self) -> Vec2 { @high - @low }

pub fn Bounds.center(self) -> Vec2 { (@low + @high) / 2 }

// Adds this much to the width and the height, about the same center.
pub fn Bounds.grown(self, more: Vec2) -> Bounds { Bounds.around(@center(), @size() + more) }
