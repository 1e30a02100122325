// Keeps signs from hiding each other, or a gate.
import shading { Vec2, vec2 }
import ./path { Bounds }

// A sign is taken to be an oval that's this many pixels wide and high.
pub data Oval { center: (F64, F64), width: F64, height: F64 }

const rounds = 12

// Pushes apart the centers that are too close together, and leaves the rest where they are. Each
// sign also keeps within the `room`, and off the `fixtures`, which don't move.
pub fn spread(ovals: [Oval], room: Bounds, fixtures: [Bounds]) -> List<(F64, F64)> {
  var centers = ovals.map(oval => oval.center)
  for _ in 0..rounds {
    for later in 1..centers.size {
      for earlier in 0..later {
        (a, b) = (centers[earlier], centers[later])
        (x, y) = push(b.0 - a.0, b.1 - a.1, ovals[earlier], ovals[later]) else continue
        (centers[earlier], centers[later]) = ((a.0 - x, a.1 - y), (b.0 + x, b.1 + y))
      }
    }

    for k, oval in ovals {
      centers[k] = step_aside(Oval { ..oval, center: centers[k] }, room, fixtures)
    }
  }

  centers
}

// The nearest place for a sign that's in the room and off the fixtures, going straight up, down or
// sideways.
fn step_aside(oval: Oval, room: Bounds, fixtures: [Bounds]) -> (F64, F64) {
  size = vec2(F32(oval.width), F32(oval.height))
  (allowed, barred) = (room.grown(-size), fixtures.map(fixture => fixture.grown(size)))
  wanted = allowed.nearest(vec2(F32(oval.center.0), F32(oval.center.1)))
  places = [wanted] + barred.flat_map(bounds => just_outside(bounds, wanted))
  place = places
      .filter(it => allowed.has(it) and not barred.any(bounds => bounds.has(it)))
      .min_by(it => (it - wanted).length())
    else wanted
  (F64(place.x), F64(place.y))
}

fn just_outside(bounds: Bounds, from: Vec2) -> List<Vec2> {
  (low, high) = (bounds.low - 1, bounds.high + 1)
  [vec2(low.x, from.y), vec2(high.x, from.y), vec2(from.x, low.y), vec2(from.x, high.y)]
}

// How far each of two signs has to move, if the second is this far from the first.
fn push(x: F64, y: F64, first: Oval, second: Oval) -> (F64, F64)? {
  (width, height) = ((first.width + second.width) / 2.0, (first.height + second.height) / 2.0)
  apart = (x / width).hypot(y / height)
  if apart >= 1.0 { return none }
  if apart < 0.001 { return (0.0, height / 2.0) }
  more = (1.0 / apart - 1.0) / 2.0
  (x * more, y * more)
}
