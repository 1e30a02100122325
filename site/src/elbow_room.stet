// Keeps signs from hiding each other.

// A sign is taken to be an oval that's this many pixels wide and high.
pub data Oval { center: (F64, F64), width: F64, height: F64 }

const rounds = 12

// Pushes apart the centers that are too close together, and leaves the rest where they are.
pub fn spread(ovals: [Oval]) -> List<(F64, F64)> {
  var centers = ovals.map(oval => oval.center)
  for _ in 0..rounds {
    for later in 1..centers.size {
      for earlier in 0..later {
        (a, b) = (centers[earlier], centers[later])
        (x, y) = push(b.0 - a.0, b.1 - a.1, ovals[earlier], ovals[later]) else continue
        (centers[earlier], centers[later]) = ((a.0 - x, a.1 - y), (b.0 + x, b.1 + y))
      }
    }
  }

  centers
}

// How far each of two signs has to move, if the second is this far from the first.
fn push(x: F64, y: F64, first: Oval, second: Oval) -> (F64, F64)? {
  (width, height) = ((first.width + second.width) / 2.0, (first.height + second.height) / 2.0)
  apart = (x / width).hypot(y / height)
  if apart >= 1.0 { return none }
  if apart < 0.001 { return (0.0, height / 2.0) }
  more = (1.0 / apart - 1.0) / 2.0
  (x * more, y * more)
}
