// Where the signs stand in the window. That's worked out before they're drawn, so their sizes are
// written down here, in pixels, and have to follow the fonts and padding of signs.css.
// page_tests/windows.tests checks that their words fit, and that none covers another.
import shading { Vec2, vec2 }
import ./elbow_room { Oval }
import ./gates { Gate }
import ./lens { Lens }
import ./path { Bounds }
import ./report { Gateway, Report }

// In such a window the signs have the styles of `.small-signs`.
fn has_small_signs(lens: Lens) -> Bool { lens.width <= 700.0 or lens.height <= 500.0 }

// A `.gate` is drawn at just this size. It has three lines if the gate is open, and two if it's
// shut.
table gate_size(is_small: Bool, is_open: Bool) -> Vec2 {
  false | true  => vec2(92, 46)
  false | false => vec2(74, 33)
  true  | true  => vec2(72, 35)
  true  | false => vec2(56, 25)
}

// The room for a `.tip`, which has a figure over a line of words. Those are longer if they name a
// gate. A small sign hides "of the road", as `.spare`, so its share stands alone.
table tip_size(is_small: Bool, names_gate: Bool, has_share: Bool) -> (F64, F64) {
  false | false | _     => (80.0, 44.0)
  false | true  | _     => (106.0, 44.0)
  true  | false | true  => (60.0, 24.0)
  true  | false | false => (66.0, 36.0)
  true  | true  | _     => (72.0, 36.0)
}

// The room for a `.ratio`, in any window. The marshal's are longer, as in "≈9.5:1".
table merge_size(is_marshaled: Bool) -> (F64, F64) {
  false => (50.0, 26.0)
  true  => (58.0, 26.0)
}

// The lists are in the order of a Report's gateways, fortunes and signs. A gate's sign has its
// whole board here, and the others have their centers.
pub data Places {
  are_small: Bool,
  gates: List<Bounds>,
  tips: List<(F64, F64)>,
  merges: List<(F64, F64)>,
}

// The gates' signs are placed first, and the others make way for them and for each other.
pub fn Places.new(news: Report, lens: Lens) -> Places {
  are_small = has_small_signs(lens)
  boards = news.gateways.map(gateway => board_for(gateway, lens, are_small))
  tips = news.fortunes.map(fortune => {
    size = tip_size(are_small, news.has_back_gate_open(), fortune.share is not none)
    oval_at(fortune.at, size, lens)
  })

  merges = news.signs.map(sign => oval_at(sign.at, merge_size(sign.manner == :marshaled), lens))
  fixtures = boards + Gate.all.map(gate => room_of(gate, lens))
  centers = elbow_room.spread(tips + merges, lens.room_for_signs(), fixtures)
  Places { are_small, gates: boards, tips: centers[..tips.size], merges: centers[tips.size..] }
}

fn oval_at(place: Vec2, size: (F64, F64), lens: Lens) -> Oval {
  Oval { center: lens.pixel_of(place), width: size.0, height: size.1 }
}

// A gate's sign stands beside it, and as far outside the grounds as there's room for.
fn board_for(gateway: Gateway, lens: Lens, is_small: Bool) -> Bounds {
  (gate, size) = (gateway.gate, gate_size(is_small, gateway.tally is not none))
  corner = lens.point_of(gate.at + gate.side * gates.half_width)
  center = corner + lens.turn(gate.side + gate.outward) * size / 2
  Bounds.around(lens.room_for_signs().grown(-size).nearest(center), size)
}

// The pixels that a gate takes up.
fn room_of(gate: Gate, lens: Lens) -> Bounds {
  Bounds {
    low: lens.point_of(gate.at - gates.half_width),
    high: lens.point_of(gate.at + gates.half_width),
  }
}
