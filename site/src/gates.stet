// The ways out of the grounds. The road leads to the main gate, and the others are the back gates.
import shading { Vec2, vec2 }

// A gate takes up this many meters on each side of its middle.
pub const half_width: F32 = 28

// A gate lets out a car once in `ticks_per_car` at most. The main gate itself is out of sight, so
// its place is where the road leaves the grounds. A gate's sign stands on its `side`.
pub table Gate | label: Str   | ticks_per_car: Int | at: Vec2        | outward: Vec2 | side: Vec2 {
  main         | "Main gate"  | 1                  | vec2(1740, 883) | vec2(1, 0)    | vec2(0, 1)
  west         | "West gate"  | 2                  | vec2(-50, 250)  | vec2(-1, 0)   | vec2(0, -1)
  north        | "North gate" | 2                  | vec2(760, 35)   | vec2(0, -1)   | vec2(-1, 0)
  east         | "East gate"  | 2                  | vec2(1735, 700) | vec2(1, 0)    | vec2(0, -1)
}
