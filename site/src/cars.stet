// What a car looks like from above.
import shading {
  Quad, Rgb, Rgba, Vec2, abs, black, gray, mix, random, rgb, smoothstep, vec2, white,
}
import ./grounds { Spot }
import ./light { Light, box_distance }

const half_size = vec2(2.35, 1.1)

// `facing` is one meter long.
pub data Body { at: Vec2, facing: Vec2, paint: Rgb }

// No two cars from a lane are quite the same shade.
pub fn shade(color: Rgb, car: Int) -> Rgb { color * (0.8 + 0.3 * random(car *% 7)) }

// Nobody parks quite straight. Until a car pulls out, its own black, silver or white shows through
// its lane's color.
pub fn parked(spot: Spot, car: Int, color: Rgb) -> Body {
  slip = vec2(random(car *% 3), random(car *% 5)) - 0.5
  Body {
    at: spot.at + slip * 0.5,
    facing: (spot.facing + slip * 0.12).normalize_or_zero(),
    paint: color.mix(gray(random(car *% 7).powi(3) * 1.2), 0.1 + 0.75 * random(car).powi(3)),
  }
}

// The quad has room for the car's shadow.
pub fn Body.quad(self, light: Light) -> Quad {
  reach = half_size + 0.7 + light.pixel * 0.5
  Quad { center: @at, across: @facing * reach.x, down: @facing.perpendicular() * reach.y }
}

fn Body.local(self, place: Vec2) -> Vec2 {
  vec2((place - @at).dot(@facing), (place - @at).dot(@facing.perpendicular()))
}

// The result is premultiplied. `lit` is the light that falls on the paint.
pub fn Body.color_at(self, place: Vec2, light: Light, lit: Rgb) -> Rgba {
  local = @local(place)
  cover = light.coverage(box_distance(local, half_size, 0.6))
  shadow = smoothstep(0.3, -0.3, box_distance(@local(place - light.shadow * 0.6), half_size, 0.6))

  cabin = light.coverage(box_distance(local + vec2(0.3, 0), vec2(1.45, 0.9), 0.5))
  roof = light.coverage(box_distance(local + vec2(0.5, 0), vec2(0.8, 0.78), 0.25))
  rounded = @paint * (1.1 - 0.3 * abs(local.y).powi(2))
  detailed = rounded.mix(rgb(0.02, 0.03, 0.05), cabin).mix(@paint * 1.25, roof)
  color = @paint.mix(detailed, light.shows(1.2)) * lit

  black.with_alpha(shadow * 0.5 * light.shows(1.5)).mix(color.opaque(), cover)
}

// A moving car's quad also has room for its lamps.
pub fn Body.moving_quad(self, light: Light) -> Quad {
  Quad {
    center: @at + @facing * 1.5,
    across: @facing * (6 + light.pixel),
    down: @facing.perpendicular() * (3.5 + light.pixel),
  }
}

// Moving cars light each other, so they stay bright all night. Each sits in a pool of its own
// color, which joins it to the rest of its strand, and its lamps show from close by.
pub fn Body.moving_color_at(self, place: Vec2, light: Light) -> Rgba {
  local = @local(place)
  pool = smoothstep(1.9, 0.2, box_distance(local, half_size, 0.6)) * 0.7
  beam = smoothstep(0.5, -0.6, abs(local.y) - 0.7 - (local.x - 2.3) * 0.25)
    * smoothstep(2.1, 2.5, local.x) * smoothstep(7.5, 2, local.x).powi(2)
  tail = smoothstep(0.6, 0, (vec2(local.x, abs(local.y)) - vec2(-2.4, 0.7)).length())
  lamps = (rgb(1, 0.85, 0.55) * (beam * 0.15) + rgb(1, 0.03, 0.01) * tail) * light.shows(1.5)

  car = @color_at(place, light, white)
  ground = (@paint * mix(0.5, 0.06, light.shows(2))).opaque() * pool
  car + ground * (1 - car.a) + (lamps * (0.3 + 0.7 * light.dark)).with_alpha(0)
}
