// What a car looks like from above.
import shading { Quad, Rgb, Rgba, Vec2, abs, black, gray, random, rgb, smoothstep, vec2 }
import ./grounds { Spot }
import ./light { Light, box_distance }

const half_size = vec2(2.35, 1.1)

// `facing` is one meter long.
pub data Body { at: Vec2, facing: Vec2, paint: Rgb }

// No two cars from a lane are quite the same shade.
pub fn shade(color: Rgb, car: Int) -> Rgb {
  color.mix(gray(0.8), random(car).powi(4) * 0.3) * (0.7 + 0.45 * random(car *% 7))
}

// Nobody parks quite straight.
pub fn parked(spot: Spot, car: Int, color: Rgb) -> Body {
  slip = vec2(random(car *% 3), random(car *% 5)) - 0.5
  Body {
    at: spot.at + slip * 0.5,
    facing: (spot.facing + slip * 0.12).normalize_or_zero(),
    paint: shade(color, car),
  }
}

// The quad has room for the car's shadow.
pub fn Body.quad(self, light: Light) -> Quad {
  reach = half_size + 0.7 + light.pixel * 0.5
  Quad { center: @at, across: @facing * reach.x, down: @facing.perpendicular() * reach.y }
}

fn Body.local(self, place: Vec2) -> Vec2 {
  vec2((place - @at).dot(@facing), (place - @at).dot(@facing.perpendicular()))
}

// The result is premultiplied. `lit` is the light that falls on the paint.
pub fn Body.color_at(self, place: Vec2, light: Light, lit: Rgb) -> Rgba {
  local = @local(place)
  cover = light.coverage(box_distance(local, half_size, 0.6))
  shadow = smoothstep(0.3, -0.3, box_distance(@local(place - light.shadow * 0.6), half_size, 0.6))

  cabin = light.coverage(box_distance(local + vec2(0.3, 0), vec2(1.45, 0.9), 0.5))
  roof = light.coverage(box_distance(local + vec2(0.5, 0), vec2(0.8, 0.78), 0.25))
  rounded = @paint * (1.1 - 0.3 * abs(local.y).powi(2))
  detailed = rounded.mix(rgb(0.02, 0.03, 0.05), cabin).mix(@paint * 1.25, roof)
  color = @paint.mix(detailed, light.shows(1.2)) * lit

  black.with_alpha(shadow * 0.5 * light.shows(1.5)).mix(color.opaque(), cover)
}

// The quad around the light that a moving car casts on the ground.
pub fn Body.glow_quad(self) -> Quad {
  Quad { center: @at + @facing * 2, across: @facing * 8, down: @facing.perpendicular() * 6 }
}

// A haze of the car's own color, which from high up makes its strand shine, and its lamps, which
// only show from close by.
pub fn Body.glow_at(self, place: Vec2, light: Light) -> Rgb {
  local = @local(place)
  haze = smoothstep(5.5, 0, local.length()) * 0.1
  beam = smoothstep(0.5, -0.6, abs(local.y) - 0.7 - (local.x - 2.3) * 0.25)
    * smoothstep(2.1, 2.5, local.x) * smoothstep(9, 2, local.x).powi(2)
  tail = smoothstep(0.7, 0, (vec2(local.x, abs(local.y)) - vec2(-2.4, 0.7)).length())
  lamps = rgb(1, 0.85, 0.55) * (beam * 0.22) + rgb(1, 0.03, 0.01) * tail
  (@paint * haze + lamps * light.shows(1.5)) * (0.4 + 0.6 * light.dark)
}
