// What the marshal's buggy looks like. It's far larger than life, so that it's easy to follow.
import shading { Quad, Rgba, Vec2, abs, exp, fract, rgb, sin, smoothstep, vec2 }
import ./light { Light, box_distance }
import ./marshal { Marshal }

const reach: F32 = 70
const beacon = rgb(1, 0.55, 0.05)

// `counted` is as in a Marshal.
pub data Buggy { at: Vec2, facing: Vec2, counted: F32, brightness: F32 }

pub fn Buggy.of(driver: Marshal) -> Buggy {
  Buggy {
    at: driver.at,
    facing: driver.facing,
    counted: driver.counted,
    brightness: if driver.is_busy() { 1 } else { 0.25 },
  }
}

pub fn Buggy.quad(self) -> Quad { Quad.square(@at, reach) }

// The result is premultiplied.
pub fn Buggy.color_at(self, place: Vec2, light: Light) -> Rgba {
  offset = place - @at
  local = vec2(offset.dot(@facing), offset.cross(@facing))
  wheels = light.coverage(box_distance(local.abs() - vec2(6, 6.5), vec2(3, 1.8), 1))
  outside = box_distance(local, vec2(11, 6), 3)
  chevrons = smoothstep(0.2, 0.3, abs(fract((local.x + abs(local.y)) / 7) - 0.5))
  paint = rgb(0.85, 1, 0.02).mix(rgb(1, 0.2, 0.01), chevrons * smoothstep(1, -1, local.x - 3))
  rim = max(wheels, light.coverage(outside - 1))
  body = (rgb(0.005, 0.005, 0.005).opaque() * rim).mix(paint.opaque(), light.coverage(outside))
  body + (beacon * (@glow(offset, light) * (1 - body.a))).with_alpha(0)
}

// The beacon sweeps round, and a ring spreads out while the cars are being counted.
fn Buggy.glow(self, offset: Vec2, light: Light) -> F32 {
  distance = offset.length()
  sweep = abs(offset.normalize_or_zero().dot(shading.direction(light.seconds * 4))).powi(8)
  ring = smoothstep(4, 0, abs(distance - @counted * (reach - 4))) * sin(@counted * 3.14)
  (0.35 + sweep) * exp(-distance / 18) * smoothstep(reach, 30, distance) * 2 * @brightness + ring
}
