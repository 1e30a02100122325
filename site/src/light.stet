// The light that everything is drawn in, from sunset to dawn.
import shading { Rgb, Vec2, rgb, saturate, smoothstep, vec2 }

// `dark` runs from 0 at sunset to 1 in the dead of night. Something a meter high has its shadow at
// `shadow`. `pixel` is the width of one pixel in meters, and `seconds` is for things that twinkle.
pub data Light { sky: Rgb, dark: F32, shadow: Vec2, pixel: F32, seconds: F32 }

// `hours` counts from the end of the show.
pub fn Light.new(hours: F32, pixel: F32, seconds: F32) -> Light {
  (dusk, dawn) = (smoothstep(2, 0, hours), smoothstep(5, 7, hours))
  sky = rgb(0.3, 0.42, 0.72).mix(rgb(1.15, 0.92, 0.72), dusk).mix(rgb(0.95, 0.85, 0.9), dawn)
  shadow = vec2(0.7, 0.45).mix(vec2(-0.7, 0.45), saturate(hours / 7))
  Light { sky, dark: 1 - dusk - dawn, shadow, pixel, seconds }
}

// How much of a pixel a shape covers, if the pixel is this many meters outside the shape's edge.
pub fn Light.coverage(self, outside: F32) -> F32 { saturate(0.5 - outside / (@pixel * 1.3)) }

// This is 1 when a detail of this size is several pixels wide, and 0 when it's too small to draw.
pub fn Light.shows(self, size: F32) -> F32 { smoothstep(1.2, 3, size / @pixel) }

// The distance to a box with round corners, which is negative inside it.
pub fn box_distance(offset: Vec2, half_size: Vec2, radius: F32) -> F32 {
  corner = offset.abs() - half_size + radius
  corner.max(Vec2.zero()).length() + min(max(corner.x, corner.y), 0) - radius
}
