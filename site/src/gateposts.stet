// What a back gate looks like. It's far larger than life, so that it's plain whether it's shut.
import shading { Quad, Rgba, Vec2, abs, exp, fract, gray, rgb, smoothstep, vec2 }
import ./gates { Gate, half_width }
import ./light { Light, box_distance }
import ./track { Track }

// Each post is this many meters from the gate's middle.
const post_offset: F32 = 21

const red = rgb(0.9, 0.04, 0.03)
const green = rgb(0.08, 0.9, 0.25)

// `openness` is 0 or 1.
pub data Gateposts { at: Vec2, outward: Vec2, openness: F32 }

pub fn all(tracks: [Track]) -> List<Gateposts> {
  Gate.all.filter(gate => gate != :main).map(gate => Gateposts {
    at: gate.at,
    outward: gate.outward,
    openness: if tracks.any(track => track.gate == gate) { 1 } else { 0 },
  })
}

pub fn Gateposts.quad(self) -> Quad { Quad.square(@at, half_width * 2) }

// A shut gate has a striped bar between two red lamps. An open one has swung its halves outward,
// and its lamps are green. The result is premultiplied.
pub fn Gateposts.color_at(self, place: Vec2, light: Light) -> Rgba {
  offset = place - @at
  from_post = vec2(offset.dot(@outward), abs(offset.cross(@outward)) - post_offset)
  shut_bar = box_distance(from_post + vec2(0, post_offset), vec2(4, post_offset), 1)
  open_bar = box_distance(from_post - vec2(7, 0), vec2(7, 3), 1)
  bar = shading.mix(shut_bar, open_bar, @openness)
  post = from_post.length() - (half_width - post_offset - 1)

  lamp = red.mix(green, @openness)
  stripe = smoothstep(0.2, 0.3, abs(fract(from_post.y / 14) - 0.5))
  paint = gray(0.9).mix(red, stripe * (1 - @openness)).mix(lamp, light.coverage(post))
  outside = min(bar, post)
  body = (gray(0.005).opaque() * light.coverage(outside - 1)).mix(
    paint.opaque(),
    light.coverage(outside),
  )
  glow = exp(-from_post.length() / 9) * smoothstep(half_width * 2, half_width, offset.length())
  body + (lamp * (glow * 0.6 * (1 - body.a))).with_alpha(0)
}
