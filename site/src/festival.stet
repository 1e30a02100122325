// The festival that everyone is leaving: a stage, big tops, a village of tents, and their lights.
import math { tau }
import shading {
  Quad, Rgb, Rgba, Vec2, black, direction, exp, fract, random, rgb, saturate, sin, smoothstep, vec2,
}
import ./grounds { festival }
import ./light { Light }

const canvas = rgb(0.85, 0.78, 0.62)

const stripes: [Rgb; 4] = [
  rgb(0.8, 0.05, 0.05), rgb(0.05, 0.2, 0.7), rgb(0.9, 0.45, 0.02), rgb(0.5, 0.06, 0.5),
]

const stage = festival + vec2(62, -42)
const stage_angle: F32 = 2.55

// A round tent, whose panels are its color and plain canvas in turn.
pub data Tent { at: Vec2, radius: F32, panels: F32, color: Rgb }

pub fn tents() -> List<Tent> {
  big_tops: List<Tent> = [
    Tent { at: stage, radius: 36, panels: 10, color: stripes[0] },
    Tent { at: festival + vec2(-52, -62), radius: 24, panels: 8, color: stripes[1] },
    Tent { at: festival + vec2(80, 70), radius: 26, panels: 8, color: stripes[3] },
    Tent { at: festival + vec2(-18, 112), radius: 18, panels: 6, color: stripes[2] },
  ]

  // Turning by the golden angle each time spreads the small tents evenly, in a ring.
  village = List.filled_by(230, k => Tent {
    at: festival + direction(F32(k) * 2.4) * (F32(k + 90).sqrt() * 8.2),
    radius: 3 + random(k) * 2,
    panels: 2,
    color: stripes[k % 4],
  })

  village.filter(tent => has_room(tent, big_tops)) + big_tops
}

fn has_room(tent: Tent, big_tops: [Tent]) -> Bool {
  grounds.fields.all(
    field => (field.center - tent.at).length() > (festival - tent.at).length() + 30
  ) and big_tops.all(top => (top.at - tent.at).length() > top.radius + 8)
}

pub fn Tent.quad(self, light: Light) -> Quad { Quad.square(@at, @radius * 1.5 + light.pixel) }

// Tents glow from inside after dark. The result is premultiplied.
pub fn Tent.color_at(self, place: Vec2, light: Light) -> Rgba {
  offset = (place - @at) / @radius
  wave = sin((offset.y.atan2(offset.x + 0.0001) + @at.x) * @panels)
  cover = light.coverage((offset.length() - 1 + wave * wave * 0.05) * @radius)
  cloth = @color.mix(canvas, light.coverage(wave * offset.length() * @radius / @panels))
  slope = 0.45 - offset.normalize_or_zero().dot(light.shadow) * 0.25
  glow = rgb(1, 0.62, 0.28) * (light.dark * 0.7 * saturate(1.15 - offset.length()))
  shadow = smoothstep(1.1, 0.8, (offset - light.shadow * 0.4).length())
  black.with_alpha(shadow * 0.5).mix((cloth * (light.sky * slope + glow)).opaque(), cover)
}

pub fn lights_quad() -> Quad { Quad.square(festival, 340) }

// The light that the festival adds to a place: sweeping beams, and rings of lanterns.
pub fn lights_at(place: Vec2, light: Light) -> Rgb {
  var sum = rgb(1, 0.45, 0.2) * (0.07 * exp((place - festival).length_squared() / -9000))
  for k in 0..4 {
    sum += stripes[k].mix(canvas, 0.15) * beam(place, F32(k), light.seconds)
  }

  sum += rgb(1, 0.7, 0.3) * (lanterns(place, 34, light) + lanterns(place, 62, light))
  sum * ((0.55 + 0.45 * light.dark) * smoothstep(340, 200, (place - festival).length()))
}

fn beam(place: Vec2, number: F32, seconds: F32) -> F32 {
  aim = direction(
    stage_angle + (number - 1.5) * 0.3 + sin(seconds * (0.5 + number * 0.13) + number * 2) * 0.45
  )
  (ahead, aside) = ((place - stage).dot(aim), (place - stage).cross(aim))
  smoothstep(max(ahead, 1) * 0.09, 0, aside.abs()) * smoothstep(34, 40, ahead)
    * exp(-max(ahead, 0) / 70) * 1.3
}

fn lanterns(place: Vec2, radius: F32, light: Light) -> F32 {
  offset = place - festival + vec2(8, -14)
  along = offset.y.atan2(offset.x + 0.0001) / F32(tau) * (radius / 2)
  distance = vec2((fract(along) - 0.5) * 2 * F32(tau), offset.length() - radius).length()
  twinkle = 0.75 + 0.25 * sin(light.seconds * 2 + along.floor() * 2.4)
  (light.coverage(distance - 0.9) + exp(-distance / 1.6) * 0.3) * twinkle
}
