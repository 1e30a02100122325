// The hedges between the fields, and the woods around them.
import shading { Quad, Rgba, Vec2, black, noise, random, rgb, saturate, smoothstep, vec2 }
import ./grounds { Grounds }
import ./light { Light }
import ./marshal

// The woods reach this far beyond the grounds.
const woods_reach = vec2(520, 380)

// The road runs under the trees from here on, so that the cars don't vanish in plain sight.
const tunnel_x: F32 = 1800

pub data Tree { at: Vec2, radius: F32, tint: F32 }

fn scatter(seed: Int) -> Vec2 { vec2(random(seed * 2), random(seed * 2 + 1)) - 0.5 }

// A bush stands every few meters along each hedge, and a few have grown into trees.
pub fn hedges(land: Grounds) -> List<Tree> {
  var bushes = List<Tree>()
  for field in 0..grounds.fields.size {
    lines = grounds.hedges_of(field)
    for line in lines {
      beside_center = line.outward * line.distance
        + line.outward.perpendicular() * line.outward.cross(grounds.fields[field].center)
      for step in -60..60 {
        at = beside_center + line.outward.perpendicular() * (F32(step) * 6)
        if grounds.depth_in(lines, at) < -0.5 or land.road.offset_of(at).away < 30 { continue }
        seed = bushes.size
        bushes.push(Tree {
          at: at + scatter(seed) * 4,
          radius: 3.2 + random(seed * 7).powi(24) * 7,
          tint: random(seed * 5),
        })
      }
    }
  }

  bushes.sorted_by(bush => bush.radius)
}

// Woods are patchy near the fields, and close up farther out.
pub fn woods(land: Grounds) -> List<Tree> {
  var trees = List<Tree>()
  fences = List.filled_by(grounds.fields.size, field => grounds.hedges_of(field))
  (corner, size) = (grounds.bounds.low - woods_reach, grounds.bounds.size() + woods_reach * 2)
  for seed in 0..16_000 {
    at = corner + (scatter(seed) + 0.5) * size
    from_fields = -(fences.map(lines => grounds.depth_in(lines, at)).max() else 0)
    if from_fields < 14 or noise(at * 0.009) * 0.9 + from_fields / 260 < 0.6 { continue }
    if is_cleared(at, land) { continue }
    trees.push(Tree {
      at,
      radius: 10 + random(seed * 7) * 9,
      tint: noise(at * 0.02) * 0.6 + random(seed * 5) * 0.4,
    })
  }

  trees
}

fn is_cleared(at: Vec2, land: Grounds) -> Bool {
  (at - grounds.festival).length() < 175
    or (at - marshal.post).length() < 45
    or (grounds.bounds.nearest(at) - at).length() < 100 and land.road.offset_of(at).away < 44
}

pub fn tunnel(land: Grounds) -> List<Tree> {
  trees = List.filled_by(220, seed => Tree {
    at: land.road.at(F32(seed) * 1.5 - 50).0 + scatter(seed) * 70,
    radius: 14 + random(seed * 7) * 6,
    tint: random(seed * 5),
  })

  trees.filter(tree => tree.at.x > tunnel_x)
}

pub fn Tree.quad(self, light: Light) -> Quad {
  Quad.square(@at + light.shadow * (@radius * 0.35), @radius * 1.35 + light.pixel)
}

// A tree is a lumpy ball, lit from the side that's away from its shadow. The result is
// premultiplied.
pub fn Tree.color_at(self, place: Vec2, light: Light) -> Rgba {
  offset = (place - @at) / @radius
  lumps = noise(offset * 2.6 + @tint * 90)
  cover = light.coverage((offset.length() - 0.75 - lumps * 0.3) * @radius)
  shadow = smoothstep(1.05, 0.6, (offset - light.shadow * 0.7).length())
  sunward = saturate(0.3 - offset.dot(light.shadow) * 0.7 + lumps * 0.45)
  leaves = rgb(0.014, 0.055, 0.035).mix(rgb(0.075, 0.12, 0.025), @tint)
  color = leaves * light.sky * (0.25 + sunward * sunward * 1.5)
  black.with_alpha(shadow * 0.45).mix(color.opaque(), cover)
}
