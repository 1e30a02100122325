// The grass, which is colored by how long each spot waited once its car has gone.
import gpu
import graphics { Fragment, Frame, RenderPass, Texture }
import shading {
  Camera2d, Quad, Rgb, Vec2, abs, fract, noise, rgb, saturate, smoothstep, transparent, vec2,
}
import ./colors
import ./crowd
import ./grounds { Spot }
import ./light { Light, box_distance }
import ./night { still_parked, ticks_per_hour }

// Each spot's wait spreads this many meters, which fills in the aisles.
const spread: F32 = 8

// The grass is dimmer than its key, so that the traffic stands out against it.
const brightness: F32 = 0.6

const contours_per_hour: F32 = 4

// A map of the grounds, in which each spot adds a soft blob. Blue is the weight of all the spots,
// green is that of the empty ones, and red is green times their waits in hours.
pub fn map_waits(edit frame: Frame, spots: gpu.Buffer<Spot>, waits: gpu.Buffer<i32>) -> Texture {
  frame.render_to_texture(900, 460, transparent, (edit pass) => {
    pass.camera = Camera2d { top_left: grounds.bounds.low, size: grounds.bounds.size() }
    crowd.draw(
      edit pass,
      spots.size,
      :sum,
      car => {
        (at, wait) = ((try spots.items().get(car)).at, try waits.items().get(car))
        blob = if wait == still_parked {
          rgb(0, 0, 1)
        } else {
          rgb(F32(wait) / ticks_per_hour, 1, 1)
        }

        (Quad.square(at, spread), (at, blob))
      },
      (place, (at, blob)) => (blob * smoothstep(spread, 0, (place - at).length())).opaque(),
    )
  })
}

pub fn color_at(pixel: Fragment, map: Texture, light: Light) -> Rgb {
  at = pixel.position_2d()
  weights = map.sample((at - grounds.bounds.low) / grounds.bounds.size())
  hours = weights.r / max(weights.g, 0.001)
  emptied = smoothstep(0.2, 0.6, weights.g / max(weights.b, 1))

  growth = tufts(at, light)
  trodden = 1 - 0.45 * smoothstep(0, 1, weights.b)
  meadow = rgb(0.014, 0.04, 0.026).mix(rgb(0.05, 0.085, 0.03), growth) * light.sky * trodden
  stained = colors.of_wait(hours) * (brightness * (0.75 + growth * 0.5))
  meadow.mix(stained * (1 - 0.45 * contour(pixel, hours * contours_per_hour)), emptied)
}

// Noise at three scales. Rotating by a long vector also scales, and hides the noise's grid.
fn tufts(at: Vec2, light: Light) -> F32 {
  fine = (noise(at.rotate(vec2(1.3, 0.8))) - 0.5) * light.shows(0.8)
  noise(at * 0.008) * 0.6 + noise(at.rotate(vec2(0.04, 0.03))) * 0.3 + fine * 0.25
}

// A line wherever `level` is a whole number above 0. Lines that are too close to tell apart fade.
fn contour(pixel: Fragment, level: F32) -> F32 {
  per_pixel = max(pixel.derivative(_ => level).length(), 0.0001)
  pixels_away = abs(fract(level + 0.5) - 0.5) / per_pixel
  saturate(1.2 - pixels_away) * smoothstep(0.5, 0.15, per_pixel) * smoothstep(0.4, 0.6, level)
}

// From close by, each car has left a pale patch, in the color of its own wait.
pub fn draw_patches(
  edit pass: RenderPass,
  spots: gpu.Buffer<Spot>,
  waits: gpu.Buffer<i32>,
  light: Light,
) {
  crowd.draw(
    edit pass,
    spots.size,
    :alpha,
    car => {
      (spot, wait) = (try spots.items().get(car), try waits.items().get(car))
      if wait == still_parked or light.shows(2) == 0 { return none }
      quad = Quad {
        center: spot.at,
        across: spot.facing * 3,
        down: spot.facing.perpendicular() * 2,
      }

      (quad, (spot.at, spot.facing, colors.of_wait(F32(wait) / ticks_per_hour)))
    },
    (place, (at, facing, color)) => {
      local = vec2((place - at).dot(facing), (place - at).cross(facing))
      cover = light.coverage(box_distance(local, vec2(2.2, 1), 0.7))
      (color * brightness * 1.4).with_alpha(cover * light.shows(2) * 0.6)
    },
  )
}
