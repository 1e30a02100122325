// What the tracks look like.
import shading { Quad, Rgb, Rgba, Vec2, abs, fract, gray, rgb, saturate }
import ./colors
import ./light { Light }
import ./sketch
import ./track { Track }

const asphalt = rgb(0.012, 0.013, 0.018)
const verge_width: F32 = 1.8

// A short stroke with round ends, which starts `along` meters from its track's mouth.
pub data Patch {
  from: Vec2,
  to: Vec2,
  radius: F32,
  color: Rgb,
  along: F32 = 0,
  is_paved: Bool = false,
}

// All the verges come first, so that the paving covers them wherever two tracks join.
pub fn patches(tracks: [Track]) -> List<Patch> {
  var verges = List<Patch>(), paving = List<Patch>()
  for number, track in reverse tracks {
    for patch in paving_of(track) {
      paving.push(patch)
      color = colors.of_track(number) * 0.4
      verges.push(Patch { ..patch, radius: patch.radius + verge_width, color, is_paved: false })
    }
  }

  verges + paving
}

// A stroke that's still being drawn, as the lane that it would make, or else as a plain line.
pub fn sketch_patches(stroke: [Vec2], tracks: [Track]) -> List<Patch> {
  lane = sketch.track_from(stroke, tracks) catch _ { return line(stroke, 3, gray(0.8)) }
  line(lane.path.points, lane.gauge.half_width + verge_width, colors.of_track(tracks.size))
    + paving_of(lane)
}

fn line(points: [Vec2], radius: F32, color: Rgb) -> List<Patch> {
  List.filled_by(max(points.size - 1, 0), k => Patch {
    from: points[k],
    to: points[k + 1],
    radius,
    color,
  })
}

fn paving_of(track: Track) -> List<Patch> {
  count = track.path.points.size / 2
  step = track.path.length / F32(count)
  List.filled_by(count, k => Patch {
    from: track.path.at(F32(k) * step).0,
    to: track.path.at(F32(k + 1) * step).0,
    radius: track.gauge.half_width,
    along: F32(k) * step,
    color: asphalt,
    is_paved: true,
  })
}

pub fn Patch.quad(self, light: Light) -> Quad { Quad.stroke(@from, @to, @radius + light.pixel) }

pub fn Patch.color_at(self, place: Vec2, light: Light) -> Rgba {
  (span, offset) = (@to - @from, place - @from)
  outside = (offset - span * saturate(offset.dot(span) / span.length_squared())).length() - @radius

  // Faint chevrons point the way out.
  upstream = span.normalize_or_zero()
  aside = abs(offset.cross(upstream))
  from_chevron = abs(fract((@along + offset.dot(upstream) - aside) / 30) - 0.5) * 30
  chevron = light.coverage(max(from_chevron - 1, aside - @radius * 0.45))
  color = if @is_paved { @color * (1 + chevron * 2.5) } else { @color }
  color.with_alpha(light.coverage(outside))
}
