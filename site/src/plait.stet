// The shape of the braid. A rank of cars is dealt among three strands, which are plaited along the
// track, and it has two rows in each. All of this but `routes` runs on the GPU.
import math { tau }
import shading { Vec2, direction, floor, saturate }
import ./track { Track, approach_slots, rank_length }

const strands = 3

// A strand crosses the track and comes back in this many times the track's width.
const widths_per_wave: F32 = 3.6

// Cars drive this many meters apart, side to side.
const file_width: F32 = 2.7

// Where a car belongs. `lift` is 1 where its strand passes over another, and -1 where it's under.
pub data Goal { at: Vec2, heading: Vec2, lift: F32 = 1 }

// A track as the GPU sees it. Its path is `steps` long, from point `first` of a list that all the
// tracks share. Each of its strands is `files` cars wide.
pub data Route { first: i32, steps: F32, length: F32, tip: Vec2, half_width: F32, files: F32 }

pub fn routes(tracks: [Track]) -> (List<Route>, List<Vec2>) {
  var all = List<Route>(), points = List<Vec2>()
  for track in tracks {
    all.push(Route {
      first: i32(points.size),
      steps: F32(track.path.points.size - 1),
      length: track.path.length,
      tip: track.tip(),
      half_width: track.gauge.half_width,
      files: F32(track.gauge.rank_size / strands / 2),
    })

    points.extend(track.path.points)
  }

  (all, points)
}

// The goal of a car from this spot, given its place and its seat in the roster.
pub fn Route.goal(self, points: [Vec2], spot: Vec2, place: F32, seat: i32) -> Goal? {
  if place > @length {
    return cross_grass(spot, @tip, (place - @length) / approach_slots)
  }

  // Neighboring seats are one behind the other, so a run of them makes a stripe along the strand.
  (pair, row) = (F32(seat / 2), F32(seat % 2))
  strand = floor((pair + 0.5) / @files)
  middle = try @strand_at(points, strand, place + (row - 0.5) * rank_length / 2)
  aside = (pair - strand * @files - (@files - 1) / 2) * file_width
  Goal { ..middle, at: middle.at - middle.heading.perpendicular() * aside }
}

// A strand swings from side to side, and rises and falls twice as often as it swings.
fn Route.strand_at(self, points: [Vec2], strand: F32, along: F32) -> Goal? {
  wavelength = widths_per_wave * 2 * @half_width
  wave = direction(F32(tau) * (strand / strands + along / wavelength))
  (center, upstream) = try @path_at(points, along)
  swing = upstream.perpendicular() * (@half_width - 1 - @files * file_width / 2)
  Goal {
    at: center + swing * wave.y,
    heading: -(upstream + swing * (wave.x * F32(tau) / wavelength)).normalize_or_zero(),
    lift: 2 * wave.x * wave.y,
  }
}

fn Route.path_at(self, points: [Vec2], along: F32) -> (Vec2, Vec2)? {
  steps = along / @length * @steps
  whole = max(min(floor(steps), @steps - 1), 0)
  k = @first +% i32(whole.to_int_clamped(0, 1_000_000))
  (from, to) = (try points.get(k), try points.get(k +% 1))
  (from.mix(to, steps - whole), (to - from).normalize_or_zero())
}

// A car swirls in from its spot to the tip, as `remaining` goes from 1 to 0. The square root keeps
// the cars from bunching up as they close in.
fn cross_grass(spot: Vec2, tip: Vec2, remaining: F32) -> Goal {
  distance = saturate(remaining).sqrt()
  outward = (spot - tip).rotate(direction((1 - distance) * (1 - distance) * 2))
  veer = outward.perpendicular() * (2 * distance * (1 - distance))
  Goal { at: tip + outward * distance, heading: (veer - outward).normalize_or_zero() }
}
