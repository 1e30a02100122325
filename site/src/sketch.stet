// Turns a stroke of the pointer into a track that merges smoothly with one of the others.
import shading { Vec2 }
import ./graft { Junction }
import ./grounds
import ./path { Offset, Path }
import ./track { Gauge, Track }

pub const most_tracks = 24

// A lane joins this many meters downstream of where it arrives, so that it comes in at a slant.
const slant: F32 = 45

// Merges are at least this many meters from each other, and from the ends of their track.
const merge_gap: F32 = 50

// A lane has to end at least this many meters from the edge of any other.
const shortest: F32 = 40

pub table Refusal | advice: Str {
  too_short       | "Draw a longer lane, out into the parked cars."
  crowded         | "There's no room for another merge there."
  too_many        | "That's as many lanes as the farmer will allow."
}

// The track whose edge is nearest to a place. `offset.away` is measured from that edge.
data Neighbor { track: Int, offset: Offset }

fn neighbor_of(place: Vec2, tracks: [Track]) -> Neighbor {
  all = List.filled_by(tracks.size, track => {
    offset = tracks[track].path.offset_of(place)
    away = offset.away - tracks[track].gauge.half_width
    Neighbor { track, offset: Offset { ..offset, away } }
  })

  all.min_by(neighbor => neighbor.offset.away) else panic("there's always a road")
}

// The stroke may go either way. Its end that's farther from the other tracks becomes the tip, and
// from there it's followed until it meets one. If it never does, it's carried on to the nearest.
pub fn track_from(stroke: [Vec2], tracks: [Track]) -> Track {
  if tracks.size >= most_tracks { fail Refusal.too_many }
  if stroke.is_empty() { fail Refusal.too_short }

  var points = Path.through(stroke.map(point => grounds.bounds.nearest(point)), 0).points
  clearance = neighbor_of(points[0], tracks).offset.away
  last_clearance = neighbor_of(points[points.size - 1], tracks).offset.away
  if max(clearance, last_clearance) < shortest { fail Refusal.too_short }
  if last_clearance > clearance { points.reverse() }

  if points.find_where(point => neighbor_of(point, tracks).offset.away < 30) is some(meeting) {
    points.truncate(meeting + 1)
  }

  joining(points.reversed(), neighbor_of(points[points.size - 1], tracks), tracks)
}

// `points` run from beside the neighbor out to the tip.
fn joining(points: [Vec2], neighbor: Neighbor, tracks: [Track]) -> Track {
  host = tracks[neighbor.track]
  along =
    free_place(neighbor.track, neighbor.offset.along - slant, tracks) else fail Refusal.crowded
  path = Path.through([host.path.at(along).0] + points, 30)
  clear = host.gauge.half_width + Gauge.lane.half_width * 0.5
  stop = path.points.first_where(point => host.path.offset_of(point).away > clear)
    else fail Refusal.too_short
  Track {
    path,
    gauge: :lane,
    stop_line: path.offset_of(stop).along,
    junction: Junction { track: neighbor.track, slot: host.slot_at(along) },
  }
}

// The place on a track that's nearest to `wanted` and has room for a merge.
fn free_place(track: Int, wanted: F32, tracks: [Track]) -> F32? {
  host = tracks[track]
  taken = tracks
    .filter_map(other => other.junction)
    .filter(junction => junction.track == track)
    .map(junction => host.along(junction.slot))
  List
    .filled_by(33, k => wanted + F32(k - 16) * 5)
    .filter(along => host.stop_line + merge_gap <= along <= host.path.length - merge_gap / 2)
    .filter(along => taken.all(other => (other - along).abs() >= merge_gap))
    .min_by(along => (along - wanted).abs())
}
