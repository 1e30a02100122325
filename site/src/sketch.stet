// Turns a stroke of the pointer into a track, which either opens a back gate or merges smoothly
// with one of the others.
import shading { Vec2 }
import ./gates { Gate }
import ./graft { Junction }
import ./grounds
import ./path { Offset, Path }
import ./track { Gauge, Track }

pub const most_tracks = 24

// A lane joins this many meters downstream of where it arrives, so that it comes in at a slant.
const slant: F32 = 45

// Merges are at least this many meters from each other, and from the ends of their track.
const merge_gap: F32 = 50

// A lane has to end at least this many meters from the edge of any other.
const shortest: F32 = 40

// A stroke meets a track when it comes within this many meters of its edge.
const meeting_gap: F32 = 30

// A stroke opens a shut gate if it begins or ends within this many meters of it.
const gate_reach: F32 = 60

// A gate's lane is at least this many meters long.
const shortest_to_gate: F32 = 60

const smoothing = 30

pub table Refusal | advice: Str {
  too_short       | "Draw a longer lane, out into the parked cars."
  blocked         | "A lane or the road is in the way. Try another direction."
  crowded         | "There's no room for another merge there."
  too_many        | "That's as many lanes as the farmer will allow."
}

// The track whose edge is nearest to a place. `offset.away` is measured from that edge.
data Neighbor { track: Int, offset: Offset }

fn neighbor_of(place: Vec2, tracks: [Track]) -> Neighbor {
  all = List.filled_by(tracks.size, track => {
    offset = tracks[track].path.offset_of(place)
    away = offset.away - tracks[track].gauge.half_width
    Neighbor { track, offset: Offset { ..offset, away } }
  })

  all.min_by(neighbor => neighbor.offset.away) else panic("there's always a road")
}

fn clearance(place: Vec2, tracks: [Track]) -> F32 { neighbor_of(place, tracks).offset.away }

fn meets(place: Vec2, tracks: [Track]) -> Bool { clearance(place, tracks) < meeting_gap }

pub fn track_from(stroke: [Vec2], tracks: [Track], may_open_gate: Bool = true) -> Track {
  if tracks.size >= most_tracks { fail Refusal.too_many }
  if stroke.is_empty() { fail Refusal.too_short }

  lane = match (shut_gate_at(stroke[0], tracks), shut_gate_at(stroke[stroke.size - 1], tracks)) {
    (some(gate), _) if may_open_gate => gate_lane(gate, stroke, tracks)
    (_, some(gate)) if may_open_gate => gate_lane(gate, stroke.reversed(), tracks)
    else => merging_lane(stroke, tracks)
  }

  Track { ..lane, stroke }
}

fn is_at(gate: Gate, place: Vec2) -> Bool { (place - gate.at).length() <= gate_reach }

fn shut_gate_at(place: Vec2, tracks: [Track]) -> Gate? {
  Gate.all.first_where(gate => is_at(gate, place) and tracks.all(track => track.gate != gate))
}

// The stroke is followed from the gate until it's about to meet a track.
fn gate_lane(gate: Gate, stroke: [Vec2], tracks: [Track]) -> Track {
  // The lane runs straight to where the stroke leaves the gate, however that began.
  clear = stroke.find_where(point => not is_at(gate, point)) else stroke.size - 1
  corners = stroke[clear..].map(point => grounds.bounds.nearest(point))

  // Smoothing cuts corners, so it has to come before the search for what's in the way.
  var path = Path.through([gate.at] + corners, smoothing)
  if path.length < shortest_to_gate { fail Refusal.too_short }
  if path.points.find_where(point => meets(point, tracks)) is some(meeting) {
    path = Path.through(path.points[..max(meeting, 1)], 0)
    if path.length < shortest_to_gate { fail Refusal.blocked }
  }

  Track { path, gauge: :lane, gate }
}

// The stroke is followed from its tip until it meets a track. If it never does, it's carried on to
// the nearest.
fn merging_lane(stroke: [Vec2], tracks: [Track]) -> Track {
  var points = from_tip(stroke, tracks)
  if points.find_where(point => meets(point, tracks)) is some(meeting) {
    points.truncate(meeting + 1)
  }

  joining(points.reversed(), neighbor_of(points[points.size - 1], tracks), tracks)
}

// A stroke may go either way, and its tip is the end that's farther from the other tracks. If both
// ends are on tracks, the tip is where it first gets clear of them.
fn from_tip(stroke: [Vec2], tracks: [Track]) -> List<Vec2> {
  line = Path.through(stroke.map(point => grounds.bounds.nearest(point)), 0)
  is_outward = clearance(line.end(), tracks) > max(clearance(line.points[0], tracks), shortest)
  points = if is_outward { line.points.reversed() } else { line.points }
  tip = points.find_where(point => clearance(point, tracks) >= shortest) else fail Refusal.too_short
  points[tip..]
}

// `points` run from beside the neighbor out to the tip.
fn joining(points: [Vec2], neighbor: Neighbor, tracks: [Track]) -> Track {
  host = tracks[neighbor.track]
  along =
    free_place(neighbor.track, neighbor.offset.along - slant, tracks) else fail Refusal.crowded
  path = Path.through([host.path.at(along).0] + points, smoothing)
  clear = host.gauge.half_width + Gauge.lane.half_width * 0.5
  stop = path.points.first_where(point => host.path.offset_of(point).away > clear)
    else fail Refusal.too_short
  Track {
    path,
    gauge: :lane,
    stop_line: path.offset_of(stop).along,
    gate: host.gate,
    junction: Junction { track: neighbor.track, slot: host.slot_at(along) },
  }
}

// The place on a track that's nearest to `wanted` and has room for a merge, in sight.
fn free_place(track: Int, wanted: F32, tracks: [Track]) -> F32? {
  host = tracks[track]
  taken = tracks
    .filter_map(other => other.junction)
    .filter(junction => junction.track == track)
    .map(junction => host.along(junction.slot))
  List
    .filled_by(33, k => wanted + F32(k - 16) * 5)
    .filter(along => host.stop_line + merge_gap <= along <= host.path.length - merge_gap / 2)
    .filter(along => taken.all(other => (other - along).abs() >= merge_gap))
    .filter(along => grounds.bounds.has(host.path.at(along).0))
    .min_by(along => (along - wanted).abs())
}
