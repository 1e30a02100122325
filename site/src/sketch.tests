import shading { vec2 }
import ./helpers { Across, Down }
import ./plans

// A straight road, whose gate is at the left.
fn road() -> Track {
  Track { path: Path.through([vec2(0, 400), vec2(1200, 400)], 0), gauge: :road }
}

fn mouth(track: Track) -> Vec2 { track.path.points[0] }

fn is_near(a: Vec2, b: Vec2) -> Bool { (a - b).length() < 4 }

test "a lane joins a little downstream of its stroke, whichever way that was drawn" {
  stroke = each([vec2(600, 100), vec2(600, 400)], [vec2(600, 400), vec2(600, 100)])
  lane = track_from(stroke, [road()])
  expect is_near(lane.tip(), vec2(600, 100)) and is_near(mouth(lane), vec2(555, 400))
  expect lane.junction == Junction { track: 0, slot: 1110 }
  expect 370 < lane.path.at(lane.stop_line).0.y < 375
}

test "a stroke that stops short is carried on, and one that goes too far is cut off" {
  end = each(vec2(600, 100), vec2(600, 200), vec2(600, 600))
  lane = track_from([vec2(600, 100), end], [road()])
  expect is_near(mouth(lane), vec2(555, 400)) and lane.path.points.all(point => point.y <= 400)
}

test "a lane joins the first track that it meets" {
  first = track_from([vec2(600, 100), vec2(600, 400)], [road()])
  second = track_from([vec2(900, 200), vec2(500, 200)], [road(), first])
  expect second.junction?.track == 1
}

test "a stroke from one track to another makes a lane that joins the second" {
  first = track_from([vec2(600, 100), vec2(600, 400)], [road()])
  second = track_from([vec2(600, 200), vec2(900, 200), vec2(900, 400)], [road(), first])
  expect second.junction?.track == 0 and 645 < second.tip().x < 660
}

test "merges keep apart, until there's no room for more" {
  var tracks: List<Track> = [road(), track_from([vec2(600, 100), vec2(600, 400)], [road()])]
  tracks.push(track_from([vec2(600, 700), vec2(600, 400)], tracks))
  expect is_near(mouth(tracks[2]), vec2(505, 400))

  stub = Track { path: Path.through([vec2(0, 400), vec2(60, 400)], 0), gauge: :road }
  expect track_from([vec2(30, 100)], [stub]) fails Refusal.crowded
}

expect track_from([vec2(600, 380), vec2(700, 430)], [road()]) fails Refusal.too_short
expect track_from([], [road()]) fails Refusal.too_short
expect track_from([vec2(600, 100)], List.filled(24, road())) fails Refusal.too_many

test "a stroke that begins or ends at a shut gate is its lane, and has no merge" {
  (near, far) = (Gate.north.at + each(vec2(0, 0), vec2(60, 0), vec2(0, -60)), vec2(700, 250))
  lane = track_from([near, far], [road()])
  expect (lane.gate, lane.junction) == (:north, none)
  expect mouth(lane) == Gate.north.at and lane.tip() == far
  expect track_from([far, near], [road()]).path == lane.path
}

test "a stroke that's farther from a gate, or only passes it, merges" {
  stroke = each([vec2(821, 35), vec2(821, 200)], [vec2(600, 35), vec2(900, 35)])
  lane = track_from(stroke, [road()])
  expect lane.gate == :main and lane.junction?.track == 0
}

test "between two shut gates a stroke opens the first, and from an open one it opens the other" {
  (first, second) = each((Gate.west, Gate.north), (Gate.north, Gate.west))
  expect track_from([first.at, second.at], [road()]).gate == first

  open = track_from([first.at, first.at - first.outward * 100], [road()])
  lane = track_from([first.at, vec2(400, 200), second.at], [road(), open])
  expect (lane.gate, lane.junction) == (second, none)
}

// The lane runs across the way from the north gate to the road.
fn road_and_lane_at(y: F32) -> List<Track> {
  [road(), track_from([vec2(600, y), vec2(1000, y), vec2(1000, 400)], [road()])]
}

test "a gate's lane stops short of the first track in its way" {
  stroke = [Gate.north.at, vec2(760, 900)]
  lane = track_from(stroke, [road()])
  expect lane.junction is none and 344 <= lane.tip().y <= 350
  expect 153 <= track_from(stroke, road_and_lane_at(200)).tip().y <= 159
  expect track_from(stroke, road_and_lane_at(130)) fails Refusal.blocked
}

test "a lane that joins a gate's lane leads to that gate" {
  first = track_from([Gate.north.at, vec2(760, 250)], [road()])
  second = track_from([vec2(1000, 200), vec2(760, 200)], [road(), first])
  expect second.gate == :north and second.junction?.track == 1
}

expect track_from([Gate.west.at], [road()]) fails Refusal.too_short
expect track_from([Gate.west.at, vec2(9, 250)], [road()]) fails Refusal.too_short
expect track_from([Gate.west.at, vec2(10, 250)], [road()]).gate == :west
expect track_from([Gate.west.at, vec2(150, 250)], List.filled(24, road())) fails Refusal.too_many

test "however it's scribbled, a gate's lane is long enough and touches no other" (
  gate: Gate,
  corners: List<(Across, Down)>,
) {
  tracks: List<Track> = [road(), track_from([vec2(600, 100), vec2(600, 400)], [road()])]
  if gate == :main { return }
  stroke = [gate.at] + corners.map(((x, y)) => vec2(F32(x), F32(y)))
  lane = track_from(stroke, tracks) catch refusal {
    expect refusal == :too_short
    return
  }

  expect (lane.gate, lane.junction) == (gate, none) and lane.path.length >= 60
  expect lane.path.points.all(point => clearance(point, tracks) > 25)
}

// What a stroke is told, which is none if it makes a lane.
fn advice_for(stroke: [Vec2], tracks: [Track]) -> Text? {
  _ = track_from(stroke, tracks) catch refusal { return refusal.advice }
  none
}

const be_longer = "Draw a longer lane, out into the parked cars."
const go_elsewhere = "A lane or the road is in the way. Try another direction."

type Step = Int where -15 <= it <= 15

test "a gate's stroke is told to be longer just if it would be with nothing in its way" (
  gate: Gate,
  lane_at: (Step, Step),
  corners: List<(Step, Step)>,
) {
  if gate == :main { return }
  near_gate = ([lane_at] + corners).map(((x, y)) => gate.at + vec2(F32(x), F32(y)) * 10)
  stroke = [gate.at] + near_gate[1..]
  far_road = Track { path: Path.through([vec2(0, 2000), vec2(1200, 2000)], 0), gauge: :road }
  lane = Track { path: Path.through([near_gate[0], vec2(600, 400)], 0), gauge: :lane }
  advice = advice_for(stroke, [far_road, lane])
  if advice_for(stroke, [far_road]) == be_longer {
    expect advice == be_longer
  } else {
    expect advice is none or advice == go_elsewhere
  }
}

// The number was taken from the page as it was when it had one refusal for both.
test "the strokes from a gate that are refused are those that always were" {
  road = grounds.Grounds().road
  var refused = 0, fingerprint = 0
  for plan in [plans.Plan.fishbone, :delta, :bare] {
    tracks = plan.tracks(road)
    for gate in [Gate.west, :north, :east] {
      for x in -200..=200 by 20 {
        for y in -200..=200 by 20 {
          is_refused = advice_for([gate.at, gate.at + vec2(F32(x), F32(y))], tracks) is not none
          if is_refused { refused += 1 }
          fingerprint = (fingerprint * 31 + refused) % 1_000_000_007
        }
      }
    }
  }

  expect (refused, fingerprint) == (622, 607_286_148)
}
