// Where the moving cars are drawn. The rules only give each car a place in a queue. Here the queue
// is cut into ranks, and each rank is a flat ring of cars that turns as it moves along. Cars from
// the same field sit together in their ring, so they weave across the lane as a strand, which is
// as thick as their share of the traffic.
import math { tau }
import shading { Vec2, clamp, direction, saturate }
import ./grounds { Spot }
import ./lane { Lane }
import ./night { Night }
import ./track { Track, approach_slots, rank_length }

// A ring turns once while it moves this many times the width of its track.
const widths_per_turn: F32 = 4

// Cars keep this many meters back from a merge, so that they can be seen to cross it in turn.
const merge_margin: F32 = 4

// `facing` is one meter long.
pub data Pose { car: i32, at: Vec2, facing: Vec2 }

// `places` and `seats` have an entry for every car, and `moving` for each that's in a lane.
pub type Braid { places: List<Vec2>, seats: List<i32>, pub readonly moving: List<Pose> = [] }

pub fn Braid.new(spots: [Spot]) -> Braid {
  Braid { places: spots.map(spot => spot.at), seats: List.filled(spots.size, 0) }
}

// Moves each car this share of the way to where it belongs.
pub fn Braid.follow(edit self, night: Night, spots: [Spot], share: F32) {
  @moving.clear()
  @follow_lane(night.traffic.road, night, spots, share)
}

fn Braid.follow_lane(edit self, lane: Lane, night: Night, spots: [Spot], share: F32) {
  track = night.tracks[lane.track]
  stretch = Stretch(lane, track)
  @seat_ranks(lane, track.gauge.rank_size, night.homes)
  for k in 0..lane.queue.size {
    driver = lane.queue[k]
    slot = max(k, driver.due - night.traffic.now)
    (goal, heading) = if slot < stretch.slots {
      rank_slot = slot - (lane.passed + k) % track.gauge.rank_size
      weave(track, stretch.along(rank_slot), @seats[driver.car])
    } else {
      cross_grass(spots[driver.car].at, track.tip(), F32(slot - stretch.slots) / approach_slots)
    }

    at = @places[driver.car].mix(goal, share)
    @places[driver.car] = at
    @moving.push(Pose {
      car: i32(driver.car),
      at,
      facing: (goal - at + heading * 6).normalize_or_zero(),
    })
  }

  if lane.source is :merge(merge) {
    @follow_lane(merge.main, night, spots, share)
    @follow_lane(merge.side, night, spots, share)
  }
}

// Sorts each rank into its ring by the cars' homes. A rank that has begun to leave keeps its seats.
fn Braid.seat_ranks(edit self, lane: Lane, rank_size: Int, homes: [i32]) {
  var first = (-lane.passed).floor_mod(rank_size)
  while first < lane.queue.size {
    rank = List.filled_by(min(rank_size, lane.queue.size - first), k => lane.queue[first + k].car)
    for seat, car in rank.sorted_by(car => homes[car]) { @seats[car] = i32(seat) }
    first += rank_size
  }
}

// The part of a track that one lane's ranks are spread over. `slots` leaves out any on the grass.
data Stretch { slots: Int, front: F32, meters_per_slot: F32 }

fn Stretch.new(lane: Lane, track: Track) -> Stretch {
  slots = min(lane.length, track.tip_slot() - lane.start)
  mouth = track.along(lane.start) + merge_margin
  back = track.along(lane.start + slots) - merge_margin

  // The rank that's leaving has a negative slot, and needs room too.
  meters_per_slot = (back - mouth) / F32(slots + track.gauge.rank_size)
  Stretch { slots, front: mouth + F32(track.gauge.rank_size) * meters_per_slot, meters_per_slot }
}

fn Stretch.along(self, slot: Int) -> F32 { @front + F32(slot) * @meters_per_slot }

// The place and heading of a seat in the ring that's this far along a track. The ring's two halves
// cross the track in opposite directions, one behind the other, so that they don't collide.
fn weave(track: Track, along: F32, seat: i32) -> (Vec2, Vec2) {
  reach = track.gauge.half_width - 2.5
  wavelength = widths_per_turn * 2 * track.gauge.half_width
  turn = direction(F32(tau) * (F32(seat) / F32(track.gauge.rank_size) + along / wavelength))
  half = clamp(turn.x * 3, -1, 1)

  // A zigzag with round corners spaces the cars more evenly than a sine would.
  sideways = (turn.y * 0.97).asin() / 1.33 * reach
  (center, upstream) = track.path.at(along + half * rank_length / 4)
  drift = upstream.perpendicular() * (half * 4 * reach / wavelength)
  (center + upstream.perpendicular() * sideways, -upstream - drift)
}

// A car swirls in from its spot to the tip, as `remaining` goes from 1 to 0. The square root keeps
// the cars from bunching up as they close in.
fn cross_grass(spot: Vec2, tip: Vec2, remaining: F32) -> (Vec2, Vec2) {
  distance = saturate(remaining).sqrt()
  outward = (spot - tip).rotate(direction((1 - distance).powi(2) * 2))
  inward = -outward.normalize_or_zero()
  (tip + outward * distance, inward.rotate(direction(-2 * distance * (1 - distance))))
}
