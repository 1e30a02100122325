// Where the moving cars are drawn. The rules only give each car a place in a queue. Here the queue
// is cut into ranks, and each rank is dealt among three strands that are plaited along the track.
// Cars from the same field sit together, so each field is a stripe that's as thick as its share of
// the traffic.
import math { tau }
import shading { Vec2, direction, exp, saturate }
import ./grounds { Spot }
import ./lane { Car, Lane }
import ./night { Night }
import ./track { Track, approach_slots, rank_length }

const strands = 3

// A strand crosses the track and comes back in this many times the track's width.
const widths_per_wave: F32 = 3.6

// Cars drive this many meters apart, side to side.
const file_width: F32 = 2.7

// Cars keep this many meters back from a merge, so that they can be seen to cross it in turn.
const merge_margin: F32 = 4

// A car is drawn a little behind its true place, which smooths its stops and starts. It's late by
// about this many ticks, or by this many slots if that's less, so that it never cuts a corner.
const lag_ticks: F32 = 50
const lag_slots: F32 = 6

// `facing` is one meter long. `lift` is 1 where the car's strand passes over another, and -1 where
// it passes under.
pub data Pose { car: i32, at: Vec2, facing: Vec2, lift: F32 }

data Goal { at: Vec2, heading: Vec2, lift: F32 = 1 }

// Where a car was last drawn, and the slot and the seat in its rank that it had then.
data Rider { at: Vec2, slot: Int? = none, seat: Int = 0 }

// `riders` has an entry for every car, and `moving` for each that's in a lane.
pub type Braid { riders: List<Rider>, pub readonly moving: List<Pose> = [] }

pub fn Braid.new(spots: [Spot]) -> Braid {
  Braid { riders: spots.map(spot => Rider { at: spot.at }) }
}

// Moves the cars toward where they belong, after this many ticks have passed.
pub fn Braid.follow(edit self, night: Night, spots: [Spot], ticks: F32) {
  @moving.clear()
  @follow_lane(night.traffic.road, night, spots, ticks)
}

fn Braid.follow_lane(edit self, lane: Lane, night: Night, spots: [Spot], ticks: F32) {
  track = night.tracks[lane.track]
  stretch = Stretch(lane, track)
  @seat_ranks(lane, track.gauge.rank_size, night.homes)
  for k in 0..lane.queue.size {
    driver = lane.queue[k]
    slot = max(k, driver.due - night.traffic.now)
    goal = if slot < stretch.slots {
      rank_slot = slot - (lane.passed + k) % track.gauge.rank_size
      weave(track, stretch.along(rank_slot), @riders[driver.car].seat)
    } else {
      cross_grass(spots[driver.car].at, track.tip(), F32(slot - stretch.slots) / approach_slots)
    }

    @steer(driver.car, slot, lane.length, goal, ticks)
  }

  if lane.source is :merge(merge) {
    @follow_lane(merge.main, night, spots, ticks)
    @follow_lane(merge.side, night, spots, ticks)
  }
}

// A car that's far from its goal, as when it crosses a merge, points toward it.
fn Braid.steer(edit self, car: Car, slot: Int, lane_length: Int, goal: Goal, ticks: F32) {
  edit rider = @riders[car]
  slots_gained = match rider.slot {
    none => 0
    some(before) if before >= slot => before - slot
    some(_) => max(lane_length - slot, 0)  // It has just crossed a merge.
  }

  rider.at = goal.at.mix(rider.at, exp(-ticks / lag_ticks - F32(slots_gained) / lag_slots))
  rider.slot = slot
  facing = (goal.at - rider.at + goal.heading * 6).normalize_or_zero()
  @moving.push(Pose { car: i32(car), at: rider.at, facing, lift: goal.lift })
}

// Seats each rank in the order of the cars' homes. A rank that has begun to leave keeps its seats.
fn Braid.seat_ranks(edit self, lane: Lane, rank_size: Int, homes: [i32]) {
  var first = (-lane.passed).floor_mod(rank_size)
  while first < lane.queue.size {
    rank = List.filled_by(min(rank_size, lane.queue.size - first), k => lane.queue[first + k].car)
    for seat, car in rank.sorted_by(car => homes[car]) { @riders[car].seat = seat }
    first += rank_size
  }
}

// The part of a track that one lane's ranks are spread over. `slots` leaves out any on the grass.
data Stretch { slots: Int, front: F32, meters_per_slot: F32 }

fn Stretch.new(lane: Lane, track: Track) -> Stretch {
  slots = min(lane.length, track.tip_slot() - lane.start)
  mouth = track.along(lane.start) + merge_margin
  back = track.along(lane.start + slots) - merge_margin

  // The rank that's leaving has a negative slot, and needs room too.
  meters_per_slot = (back - mouth) / F32(slots + track.gauge.rank_size)
  Stretch { slots, front: mouth + F32(track.gauge.rank_size) * meters_per_slot, meters_per_slot }
}

fn Stretch.along(self, slot: Int) -> F32 { @front + F32(slot) * @meters_per_slot }

// The place for a seat of the rank that's this far along a track. A rank has two rows in each
// strand.
fn weave(track: Track, along: F32, seat: Int) -> Goal {
  strand_size = track.gauge.rank_size / strands
  (strand, file, row) = (seat / strand_size, seat % strand_size / 2, seat % 2)
  strand_width = F32(strand_size / 2) * file_width
  row_along = along + (F32(row) - 0.5) * rank_length / 2

  reach = track.gauge.half_width - 1 - strand_width / 2
  wavelength = widths_per_wave * 2 * track.gauge.half_width
  wave = direction(F32(tau) * (F32(strand) / strands + row_along / wavelength))
  (center, upstream) = track.path.at(row_along)
  aside = upstream.perpendicular()
  heading = -(upstream + aside * (wave.x * reach * F32(tau) / wavelength)).normalize_or_zero()
  in_strand = (F32(file) + 0.5) * file_width - strand_width / 2
  Goal {
    at: center + aside * (wave.y * reach) - heading.perpendicular() * in_strand,
    heading,
    lift: 2 * wave.x * wave.y,
  }
}

// A car swirls in from its spot to the tip, as `remaining` goes from 1 to 0. The square root keeps
// the cars from bunching up as they close in.
fn cross_grass(spot: Vec2, tip: Vec2, remaining: F32) -> Goal {
  distance = saturate(remaining).sqrt()
  outward = (spot - tip).rotate(direction((1 - distance).powi(2) * 2))
  inward = -outward.normalize_or_zero()
  Goal {
    at: tip + outward * distance,
    heading: inward.rotate(direction(-2 * distance * (1 - distance))),
  }
}
