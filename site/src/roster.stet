// Says where each moving car belongs. The rules only give a car a place in a queue. Here the queue
// is cut into ranks, in which cars from the same field sit together. So each field is a stripe in
// the plait, which is as thick as its share of the traffic.
import ./colors
import ./lane { Lane }
import ./night { Night }
import ./sketch { most_tracks }
import ./track { Track }

// Cars keep this many meters back from a merge, so that they can be seen to cross it in turn.
const merge_margin: F32 = 4

// This stands for the place of a car that's still parked, or has gone.
pub const nowhere: F32 = -1

// For each car, these have the number of its lane, its seat in its rank, and how far that rank is
// along its track. A car on the grass is one meter past the tip for each slot that it has to go.
// They're separate lists of numbers, since those are quickest to send to the GPU.
pub type Roster {
  pub readonly lanes: List<i32>,
  pub readonly seats: List<i32>,
  pub readonly places: List<F32>,
}

pub fn Roster.new(car_count: Size) -> Roster {
  Roster {
    lanes: List.filled(car_count, -1),
    seats: List.filled(car_count, 0),
    places: List.filled(car_count, nowhere),
  }
}

fn number_of(lane: Lane) -> i32 { i32(lane.start * most_tracks + lane.track) }

pub fn track_of(lane_number: i32) -> i32 { lane_number % most_tracks }

pub fn Roster.update(edit self, night: Night) {
  @places.fill(nowhere)
  for exit in night.traffic.exits { @add_lane(exit.lane, night) }
}

fn Roster.add_lane(edit self, lane: Lane, night: Night) {
  track = night.tracks[lane.track]
  (stretch, rank_size) = (Stretch(lane, track), track.gauge.rank_size)

  // The first rank may have begun to leave, and the last may not be full yet.
  var first = -(lane.passed % rank_size)
  while max(first, 0) < lane.queue.size {
    (from, to) = (max(first, 0), min(first + rank_size, lane.queue.size))
    if @lanes[lane.queue[to - 1].car] != number_of(lane) { @seat_rank(lane, from, to, night.homes) }
    rank_place = stretch.along(slot_of(lane, from, night) - (from - first))
    for k in from..to {
      past_tip = slot_of(lane, k, night) - stretch.slots
      is_on_grass = past_tip >= 0 and lane.source is :field(_)
      @places[lane.queue[k].car] = if is_on_grass {
        track.path.length + F32(past_tip + 1)
      } else {
        rank_place
      }
    }

    first += rank_size
  }

  if lane.source is :merge(merge) {
    @add_lane(merge.main, night)
    @add_lane(merge.side, night)
  }
}

// A car is as far back as the cars in front of it, or as its own speed, keeps it.
fn slot_of(lane: Lane, k: Int, night: Night) -> Int {
  max(k, lane.queue[k].due - night.traffic.now)
}

// Seats a part of the queue in the order of a rainbow, so that thin stripes don't blur to gray.
fn Roster.seat_rank(edit self, lane: Lane, from: Int, to: Int, homes: [i32]) {
  cars = List.filled_by(to - from, k => lane.queue[from + k].car)
  for seat, car in cars.sorted_by(car => colors.hue_of(homes[car])) {
    (@lanes[car], @seats[car]) = (number_of(lane), i32(seat))
  }
}

// The part of a track that one lane's ranks are spread over. `slots` leaves out any on the grass.
data Stretch { slots: Int, front: F32, meters_per_slot: F32 }

fn Stretch.new(lane: Lane, track: Track) -> Stretch {
  slots = min(lane.length, track.tip_slot() - lane.start)
  mouth = track.along(lane.start) + merge_margin
  back = track.along(lane.start + slots) - merge_margin

  // The rank that's leaving has a negative slot, and needs room too.
  meters_per_slot = (back - mouth) / F32(slots + track.gauge.rank_size)
  Stretch { slots, front: mouth + F32(track.gauge.rank_size) * meters_per_slot, meters_per_slot }
}

fn Stretch.along(self, slot: Int) -> F32 { @front + F32(slot) * @meters_per_slot }
