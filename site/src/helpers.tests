// What the tests of the rules share: ranges to draw numbers from, and small trees of lanes.
import ./lane { Car, Lane, Merge }
import ./zipper { Ratio, Zipper }

// There are as many of these as there are turns on a slider.
pub type Few = Int where 1 <= it <= 16

// These cover the grounds, and some of the country round them, in meters.
pub type Across = Int where -200 <= it <= 1900
pub type Down = Int where -100 <= it <= 1100

// A lane of three slots, whose field holds the cars from `first` up, which leave in that order.
pub fn field_lane(first: Car, count: Int) -> Lane {
  parked = List.filled_by(count, k => first + count - 1 - k)
  Lane { track: first, start: 0, length: 3, source: :field(parked) }
}

pub fn merged(take main: Lane, take side: Lane, ratio: Ratio = zipper.one_for_one) -> Lane {
  merge = Merge { zipper: Zipper(ratio), main, side }
  Lane { track: merge.main.track, start: 0, length: 3, source: :merge(merge) }
}

// The cars that come out of the lane in this many ticks, in order.
pub fn drain(take road: Lane, ticks: Int) -> List<Car> {
  var lane = road, out = List<Car>(), pulled_out = List<Car>()
  for now in 0..ticks {
    if lane.let_out(now) is some(car) { out.push(car) }
    lane.advance(now, edit pulled_out)
  }

  out
}

pub fn cars_in_lanes(lane: Lane) -> List<Car> {
  here = lane.queue.map(driver => driver.car)
  :merge(merge) = lane.source else return here
  here + cars_in_lanes(merge.main) + cars_in_lanes(merge.side)
}

// Each merge's zipper with the track that joins there, in the order of `merges.survey`. The proofs
// have their own `lane.zippers`, which a test can't run.
pub fn zippers_in(lane: Lane) -> List<(Int, Zipper)> {
  :merge(merge) = lane.source else return []
  [(merge.side.track, merge.zipper)] + zippers_in(merge.main) + zippers_in(merge.side)
}
