import ./lane { Car, Lane, Merge }
import ./zipper { Ratio, Zipper }

// A lane of three slots, whose field holds the cars from `first` up, which leave in that order.
pub fn field_lane(first: Car, count: Int) -> Lane {
  parked = List.filled_by(count, k => first + count - 1 - k)
  Lane { track: first, start: 0, length: 3, source: :field(parked) }
}

pub fn merged(take main: Lane, take side: Lane, ratio: Ratio = zipper.one_for_one) -> Lane {
  merge = Merge { zipper: Zipper(ratio), main, side }
  Lane { track: merge.main.track, start: 0, length: 3, source: :merge(merge) }
}

// The cars that come out of the lane in this many ticks, in order.
pub fn drain(take road: Lane, ticks: Int) -> List<Car> {
  var lane = road, out = List<Car>(), pulled_out = List<Car>()
  for now in 0..ticks {
    if lane.let_out(now) is some(car) { out.push(car) }
    lane.advance(now, edit pulled_out)
  }

  out
}
