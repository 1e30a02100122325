import ./zipper { Ratio }

// A lane of three slots, whose field holds the cars from `first` up, which leave in that order.
fn field_lane(first: Car, count: Int) -> Lane {
  parked = List.filled_by(count, k => first + count - 1 - k)
  Lane { track: first, start: 0, length: 3, source: :field(parked) }
}

fn merged(take main: Lane, take side: Lane, ratio: Ratio = zipper.one_for_one) -> Lane {
  merge = Merge { zipper: Zipper(ratio), main, side }
  Lane { track: 0, start: 0, length: 3, source: :merge(merge) }
}

// The cars that come out of the lane in this many ticks, in order.
fn drain(take road: Lane, ticks: Int) -> List<Car> {
  var lane = road, out = List<Car>(), pulled_out = List<Car>()
  for now in 0..ticks {
    if lane.let_out(now) is some(car) { out.push(car) }
    lane.advance(now, edit pulled_out)
  }

  out
}

test "a car takes a tick for each slot, and then one follows at every tick" {
  expect drain(field_lane(0, 9), 3) == []
  expect drain(field_lane(0, 9), 7) == [0, 1, 2, 3]
}

test "a merge follows its ratio, and gives every turn to the branch that lasts longer" {
  road = merged(field_lane(0, 5), field_lane(100, 6), Ratio { main: 2, side: 1 })
  expect drain(road, 17) == [0, 1, 100, 2, 3, 101, 4, 102, 103, 104, 105]
}

test "behind three polite merges, a field gets half of half of half of the road" {
  var road = field_lane(0, 1000)
  for k in 1..=3 { road = merged(road, field_lane(k * 1000, 1000)) }
  out = drain(road, 500)[50..450]
  expect List.filled_by(4, field => out.count(car => car / 1000 == field)) == [50, 50, 100, 200]
}
