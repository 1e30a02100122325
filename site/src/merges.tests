import ./helpers { drain, field_lane, merged, zippers_in }

// Fields of 60, 30 and 10 cars. The second joins the first, and the third joins nearer the gate.
fn three_fields() -> Lane {
  merged(merged(field_lane(0, 60), field_lane(100, 30)), field_lane(200, 10))
}

fn ratios(road: Lane) -> List<(Int, Int)> { survey(road).map(at => (at.ratio.main, at.ratio.side)) }

test "a ratio is given to one merge alone" {
  var road = three_fields()
  set(edit road, 100, :given(Ratio { main: 5, side: 2 }))
  expect ratios(road) == [(1, 1), (5, 2)]
}

// Each merge's place in its round, in the order of `survey`.
fn rounds(road: Lane) -> List<(Int, Int)> {
  zippers_in(road).map(((_, at)) => (at.from_main, at.from_side))
}

test "a new ratio starts a new round there and nowhere else, and the same ratio starts none" {
  var road = three_fields(), pulled_out = List<Int>()
  for now in 0..12 {
    _ = road.let_out(now)
    road.advance(now, edit pulled_out)
  }

  before = rounds(road)
  expect not before.has((0, 0)) and survey(road).all(at => at.side_cars > 0)

  order = each(Order.given(Ratio { main: 2, side: 1 }), Order.by_count)
  var outer = copy road, inner = copy road
  set(edit outer, 200, order)
  set(edit inner, 100, order)
  expect rounds(outer) == [(0, 0), before[1]] and rounds(inner) == [before[0], (0, 0)]

  for track in [100, 200] { set(edit road, track, :given(zipper.one_for_one)) }
  expect rounds(road) == before
}

test "a marshal counts the cars in the lanes as well as those still parked" {
  var road = three_fields(), pulled_out = List<Int>()
  for now in 0..20 { road.advance(now, edit pulled_out) }
  for track in [100, 200] { set(edit road, track, :by_count) }

  // The road has taken three cars from the third field, which reached its merge first, and the
  // lane between the merges has taken two from the first field and one from the second.
  expect ratios(road) == [(90, 7), (58, 29)]
}

test "a marshal leaves a merge alone if a branch has no cars" {
  var road = merged(field_lane(0, 60), field_lane(100, 0))
  set(edit road, 100, :by_count)
  expect ratios(road) == [(1, 1)] and not survey(road)[0].is_counted
}

test "with a marshal's ratios, each field has its share of the first half of the cars" {
  var road = three_fields()
  for track in [100, 200] { set(edit road, track, :by_count) }

  // The third field's first three cars reach the merge before any others, and go without a turn.
  half = drain(road, 200)[..53]
  expect List.filled_by(3, field => half.count(car => car / 100 == field)) == [30, 15, 8]
}

test "a field's share is the product of its turns, and an empty branch takes none" {
  var road = merged(three_fields(), field_lane(300, 0))
  set(edit road, 100, :given(Ratio { main: 3, side: 1 }))
  expect shares(road) == [(0, 0.375), (100, 0.125), (200, 0.5)]
}

test "when the main branch is empty, the side has all of its share" {
  road = merged(merged(field_lane(0, 0), field_lane(100, 30)), field_lane(200, 10))
  expect shares(road) == [(100, 0.5), (200, 0.5)]
}

test "every field behind a branch at 0 has no share, and the others' grow to match" {
  var road = three_fields()
  set(edit road, 100, :given(Ratio { main: 3, side: 0 }))
  expect shares(road) == [(0, 0.5), (100, 0.0), (200, 0.5)]
  set(edit road, 200, :given(Ratio { main: 0, side: 5 }))
  expect shares(road) == [(0, 0.0), (100, 0.0), (200, 1.0)]
}

test "a branch at 0 has all of the share once the other has no cars left" {
  (some_cars, no_cars) = (field_lane(0, 9), field_lane(100, 0))
  expect shares(merged(some_cars, no_cars, Ratio { main: 0, side: 5 })) == [(0, 1.0)]
  expect shares(merged(no_cars, some_cars, Ratio { main: 5, side: 0 })) == [(0, 1.0)]
}
