import ./zipper

// Plays until every car is gone, and returns those that pulled out meanwhile.
fn run_out(edit traffic: Traffic) -> ignorable List<Car> {
  var pulled_out = List<Car>()
  while not traffic.is_over() { traffic.step(edit pulled_out) }
  pulled_out
}

fn zipper_at(lane: Lane, track: Int) -> Zipper? {
  :merge(merge) = lane.source else return none
  if merge.side.track == track { return merge.zipper }
  if zipper_at(merge.main, track) is some(found) { found } else { zipper_at(merge.side, track) }
}

test "cars leave in the order of their rank, one at each tick" {
  var traffic = Traffic(5, 10, car => (car - 2).abs())
  run_out(edit traffic)
  expect traffic.gone == [2, 3, 1, 4, 0]
  expect traffic.now == 15
}

expect Traffic(0, 10, car => car).is_over()

test "a new lane takes over parked cars, and those in its way go first" {
  var traffic = Traffic(12, 4, car => car), pulled_out = List<Car>()
  for _ in 0..2 { traffic.step(edit pulled_out) }

  // Car 1 is wanted too, but it's on the road already.
  distances: Map<Car, Int> = Map.of([(1, 0), (9, 1), (8, 0), (10, 7), (11, 5)], pair => pair)
  traffic.open_lane(
    1,
    2,
    graft.Junction { track: 0, slot: 1 },
    car => distances.get(car),
    edit pulled_out,
  )
  expect pulled_out == [0, 1, 8, 9]
  run_out(edit traffic)
  expect traffic.gone == [8, 0, 9, 1, 11, 2, 10, 3, 4, 5, 6, 7]
}

test "a new lane leaves an old merge's ratio and round alone, wherever it joins" {
  var traffic = Traffic(90, 8, car => car), pulled_out = List<Car>()
  first = graft.Junction { track: 0, slot: 4 }
  traffic.open_lane(1, 6, first, car => if car >= 60 { car - 60 } else { none }, edit pulled_out)
  traffic.set_ratio(1, :given(zipper.Ratio { main: 3, side: 2 }))
  for _ in 0..7 { traffic.step(edit pulled_out) }
  before = zipper_at(traffic.road, 1) else panic("track 1 was opened")
  expect (before.from_main, before.from_side) == (2, 1)

  // These are past the old merge, on its main branch and on its side branch.
  (track, slot) = each((0, 2), (0, 6), (1, 3))
  second = graft.Junction { track, slot }
  traffic.open_lane(2, 6, second, car => if car % 2 == 0 { car } else { none }, edit pulled_out)
  expect zipper_at(traffic.road, 1) == before
  expect zipper_at(traffic.road, 2) == Zipper(one_for_one)
}

type Small = Int where 1 <= it <= 6

type Event =
  | wait(Small)
  | open(track: Small, slot: Small, spacing: Small)
  | give(Small, Small, Small)
  | marshal(Small)

test "whatever is drawn or set, each car pulls out once and leaves once" (events: List<Event>) {
  var traffic = Traffic(60, 8, car => car), pulled_out = List<Car>(), tracks = 1
  for event in events {
    match event {
      :wait(ticks) => for _ in 0..ticks { traffic.step(edit pulled_out) }
      :give(track, main, side) => traffic.set_ratio(track, :given(zipper.Ratio { main, side }))
      :marshal(track) => traffic.set_ratio(track, :by_count)
      :open(track, slot, spacing) => {
        junction = graft.Junction { track: track % tracks, slot }
        if not graft.has_room(traffic.road, junction) { continue }
        traffic.open_lane(
          tracks,
          7,
          junction,
          car => if car % spacing == 0 { car / 4 } else { none },
          edit pulled_out,
        )
        tracks += 1
      }
    }
  }

  pulled_out.append(run_out(edit traffic))
  everyone = List.filled_by(60, car => Int(car))
  expect traffic.gone.sorted() == everyone and pulled_out.sorted() == everyone
}
