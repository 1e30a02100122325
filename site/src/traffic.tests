import ./zipper

// Plays until every car is gone, and returns those that pulled out meanwhile.
fn run_out(edit traffic: Traffic) -> ignorable List<Car> {
  var pulled_out = List<Car>()
  while not traffic.is_over() { traffic.step(edit pulled_out) }
  pulled_out
}

test "cars leave in the order of their rank, one at each tick" {
  var traffic = Traffic(5, 10, car => (car - 2).abs())
  run_out(edit traffic)
  expect traffic.gone == [2, 3, 1, 4, 0]
  expect traffic.now == 15
}

expect Traffic(0, 10, car => car).is_over()

test "a new lane takes over parked cars, and those in its way go first" {
  var traffic = Traffic(12, 4, car => car), pulled_out = List<Car>()
  for _ in 0..2 { traffic.step(edit pulled_out) }

  // Car 1 is wanted too, but it's on the road already.
  distances: Map<Car, Int> = Map.of([(1, 0), (9, 1), (8, 0), (10, 7), (11, 5)], pair => pair)
  traffic.open_lane(
    1,
    2,
    graft.Junction { track: 0, slot: 1 },
    car => distances.get(car),
    edit pulled_out,
  )
  expect pulled_out == [0, 1, 8, 9]
  run_out(edit traffic)
  expect traffic.gone == [8, 0, 9, 1, 11, 2, 10, 3, 4, 5, 6, 7]
}

type Small = Int where 1 <= it <= 6

type Event =
  | wait(Small)
  | open(track: Small, slot: Small, spacing: Small)
  | give(Small, Small, Small)
  | marshal(Small)

test "whatever is drawn or set, each car pulls out once and leaves once" (events: List<Event>) {
  var traffic = Traffic(60, 8, car => car), pulled_out = List<Car>(), tracks = 1
  for event in events {
    match event {
      :wait(ticks) => for _ in 0..ticks { traffic.step(edit pulled_out) }
      :give(track, main, side) => traffic.set_ratio(track, :given(zipper.Ratio { main, side }))
      :marshal(track) => traffic.set_ratio(track, :by_count)
      :open(track, slot, spacing) => {
        junction = graft.Junction { track: track % tracks, slot }
        if not graft.has_room(traffic.road, junction) { continue }
        traffic.open_lane(
          tracks,
          7,
          junction,
          car => if car % spacing == 0 { car / 4 } else { none },
          edit pulled_out,
        )
        tracks += 1
      }
    }
  }

  pulled_out.append(run_out(edit traffic))
  everyone = List.filled_by(60, car => Int(car))
  expect traffic.gone.sorted() == everyone and pulled_out.sorted() == everyone
}
