import ./helpers { zippers_in }
import ./zipper

// Plays until every car is gone, and returns those that pulled out meanwhile.
fn run_out(edit traffic: Traffic) -> ignorable List<Car> {
  var pulled_out = List<Car>()
  while not traffic.is_over() { traffic.step(edit pulled_out) }
  pulled_out
}

test "cars leave in the order of their rank, one at each tick" {
  var traffic = Traffic(5, 10, car => (car - 2).abs())
  run_out(edit traffic)
  expect traffic.gone == [2, 3, 1, 4, 0]
  expect traffic.now == 15
}

expect Traffic(0, 10, car => car).is_over()

test "a new lane takes over parked cars, and those in its way go first" {
  var traffic = Traffic(12, 4, car => car), pulled_out = List<Car>()
  for _ in 0..2 { traffic.step(edit pulled_out) }

  // Car 1 is wanted too, but it's on the road already.
  distances: Map<Car, Int> = Map.of([(1, 0), (9, 1), (8, 0), (10, 7), (11, 5)], pair => pair)
  traffic.open_lane(
    1,
    2,
    :main,
    graft.Junction { track: 0, slot: 1 },
    car => distances.get(car),
    edit pulled_out,
  )
  expect pulled_out == [0, 1, 8, 9]
  run_out(edit traffic)
  expect traffic.gone == [8, 0, 9, 1, 11, 2, 10, 3, 4, 5, 6, 7]
}

test "a new lane leaves an old merge's ratio and round alone, wherever it joins" {
  var traffic = Traffic(90, 8, car => car), pulled_out = List<Car>()
  first = graft.Junction { track: 0, slot: 4 }
  traffic.open_lane(
    1,
    6,
    :main,
    first,
    car => if car >= 60 { car - 60 } else { none },
    edit pulled_out,
  )
  traffic.set_ratio(1, :given(zipper.Ratio { main: 3, side: 2 }))
  for _ in 0..7 { traffic.step(edit pulled_out) }
  [(1, before)] = zippers_in(traffic.exits[0].lane) else panic("track 1 has the only merge")
  expect (before.from_main, before.from_side) == (2, 1)

  // These are past the old merge, on its main branch and on its side branch.
  (track, slot) = each((0, 2), (0, 6), (1, 3))
  second = graft.Junction { track, slot }
  traffic.open_lane(
    2,
    6,
    :main,
    second,
    car => if car % 2 == 0 { car } else { none },
    edit pulled_out,
  )
  expect zippers_in(traffic.exits[0].lane).sorted_by(merge => merge.0)
    == [(1, before), (2, Zipper(zipper.one_for_one))]
}

fn passes_at(traffic: Traffic, gate: Gate) -> List<(Car, Int)> {
  exit = traffic.exits.first_where(open => open.gate == gate) else return []
  exit.passes.map(pass => (pass.car, pass.tick))
}

test "a back gate lets out a car at every other tick, and the main gate doesn't wait for it" {
  var traffic = Traffic(7, 3, car => car), pulled_out = List<Car>()
  gate = each(Gate.west, Gate.north, Gate.east)
  traffic.open_lane(1, 3, gate, none, car => if car >= 4 { car } else { none }, edit pulled_out)
  run_out(edit traffic)
  expect passes_at(traffic, :main) == [(0, 3), (1, 4), (2, 5), (3, 6)]
  expect passes_at(traffic, gate) == [(4, 3), (5, 5), (6, 7)]
  expect traffic.now == 8 and traffic.exits.size == 2
}

test "a back gate that has been idle lets the next car out at once, on an odd tick or an even one" {
  var traffic = Traffic(4, 3, car => car), pulled_out = List<Car>()
  traffic.open_lane(1, 20, :west, none, car => [0, 3, 4, 9][car], edit pulled_out)
  run_out(edit traffic)
  expect passes_at(traffic, :west) == [(0, 0), (1, 3), (2, 5), (3, 9)]
}

type Small = Int where 1 <= it <= 6

type Event =
  | wait(Small)
  | open(track: Small, slot: Small, spacing: Small)
  | open_gate(Gate, spacing: Small)
  | give(Small, Small, Small)
  | hold_main(track: Small, side: Small)
  | hold_side(track: Small, main: Small)
  | marshal(Small)

test "whatever is drawn or set, each car pulls out once and leaves once" (events: List<Event>) {
  var traffic = Traffic(60, 8, car => car), pulled_out = List<Car>(), tracks = 1
  for event in events {
    match event {
      :wait(ticks) => for _ in 0..ticks { traffic.step(edit pulled_out) }
      :give(track, main, side) => traffic.set_ratio(track, :given(zipper.Ratio { main, side }))
      :hold_main(track, side) => traffic.set_ratio(track, :given(zipper.Ratio { main: 0, side }))
      :hold_side(track, main) => traffic.set_ratio(track, :given(zipper.Ratio { main, side: 0 }))
      :marshal(track) => traffic.set_ratio(track, :by_count)
      :open(track, slot, spacing) => {
        junction = graft.Junction { track: track % tracks, slot }
        exit = traffic.exits.first_where(open => graft.has_room(open.lane, junction)) else continue
        traffic.open_lane(
          tracks,
          7,
          exit.gate,
          junction,
          car => if car % spacing == 0 { car / 4 } else { none },
          edit pulled_out,
        )
        tracks += 1
      }
      :open_gate(gate, spacing) => {
        if traffic.exits.any(open => open.gate == gate) { continue }
        traffic.open_lane(
          tracks,
          7,
          gate,
          none,
          car => if car % spacing == 0 { car / 4 } else { none },
          edit pulled_out,
        )
        tracks += 1
      }
    }
  }

  pulled_out.append(run_out(edit traffic))
  everyone = List.filled_by(60, car => Int(car))
  expect traffic.gone.sorted() == everyone and pulled_out.sorted() == everyone
  expect Gate.all.flat_map(gate => passes_at(traffic, gate)).map(pass => pass.0).sorted()
    == everyone
}
