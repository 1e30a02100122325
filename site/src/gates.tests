// Whole nights with the back gates, and what opens and shuts them.
import json
import ./exit { Tally }
import ./helpers { cars_in_lanes, zippers_in }
import ./layout { Layout }
import ./marshal
import ./plans { Plan }
import ./report { Report, about_spot }
import ./settings { Manner }
import ./sketch
import ./whole_nights { drawn, endings, in_words, play_out, reloaded, tallies }
import ./words
import ./world { Pace, World }
import ./zipper { Ratio }

fn means(world: World) -> List<Text> {
  Report.of(world).fortunes.map(fortune => words.duration(fortune.hours))
}

test "the polite fishbone's cars all leave by the main gate" {
  var world = drawn(:fishbone, [])
  expect tallies(world) == [Tally { passed: 0, to_come: 50_000, last_tick: none }]
  play_out(edit world)
  expect endings(world) == [(50_000, "05:07")] and means(world)[..2] == ["6 h 50", "1 h 20"]
}

test "the west gate takes over half of the bare road's cars, whichever way its lane is drawn" {
  tip = vec2(150, 250)
  var world = drawn(:bare, [each([Gate.west.at, tip], [tip, Gate.west.at])])
  expect Report.of(world).signs.is_empty()
  expect tallies(world).map(tally => tally.to_come) == [23_454, 26_546]

  play_out(edit world)
  expect endings(world) == [(23_454, "01:53"), (26_546, "04:53")]
  expect in_words(Report.of(world).outcome) == ("3 h 16", "04:53")
  expect means(world) == ["2 h 46", "3 h 42"]
  expect (about_spot(tip, world) else "").contains("passed the west gate")

  cars = List.filled_by(50_000, car => Int(car)).filter(car => world.night.homes[car] == 1)
  times = cars.map(car => world.night.gate_times[car]).sorted()
  for k in 1..times.size { expect times[k] >= times[k - 1] + 2 }
}

fn gates_and_times(world: World) -> List<(Gate, i32, i32)> {
  night = world.night
  List.filled_by(50_000, car => (night.gate_of(car), night.waits[car], night.gate_times[car]))
}

test "three short lanes to the back gates shorten the fishbone's night, the same after a reload" {
  var world = drawn(:fishbone, [
    [Gate.north.at, vec2(760, 140)],
    [Gate.west.at, vec2(80, 250)],
    [Gate.east.at, vec2(1640, 650)],
  ])
  var again = World(saved: world.layout())
  play_out(edit world)
  expect endings(world) == [(45_058, "04:26"), (1633, "21:58"), (1544, "21:56"), (1765, "22:00")]
  expect in_words(Report.of(world).outcome) == ("3 h 27", "04:26")

  play_out(edit again, pace: each(Pace.slow, Pace.steady))
  expect gates_and_times(again) == gates_and_times(world)
}

test "a lane that joins a gate's lane shares that gate, and the marshal counts behind it" {
  var world = drawn(:bare, [[Gate.west.at, vec2(150, 250)], [vec2(450, 200), vec2(150, 250)]])
  expect Report.of(world).fortunes.map(fortune => (fortune.gate, fortune.share))
    == [(:main, some(1.0)), (:west, some(0.5)), (:west, some(0.5))]

  world.set_all(:marshaled)
  world.start_night()
  [sign] = Report.of(world).signs else panic("there's one merge")
  ratio = sign.standing.ratio
  expect (sign.host, ratio.main, ratio.side)
    == (1, sign.standing.main_cars, sign.standing.side_cars)

  // The cars that were parked where the lane runs, between the merge and the gate, are to come too.
  // But they're behind neither branch, so the marshal doesn't count them.
  past_merge =
    world.night.traffic.exits[1].lane.queue.map(driver => world.grounds.spots[driver.car])
  expect past_merge.size == 92 and past_merge.all(spot => spot.at.x < 110)
  expect ratio.main + ratio.side + past_merge.size == tallies(world)[1].to_come
}

test "a gate that's opened when every car has left has no last car" {
  var world = drawn(:bare, [])
  play_out(edit world)
  world.draw_lane([Gate.west.at, vec2(150, 250)])
  expect tallies(world)[1] == Tally { passed: 0, to_come: 0, last_tick: none }
}

test "with Four gates, cars leave by all four, and the last before 02:00" {
  var world = World()
  world.set_all(each(Manner.polite, Manner.marshaled))
  world.use_plan(:four_gates)
  play_out(edit world)
  expect tallies(world).count(tally => tally.passed > 5000) == 4 and world.night.hours() < 4.5
}

test "the other ready-made sets leave the back gates shut" {
  world = drawn(each(Plan.fishbone, Plan.delta, Plan.bare), [])
  expect not Report.of(world).has_back_gate_open()
}

fn open_gates(world: World) -> List<Gate> { world.night.traffic.exits.map(exit => exit.gate) }

test "a gate is open just while it has its lane, through new nights, reloads and removals" {
  var world = World()
  world.use_plan(:bare)
  bare = world.layout()
  expect world.draw_lane([Gate.west.at, vec2(-10, 250)]) fails sketch.Refusal.too_short
  expect world.layout() == bare

  world.draw_lane([Gate.west.at, Gate.north.at])
  expect open_gates(world) == [:main, :west]
  world.start_night()
  expect open_gates(world) == [:main, :west] and open_gates(reloaded(world)) == [:main, :west]

  if each(true, false) { world.use_layout(bare) } else { world.remove_last_lane() }
  expect open_gates(world) == [:main]
}

test "a lane that was saved before there were back gates still merges, though it ends beside one" {
  var world = World(
    saved: json.decode<Layout>(
      `{"lanes": [{"stroke": [[760, 40], [760, 450]], "manner": "polite"}]}`
    )
  )
  tracks = world.night.tracks
  expect tracks[1].tip() == vec2(760, 40) and tracks[1].junction?.track == 0
  for _ in 0..2 {
    world = reloaded(world)
    expect world.night.tracks == tracks and open_gates(world) == [:main]
    world.set_manner(1, :by_hand(Ratio { main: 5, side: 2 }))
  }
}

test "the marshal never drives to a gate's lane, which has no merge" {
  var world = World()
  world.set_all(:marshaled)
  world.use_plan(:bare)
  world.draw_lane([Gate.west.at, vec2(150, 250)])
  for _ in 0..60 {
    expect not world.marshal.is_busy() and world.marshal.at == marshal.post
    world.step(0.5)
  }
}

test "opening a gate at 23:00 leaves the clock, the merges and the cars in the lanes alone" {
  var world = World()
  world.start_night()
  world.step(36)
  world.pace = :paused
  before = world.night.traffic.exits[0].lane
  world.draw_lane([Gate.north.at, vec2(760, 600)])
  world.step(1)

  (lane, green) = (world.night.tracks[11], world.night.tracks[5])
  expect lane.gate == :north and 41 <= green.tip().y - lane.tip().y <= 47
  expect world.night.hours() == 1.5
  expect zippers_in(world.night.traffic.exits[0].lane) == zippers_in(before)

  play_out(edit world)
  [main, north] = world.night.traffic.exits else panic("two gates are open")
  by_main = Set.of(main.passes.map(pass => pass.car))
  expect cars_in_lanes(before).size > 5000 and cars_in_lanes(before).all(car => by_main.has(car))
  expect north.passes.size > 500 and main.passes.size + north.passes.size == 50_000
}
