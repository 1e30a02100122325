import ./colors
import ./helpers { Few }
import ./night { Night }
import ./plans { Plan }
import ./whole_nights { play_out }
import ./zipper { Ratio, one_for_one }

test "a merge's sign stands just across the road from its lane" {
  world = World()
  for sign in Report.of(world).signs {
    lane = world.night.tracks[sign.track]
    expect 30 < world.grounds.road.offset_of(sign.at).away < 45
    expect 30 < lane.path.offset_of(sign.at).away < 45
    expect lane.path.offset_of(sign.at).along == 0
  }
}

test "a sign has its own merge's manner and ratio, and names the track that's joined" {
  var world = World()
  world.use_plan(:delta)
  chosen = Ratio { main: 5, side: 2 }
  world.set_manner(1, :by_hand(chosen))

  signs = Report.of(world).signs.sorted_by(sign => sign.track)
  expect signs.map(sign => sign.host) == [0, 0, 0, 0, 1, 2, 1, 2, 1, 2, 3, 3, 4]
  expect signs[0].manner == :by_hand(chosen) and signs[0].standing.ratio == chosen
  expect signs[1..].all(sign => sign.manner == :polite and sign.standing.ratio == one_for_one)
}

test "a place with no spot has nothing to say" {
  expect about_spot(grounds.festival, World()) is none
}

test "with a marshal on the fishbone, cream is said to have done worse than red, as it has" {
  var world = World()
  world.set_all(:marshaled)
  world.start_night()
  play_out(edit world, pace: :steady)
  [cream, red, ..] = Report.of(world).fortunes else panic("the fishbone has eleven fields")
  expect cream.hours > red.hours
}

// Each track's mean time in hours, as people at the gates would make it after this many ticks.
fn timed_at_gate(take night: Night, ticks: Int) -> List<F64> {
  var times = List.filled(night.homes.size, ticks)
  for now in 0..ticks {
    passed = night.traffic.gone.size
    night.play(1)
    for car in night.traffic.gone[passed..] { times[car] = now }
  }

  List.filled_by(night.tracks.size, track => {
    cars = List.filled_by(times.size, car => Int(car)).filter(car => night.homes[car] == track)
    F64(cars.sum(car => times[car])) / F64(cars.size) / 7200.0
  })
}

test "at any time of night, a field's figure is its cars' mean time to the gate" (
  plan: Plan,
  main: Few,
  side: Few,
  half_hours: Few,
) {
  set_time_limit(5m)
  var world = World()
  world.set_all(:by_hand(Ratio { main, side }))
  world.use_plan(plan)
  at_dusk = world.night
  world.step(F32(half_hours * 12))

  wanted = timed_at_gate(at_dusk, world.night.traffic.now)
  fortunes = Report.of(world).fortunes
  expect fortunes.size == wanted.size
  for fortune in fortunes {
    expect (F64(fortune.hours) - wanted[fortune.track]).abs() < 0.00001
  }
}

test "an emptied spot gives both of its car's times, or says that it's still in the lanes" {
  var world = World()
  world.use_plan(:bare)
  world.step(12)
  expect words.time_of_night(world.night.hours()) == "22:00"
  first = world.grounds.spots[world.night.waits.find(0) else panic("a car leaves at once")]
  expect about_spot(first.at, world)
    == "The car in this spot waited 0 min to pull out, and is still in the lanes to the main gate."

  play_out(edit world, pace: :steady, frame: 2)
  last = world.grounds.spots[world.night.traffic.gone[49_999]]
  expect about_spot(first.at, world)
    == "The car in this spot waited 0 min to pull out, and passed the main gate after 1 h 08."
  expect about_spot(last.at, world)
    == "The car in this spot waited 6 h 57 to pull out, and passed the main gate after 8 h 05."
  expect Report.of(world).fortunes.map(fortune => words.duration(fortune.hours)) == ["4 h 37"]
}

fn drawn(plan: Plan, strokes: [List<Vec2>]) -> World {
  var world = World()
  world.set_all(:polite)
  world.use_plan(plan)
  for stroke in strokes {
    world.draw_lane(stroke) catch refusal { panic("{refusal.advice}") }
  }

  world.start_night()
  world
}

fn tallies(world: World) -> List<Tally> {
  Report.of(world).gateways.filter_map(gateway => gateway.tally)
}

// How many cars passed each open gate, and when the last one did.
fn endings(world: World) -> List<(Int, Text)> {
  tallies(world).map(tally => {
    last = tally.last_tick else panic("the night is over")
    (tally.passed, words.time_of_night(F32(last) / ticks_per_hour))
  })
}

fn means(world: World) -> List<Text> {
  Report.of(world).fortunes.map(fortune => words.duration(fortune.hours))
}

// The mean of all the cars' times, and when the last one left.
fn in_words(outcome: Outcome?) -> (Text, Text)? {
  outcome.map(it => (words.duration(it.mean_hours), words.time_of_night(it.last_hours)))
}

test "a night's outcome comes with its last car, and stays until another night has ended" {
  var world = drawn(:fishbone, [])
  world.step(180)
  expect Report.of(world).outcome is none and world.night.traffic.gone.size > 49_000
  play_out(edit world)
  expect in_words(Report.of(world).outcome) == ("4 h 09", "05:07")
  expect Report.of(world).last_outcome is none

  world.use_plan(:bare)
  world.step(10)
  world.start_night()
  expect Report.of(world).outcome is none
  play_out(edit world)
  expect in_words(Report.of(world).outcome) == ("4 h 37", "05:35")
  expect in_words(Report.of(world).last_outcome) == ("4 h 09", "05:07")
}

test "the polite fishbone's cars all leave by the main gate" {
  var world = drawn(:fishbone, [])
  expect tallies(world) == [Tally { passed: 0, to_come: 50_000, last_tick: none }]
  play_out(edit world)
  expect endings(world) == [(50_000, "05:07")] and means(world)[..2] == ["6 h 50", "1 h 20"]
}

test "the west gate takes over half of the bare road's cars, whichever way its lane is drawn" {
  tip = vec2(150, 250)
  var world = drawn(:bare, [each([Gate.west.at, tip], [tip, Gate.west.at])])
  expect Report.of(world).signs.is_empty()
  expect tallies(world).map(tally => tally.to_come) == [23_454, 26_546]

  play_out(edit world)
  expect endings(world) == [(23_454, "01:53"), (26_546, "04:53")]
  expect in_words(Report.of(world).outcome) == ("3 h 16", "04:53")
  expect means(world) == ["2 h 46", "3 h 42"]
  expect (about_spot(tip, world) else "").contains("passed the west gate")

  cars = List.filled_by(50_000, car => Int(car)).filter(car => world.night.homes[car] == 1)
  times = cars.map(car => world.night.gate_times[car]).sorted()
  for k in 1..times.size { expect times[k] >= times[k - 1] + 2 }
}

fn gates_and_times(world: World) -> List<(Gate, i32, i32)> {
  night = world.night
  List.filled_by(50_000, car => (night.gate_of(car), night.waits[car], night.gate_times[car]))
}

test "three short lanes to the back gates shorten the fishbone's night, the same after a reload" {
  var world = drawn(:fishbone, [
    [Gate.north.at, vec2(760, 140)],
    [Gate.west.at, vec2(80, 250)],
    [Gate.east.at, vec2(1640, 650)],
  ])
  var reloaded = World(saved: world.layout())
  play_out(edit world)
  expect endings(world) == [(45_058, "04:26"), (1633, "21:58"), (1544, "21:56"), (1765, "22:00")]
  expect in_words(Report.of(world).outcome) == ("3 h 27", "04:26")

  play_out(edit reloaded, pace: each(Pace.slow, Pace.steady))
  expect gates_and_times(reloaded) == gates_and_times(world)
}

test "a lane that joins a gate's lane shares that gate, and the marshal counts behind it" {
  var world = drawn(:bare, [[Gate.west.at, vec2(150, 250)], [vec2(450, 200), vec2(150, 250)]])
  expect Report.of(world).fortunes.map(fortune => (fortune.gate, fortune.share))
    == [(:main, some(1.0)), (:west, some(0.5)), (:west, some(0.5))]

  world.set_all(:marshaled)
  world.start_night()
  [sign] = Report.of(world).signs else panic("there's one merge")
  ratio = sign.standing.ratio
  expect (sign.host, ratio.main, ratio.side)
    == (1, sign.standing.main_cars, sign.standing.side_cars)

  // The cars that were parked where the lane runs, between the merge and the gate, are to come too.
  // But they're behind neither branch, so the marshal doesn't count them.
  past_merge =
    world.night.traffic.exits[1].lane.queue.map(driver => world.grounds.spots[driver.car])
  expect past_merge.size == 92 and past_merge.all(spot => spot.at.x < 110)
  expect ratio.main + ratio.side + past_merge.size == tallies(world)[1].to_come
}

test "a gate that's opened when every car has left has no last car" {
  var world = drawn(:bare, [])
  play_out(edit world)
  world.draw_lane([Gate.west.at, vec2(150, 250)])
  expect tallies(world)[1] == Tally { passed: 0, to_come: 0, last_tick: none }
}

test "with Four gates, cars leave by all four, and the last before 02:00" {
  var world = World()
  world.set_all(each(Manner.polite, Manner.marshaled))
  world.use_plan(:four_gates)
  play_out(edit world)
  expect tallies(world).count(tally => tally.passed > 5000) == 4 and world.night.hours() < 4.5
}

test "the other ready-made sets leave the back gates shut" {
  world = drawn(each(Plan.fishbone, Plan.delta, Plan.bare), [])
  expect not Report.of(world).has_back_gate_open()
}

// A polite night, at the first tick of 22:00.
fn at_ten(plan: Plan) -> World {
  var world = drawn(plan, [])
  play_minutes(edit world, 30)
  expect world.night.traffic.now == 3600
  world
}

// At the slow pace, four seconds are a minute of the night.
fn play_minutes(edit world: World, minutes: Int) {
  world.pace = :slow
  world.step(F32(minutes * 4))
}

fn track_named(color: Str) -> Int {
  List.filled_by(12, k => colors.name_of(k) == color).find(true) else panic("no such color")
}

// The cars to come from behind, and from the side.
fn to_come(world: World, track: Int) -> (Int, Int) {
  sign = Report.of(world).signs.first_where(it => it.track == track) else panic("no such merge")
  (sign.standing.main_cars, sign.standing.side_cars)
}

fn shares_in_words(world: World) -> List<Text> {
  Report.of(world).fortunes.map(fortune => fortune.share.map(words.share) else "merged")
}

test "red stands for an hour at 1:0, and takes every other turn again at 1:1" {
  var world = at_ten(:fishbone)
  red = track_named("red")
  expect to_come(world, red) == (43_483, 2920)
  world.set_manner(red, :by_hand(Ratio { main: 1, side: 0 }))
  expect shares_in_words(world)[..3] == ["1/512", "none", "1/2"]
  play_minutes(edit world, 60)
  expect to_come(world, red) == (36_283, 2920)

  world.set_manner(red, :by_hand(one_for_one))
  expect shares_in_words(world)[red] == "1/2"
  play_minutes(edit world, 10)
  expect to_come(world, red) == (35_683, 2320)
}

test "nine fields stand behind the sky blue merge at 0:1, until sky blue has no cars left" {
  var world = at_ten(:fishbone)
  blue = track_named("sky blue")
  expect to_come(world, blue) == (39_699, 3652)
  world.set_manner(blue, :by_hand(Ratio { main: 0, side: 1 }))
  expect shares_in_words(world)[1..3] == ["1/2", "1/2"]
  expect shares_in_words(world).count(share => share == "none") == 9
  play_minutes(edit world, 30)
  expect to_come(world, blue) == (39_699, 1852)

  play_minutes(edit world, 30)
  expect to_come(world, blue).1 == 0
    and shares_in_words(world)[..4] == ["1/256", "merged", "merged", "1/2"]
  play_out(edit world)
  expect endings(world) == [(50_000, "05:07")]
}

test "behind the north gate, yellow stands at 0:5, and the other gates' fields keep their shares" {
  var world = at_ten(:four_gates)
  (yellow, violet, green) = (track_named("yellow"), track_named("violet"), track_named("green"))
  var wanted = shares_in_words(world)
  (wanted[yellow], wanted[violet], wanted[green]) = ("none", "1/2", "1/2")
  expect to_come(world, violet) == (3490, 8069)

  world.set_manner(violet, :by_hand(Ratio { main: 0, side: 5 }))
  expect shares_in_words(world) == wanted and world.night.tracks[yellow].gate == :north
  play_minutes(edit world, 30)
  expect to_come(world, violet) == (3490, 6269)
}
