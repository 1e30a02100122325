import ./helpers { Few }
import ./night { Night }
import ./plans { Plan }
import ./whole_nights { drawn, in_words, play_out }
import ./zipper { Ratio, one_for_one }

test "a merge's sign stands just across the road from its lane" {
  world = World()
  for sign in Report.of(world).signs {
    lane = world.night.tracks[sign.track]
    expect 30 < world.grounds.road.offset_of(sign.at).away < 45
    expect 30 < lane.path.offset_of(sign.at).away < 45
    expect lane.path.offset_of(sign.at).along == 0
  }
}

test "a sign has its own merge's manner and ratio, and names the track that's joined" {
  var world = World()
  world.use_plan(:delta)
  chosen = Ratio { main: 5, side: 2 }
  world.set_manner(1, :by_hand(chosen))

  signs = Report.of(world).signs.sorted_by(sign => sign.track)
  expect signs.map(sign => sign.host) == [0, 0, 0, 0, 1, 2, 1, 2, 1, 2, 3, 3, 4]
  expect signs[0].manner == :by_hand(chosen) and signs[0].standing.ratio == chosen
  expect signs[1..].all(sign => sign.manner == :polite and sign.standing.ratio == one_for_one)
}

test "a place with no spot has nothing to say" {
  expect about_spot(grounds.festival, World()) is none
}

test "with a marshal on the fishbone, cream is said to have done worse than red, as it has" {
  var world = World()
  world.set_all(:marshaled)
  world.start_night()
  play_out(edit world, pace: :steady)
  [cream, red, ..] = Report.of(world).fortunes else panic("the fishbone has eleven fields")
  expect cream.hours > red.hours
}

// Each track's mean time in hours, as people at the gates would make it after this many ticks.
fn timed_at_gate(take night: Night, ticks: Int) -> List<F64> {
  var times = List.filled(night.homes.size, ticks)
  for now in 0..ticks {
    passed = night.traffic.gone.size
    night.play(1)
    for car in night.traffic.gone[passed..] { times[car] = now }
  }

  List.filled_by(night.tracks.size, track => {
    cars = List.filled_by(times.size, car => Int(car)).filter(car => night.homes[car] == track)
    F64(cars.sum(car => times[car])) / F64(cars.size) / 7200.0
  })
}

test "at any time of night, a field's figure is its cars' mean time to the gate" (
  plan: Plan,
  main: Few,
  side: Few,
  half_hours: Few,
) {
  set_time_limit(5m)
  var world = World()
  world.set_all(:by_hand(Ratio { main, side }))
  world.use_plan(plan)
  at_dusk = world.night
  world.step(F32(half_hours * 12))

  wanted = timed_at_gate(at_dusk, world.night.traffic.now)
  fortunes = Report.of(world).fortunes
  expect fortunes.size == wanted.size
  for fortune in fortunes {
    expect (F64(fortune.hours) - wanted[fortune.track]).abs() < 0.00001
  }
}

test "an emptied spot gives both of its car's times, or says that it's still in the lanes" {
  var world = World()
  world.use_plan(:bare)
  world.step(12)
  expect words.time_of_night(world.night.hours()) == "22:00"
  first = world.grounds.spots[world.night.waits.find(0) else panic("a car leaves at once")]
  expect about_spot(first.at, world)
    == "The car in this spot waited 0 min to pull out, and is still in the lanes to the main gate."

  play_out(edit world, pace: :steady, frame: 2)
  last = world.grounds.spots[world.night.traffic.gone[49_999]]
  expect about_spot(first.at, world)
    == "The car in this spot waited 0 min to pull out, and passed the main gate after 1 h 08."
  expect about_spot(last.at, world)
    == "The car in this spot waited 6 h 57 to pull out, and passed the main gate after 8 h 05."
  expect Report.of(world).fortunes.map(fortune => words.duration(fortune.hours)) == ["4 h 37"]
}

test "a night's outcome comes with its last car, and stays until another night has ended" {
  var world = drawn(:fishbone, [])
  world.step(180)
  expect Report.of(world).outcome is none and world.night.traffic.gone.size > 49_000
  play_out(edit world)
  expect in_words(Report.of(world).outcome) == ("4 h 09", "05:07")
  expect Report.of(world).last_outcome is none

  world.use_plan(:bare)
  world.step(10)
  world.start_night()
  expect Report.of(world).outcome is none
  play_out(edit world)
  expect in_words(Report.of(world).outcome) == ("4 h 37", "05:35")
  expect in_words(Report.of(world).last_outcome) == ("4 h 09", "05:07")
}
