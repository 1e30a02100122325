import ./zipper { Ratio, one_for_one }

test "a merge's sign stands just across the road from its lane" {
  world = World()
  for sign in Report.of(world).signs {
    lane = world.night.tracks[sign.track]
    expect 30 < world.grounds.road.offset_of(sign.at).away < 45
    expect 30 < lane.path.offset_of(sign.at).away < 45
    expect lane.path.offset_of(sign.at).along == 0
  }
}

test "a sign has its own merge's manner and ratio, and names the track that's joined" {
  var world = World()
  world.use_plan(:delta)
  chosen = Ratio { main: 5, side: 2 }
  world.set_manner(1, :by_hand(chosen))

  signs = Report.of(world).signs.sorted_by(sign => sign.track)
  expect signs.map(sign => sign.host) == [0, 0, 0, 0, 1, 2, 1, 2, 1, 2, 3, 3, 4]
  expect signs[0].manner == :by_hand(chosen) and signs[0].standing.ratio == chosen
  expect signs[1..].all(sign => sign.manner == :polite and sign.standing.ratio == one_for_one)
}

test "a place with no spot has nothing to say" {
  expect about_spot(grounds.festival, World()) is none
}

test "with a marshal on the fishbone, cream is said to have done worse than red, as it has" {
  var world = World()
  world.set_all(:marshaled)
  world.start_night()
  while not world.night.traffic.is_over() { world.step(0.5) }
  [cream, red, ..] = Report.of(world).fortunes else panic("the fishbone has eleven fields")
  expect cream.hours > red.hours
}
