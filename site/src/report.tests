test "a merge's sign stands just across the road from its lane" {
  world = World()
  for sign in Report.of(world).signs {
    lane = world.night.tracks[sign.track]
    expect 30 < world.grounds.road.offset_of(sign.at).away < 45
    expect 30 < lane.path.offset_of(sign.at).away < 45
    expect lane.path.offset_of(sign.at).along == 0
  }
}

test "a place with no spot has nothing to say" {
  expect about_spot(grounds.festival, World()) is none
}
