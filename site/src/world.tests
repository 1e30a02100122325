import shading { vec2 }
import ./merges { Standing }

fn run_for(edit world: World, seconds: Int) {
  for _ in 0..seconds * 10 { world.step(0.1) }
}

fn standing(world: World, track: Int) -> Standing {
  merges.survey(world.night.traffic.road).first_where(at => at.track == track)
    else panic("no such merge")
}

// Whether a merge's ratio is within a hundredth of the ratio of the cars behind it.
fn is_fair(at: Standing) -> Bool {
  (F64(at.ratio.main * at.side_cars) / F64(at.ratio.side * at.main_cars) - 1.0).abs() < 0.01
}

test "the marshal sets each merge on getting there, and then goes home" {
  var world = World()
  world.set_all(:marshaled)
  run_for(edit world, 2)
  expect is_fair(standing(world, 1)) and standing(world, 10).ratio == zipper.one_for_one

  run_for(edit world, 15)
  expect merges.survey(world.night.traffic.road).all(is_fair)
  expect (world.marshal.at - marshal.post).length() < 0.01
}

test "a count that was taken before the lanes had filled is put right on the next round" {
  var world = World()
  world.set_all(:marshaled)
  world.start_night()
  run_for(edit world, 15)
  expect not is_fair(standing(world, 1))
  run_for(edit world, 25)
  expect merges.survey(world.night.traffic.road).all(is_fair)
}

test "a new lane has the marshal count again, but not where the ratio was set by hand" {
  var world = World()
  world.set_all(:marshaled)
  world.set_manner(4, :by_hand(Ratio { main: 5, side: 2 }))
  run_for(edit world, 15)
  world.draw_lane([vec2(1640, 680), vec2(1640, 880)])
  run_for(edit world, 15)
  expect standing(world, 4).ratio == Ratio { main: 5, side: 2 }
  expect merges.survey(world.night.traffic.road).all(at => at.track == 4 or is_fair(at))
}

test "a new lane's merge gets the ratio that was set for them all" {
  var world = World()
  world.set_all(:by_hand(Ratio { main: 5, side: 2 }))
  world.draw_lane([vec2(1640, 680), vec2(1640, 880)])
  expect standing(world, 11).ratio == Ratio { main: 5, side: 2 }
}

test "a ratio that's set by hand while the marshal is on the way there is left alone" {
  var world = World()
  world.set_manner(10, :marshaled)
  run_for(edit world, 1)
  expect world.marshal.is_busy()
  world.set_manner(10, :by_hand(Ratio { main: 5, side: 2 }))
  run_for(edit world, 30)
  expect standing(world, 10).ratio == Ratio { main: 5, side: 2 }
}

test "a new night keeps the lanes and their ratios, and parks the cars again" {
  var world = World()
  world.set_manner(4, :by_hand(Ratio { main: 5, side: 2 }))
  run_for(edit world, 20)
  world.start_night()
  expect world.night.traffic.now == 0 and world.night.traffic.gone.is_empty()
  expect world.night.tracks.size == 11 and standing(world, 4).ratio == Ratio { main: 5, side: 2 }
}

test "lanes can be removed until only the road is left, even while the marshal is on the way" {
  var world = World()
  world.set_all(:marshaled)
  for _ in 0..12 {
    world.remove_last_lane()
    world.step(0.1)
  }

  expect world.night.tracks.size == 1 and not world.marshal.is_busy()
}

test "each pace plays its own number of ticks" {
  var world = World()
  world.pace = each(Pace.paused, Pace.slow, Pace.steady, Pace.fast)
  before = world.night.traffic.now
  for _ in 0..64 { world.step(1.0 / 64.0) }
  expect F32(world.night.traffic.now - before) == world.pace.ticks_per_second
}

fn play_through_morning(edit world: World) {
  night_number = world.night_number
  while world.night_number == night_number { world.step(2) }
}

test "left alone, the world has a marshal on every other night" {
  var world = World()
  play_through_morning(edit world)
  expect world.manners.all(manner => manner == :marshaled) and world.last_night.size == 11
  play_through_morning(edit world)
  expect world.manners.all(manner => manner == :polite)
}

test "once someone has set a merge, the next night leaves them all as they were" {
  var world = World()
  world.set_manner(4, :by_hand(Ratio { main: 5, side: 2 }))
  manners = world.manners
  play_through_morning(edit world)
  expect world.manners == manners
}
