import shading { vec2 }
import ./merges { Standing }

fn run_for(edit world: World, seconds: Int) {
  for _ in 0..seconds * 10 { world.step(0.1) }
}

fn standing(world: World, track: Int) -> Standing {
  merges.survey(world.night.traffic.road).first_where(at => at.track == track)
    else panic("no such merge")
}

// Whether a merge's ratio is within a hundredth of the ratio of the cars behind it.
fn is_fair(at: Standing) -> Bool {
  (F64(at.ratio.main * at.side_cars) / F64(at.ratio.side * at.main_cars) - 1.0).abs() < 0.01
}

test "the marshal sets each merge on getting there, and then goes home" {
  var world = World()
  run_for(edit world, 5)
  world.set_all(:marshaled)
  run_for(edit world, 2)
  expect is_fair(standing(world, 1)) and standing(world, 10).ratio == zipper.one_for_one

  run_for(edit world, 15)
  expect merges.survey(world.night.traffic.road).all(is_fair)
  expect (world.marshal.at - marshal.post).length() < 0.01
}

test "a count that was taken before the lanes had filled is put right on the next round" {
  var world = World()
  world.set_all(:marshaled)
  run_for(edit world, 15)
  expect not is_fair(standing(world, 1))
  run_for(edit world, 25)
  expect merges.survey(world.night.traffic.road).all(is_fair)
}

test "a new lane has the marshal count again, but not where the ratio was set by hand" {
  var world = World()
  world.set_all(:marshaled)
  world.set_manner(4, :by_hand(Ratio { main: 5, side: 2 }))
  run_for(edit world, 15)
  world.draw_lane([vec2(1640, 680), vec2(1640, 880)])
  run_for(edit world, 15)
  expect standing(world, 4).ratio == Ratio { main: 5, side: 2 }
  expect merges.survey(world.night.traffic.road).all(at => at.track == 4 or is_fair(at))
}
