import ./helpers { field_lane }

// A lane of ten slots after some ticks, during which its mouth lets out `let_out` cars at most.
fn lane_after(ticks: Int, let_out: Int) -> Lane {
  var lane = Lane { ..field_lane(0, 50), length: 10 }, pulled_out = List<Car>()
  for now in 0..ticks {
    if lane.passed < let_out { _ = lane.let_out(now) }
    lane.advance(now, edit pulled_out)
  }

  lane
}

fn queued(lane: Lane) -> List<Car> { lane.queue.map(driver => driver.car) }

fn main_branch(lane: Lane) -> Lane {
  :merge(merge) = lane.source else panic("a lane was joined here")
  merge.main
}

test "in a jam, the cars that don't fit past a new merge are behind it" {
  var lane = lane_after(40, 3)
  join(edit lane, Junction { track: 0, slot: 4 }, field_lane(100, 5), 40)
  behind = main_branch(lane)
  expect queued(lane) == [3, 4, 5, 6] and queued(behind) == [7, 8, 9, 10, 11, 12]
  expect (lane.start, lane.length, behind.start, behind.length) == (0, 4, 4, 6)

  // The seven cars that are farther on have all gone by the place where the merge now is.
  expect lane.passed == 3 and behind.passed == 7
}

test "on an open road, the cars that haven't reached a new merge get there in their own time" {
  var lane = lane_after(7, 0)
  join(edit lane, Junction { track: 0, slot: 4 }, field_lane(100, 5), 7)
  expect queued(lane) == [0, 1]
  expect main_branch(lane).queue.map(driver => (driver.car, driver.due))
    == [(2, 8), (3, 9), (4, 10), (5, 11), (6, 12)]
}

test "a merge needs a place along a lane, and not one at an end or at another merge" {
  var lane = lane_after(0, 0)
  join(edit lane, Junction { track: 0, slot: 4 }, field_lane(100, 5), 0)
  slots = List.filled_by(13, k => k - 1)
  expect slots.filter(slot => has_room(lane, Junction { track: 0, slot }))
    == [1, 2, 3, 5, 6, 7, 8, 9]
  expect slots.filter(slot => has_room(lane, Junction { track: 100, slot })) == [1, 2]
}

test "a car that stands on a new lane still has to drive to its mouth, however late it is" {
  var pulled_out = List<Car>()
  lane = branch(1, 5, [9, 2, 5, 4], car => car, 1000, edit pulled_out)
  expect lane.queue.map(driver => (driver.car, driver.due)) == [(2, 1002), (4, 1004)]
  expect pulled_out == [2, 4] and lane.source == :field([9, 5])
}
