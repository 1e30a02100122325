import ./grounds { Grounds }
import ./night { Night }
import ./plans { Plan }

// The fishbone's polite merges, once the road has filled.
fn busy_night(land: Grounds) -> (Night, Roster, List<Rider>) {
  var night = Night(land.spots, Plan.fishbone.tracks(land.road))
  var list = Roster(land.spots.size), riders = parked_riders(land.spots)
  night.play(8000)
  list.update(night)
  follow(edit riders, gpu.Buffer.of(land.spots), list, night.tracks, 8000)
  (night, list, riders.items())
}

test "a car is drawn moving from when it leaves its spot until it passes the gate" {
  (night, _, riders) = busy_night(Grounds())
  gone = Set.of(night.traffic.gone)
  for car, rider in riders {
    expect rider.is_moving() == (night.waits[car] >= 0 and not gone.has(car))
  }
}

test "the road's cars are on the road, face the gate, and only overlap where one strand is over another" {
  land = Grounds()
  (night, _, riders) = busy_night(land)
  queue = night.traffic.exits[0].lane.queue
  on_road = queue.map(driver => riders[driver.car])[24..queue.size - 24]
  expect on_road.size > 500
  for k, rider in on_road {
    offset = land.road.offset_of(rider.at)
    expect offset.away < 19 and rider.facing.dot(land.road.at(offset.along).1) < -0.8
    expect on_road[max(k - 72, 0)..k].all(
      other => (other.at - rider.at).length() > 2 or other.lift * rider.lift < 0
    )
  }
}

test "the nearest field's stripe is half of each rank, and the next one's is a quarter" {
  (night, list, _) = busy_night(Grounds())
  road = night.traffic.exits[0].lane
  first = 240 - road.passed % 24
  rank = List.filled_by(24, k => road.queue[first + k].car).sorted_by(car => list.seats[car])
  stripes = rank.map(car => night.homes[car]).filter(home => home is 1 | 2)
  expect stripes == List.filled(12, i32(1)) + List.filled(6, i32(2))
}
