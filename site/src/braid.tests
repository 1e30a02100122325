import ./grounds { Grounds }
import ./plans { Plan }

// The fishbone's polite merges, once the road has filled.
fn busy_night(land: Grounds) -> (Night, Braid) {
  var night = Night(land.spots, Plan.fishbone.tracks(land.road)), braid = Braid(land.spots)
  night.play(8000)
  braid.follow(night, land.spots, 8000)
  (night, braid)
}

test "every car that has left its spot and not the gate is drawn once" {
  (night, braid) = busy_night(Grounds())
  drawn = braid.moving.map(pose => Int(pose.car))
  pulled_out = List.filled_by(50_000, car => Int(car)).filter(car => night.waits[car] >= 0)
  expect (drawn + night.traffic.gone).sorted() == pulled_out
}

test "the road's cars are on the road, face the gate, and only overlap where one strand is over another" {
  land = Grounds()
  (night, braid) = busy_night(land)
  on_road = braid.moving[24..night.traffic.road.queue.size - 24]
  expect on_road.size > 500
  for k, pose in on_road {
    offset = land.road.offset_of(pose.at)
    expect offset.away < 19 and pose.facing.dot(land.road.at(offset.along).1) < -0.8
    expect on_road[max(k - 72, 0)..k].all(
      other => (other.at - pose.at).length() > 2 or other.lift * pose.lift < 0
    )
  }
}

test "the nearest field's stripe is half of each rank, and the next one's is a quarter" {
  (night, braid) = busy_night(Grounds())
  road = night.traffic.road
  first = 240 - road.passed % 24
  rank = List.filled_by(24, k => road.queue[first + k].car).sorted_by(car => braid.riders[car].seat)
  strands = rank.map(car => night.homes[car]).filter(home => home is 1 | 2)
  expect strands == List.filled(12, i32(1)) + List.filled(6, i32(2))
}
