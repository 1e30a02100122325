import ./helpers { drain, field_lane, merged }
import ./zipper { Ratio }

test "a car takes a tick for each slot, and then one follows at every tick" {
  expect drain(field_lane(0, 9), 3) == []
  expect drain(field_lane(0, 9), 7) == [0, 1, 2, 3]
}

test "a merge follows its ratio, and gives every turn to the branch that lasts longer" {
  road = merged(field_lane(0, 5), field_lane(100, 6), Ratio { main: 2, side: 1 })
  expect drain(road, 17) == [0, 1, 100, 2, 3, 101, 4, 102, 103, 104, 105]
}

test "behind three polite merges, a field gets half of half of half of the road" {
  var road = field_lane(0, 1000)
  for k in 1..=3 { road = merged(road, field_lane(k * 1000, 1000)) }
  out = drain(road, 500)[50..450]
  expect List.filled_by(4, field => out.count(car => car / 1000 == field)) == [50, 50, 100, 200]
}

test "a branch at 0 stands until the other's last car has gone, and then follows without a gap" {
  (front, back) = (field_lane(0, 4), field_lane(100, 3))
  expect drain(merged(front, back, Ratio { main: 3, side: 0 }), 13) == [0, 1, 2, 3, 100, 101, 102]
  expect drain(merged(front, back, Ratio { main: 0, side: 1 }), 13) == [100, 101, 102, 0, 1, 2, 3]
}

test "a branch at 0 goes until the other's first car gets to the merge" {
  far = Lane { ..field_lane(0, 3), length: 5 }
  road = merged(far, field_lane(100, 4), Ratio { main: 1, side: 0 })
  expect drain(road, 13) == [100, 101, 0, 1, 2, 102, 103]
}
