// Adding a lane while the cars are on the move.
import ./lane {
  Car, Driver, Lane, Merge, Slots, cars_behind, copies, lists_leavers, parked_in, zippers,
}
import ./zipper { Zipper }

// A place on a track, `slot` slots from its mouth.
pub data Junction { track: Int, slot: Int }

// Takes the cars that are `wanted` out of their fields. Those already in a lane stay where they
// are.
pub fn release(edit lane: Lane, wanted: fn(Car) -> Bool) -> List<Car> {
  claim every car: Car {
    copies(cars_behind(lane), car) + copies(result, car) == copies(cars_behind(old lane), car)
  }

  claim every car: Car {
    copies(parked_in(lane.source), car) + copies(result, car)
      == copies(parked_in(old lane.source), car)
  }

  claim cars_behind(lane).size + result.size == cars_behind(old lane).size
  claim zippers(lane) == zippers(old lane) and lane.track == old lane.track

  match edit lane.source {
    :merge(merge) => release(edit merge.main, wanted) + release(edit merge.side, wanted)
    :field(parked) => {
      var kept = List<Car>(), released = List<Car>()
      for k, car in parked {
        invariant kept.size + released.size == k
        invariant every one: Car {
          copies(kept, one) + copies(released, one) == copies(parked[..k], one)
        }

        if wanted(car) { released.push(car) } else { kept.push(car) }
      }

      parked = kept
      released
    }
  }
}

// A new lane for these cars. `distance` says how many slots each is from the lane's mouth. Those
// that stand where the lane now runs drive off from there, and are added to `pulled_out`.
pub fn branch(
  track: Int,
  length: Slots,
  take cars: List<Car>,
  distance: fn(Car) -> Int,
  now: Int,
  edit pulled_out: List<Car>,
) -> Lane {
  claim every car: Car { copies(cars_behind(result), car) == copies(cars, car) }
  claim cars_behind(result).size == cars.size
  claim result.track == track and result.source is :field(_)
  claim lists_leavers(cars, parked_in(result.source), old pulled_out, pulled_out)

  var parked = cars.sorted_by(car => -distance(car)), queue = Deque<Driver>()
  while parked.last() is some(car) and distance(car) < length {
    queue.push_back(Driver { car, due: now + distance(car) })
    pulled_out.push(car)
    parked.pop()
  }

  Lane { track, start: 0, length, queue, source: :field(parked) }
}

fn is_inside(junction: Junction, lane: Lane) -> Bool {
  junction.track == lane.track and 0 < junction.slot - lane.start < lane.length
}

// Whether the junction is somewhere along a lane, and not at a merge or beyond an end.
pub fn has_room(lane: Lane, junction: Junction) -> Bool {
  if is_inside(junction, lane) { return true }
  :merge(merge) = lane.source else return false
  has_room(merge.main, junction) or has_room(merge.side, junction)
}

// Joins `side` to the tree with a new merge, which takes turns one for one.
pub fn join(edit lane: Lane, junction: Junction, take side: Lane, now: Int) {
  require has_room(lane, junction)
  claim every car: Car {
    copies(cars_behind(lane), car)
      == copies(cars_behind(old lane), car) + copies(cars_behind(side), car)
  }

  claim every car: Car {
    copies(parked_in(lane.source), car)
      == copies(parked_in(old lane.source), car) + copies(parked_in(side.source), car)
  }

  claim cars_behind(lane).size == cars_behind(old lane).size + cars_behind(side).size

  // There's one more merge, and the old ones are just as they were.
  claim lane.track == old lane.track
  claim is_permutation(
    zippers(lane),
    zippers(old lane) + [(side.track, Zipper(zipper.one_for_one))] + zippers(side),
  )

  if is_inside(junction, lane) {
    main = split(edit lane, junction.slot - lane.start, now)
    lane.source = :merge(Merge { zipper: Zipper(zipper.one_for_one), main, side })
  } else if edit lane.source is :merge(merge) {
    if has_room(merge.main, junction) {
      join(edit merge.main, junction, side, now)
    } else {
      // allow(slow-guard): a lane is seldom added, and there are only a few dozen to search.
      join(edit merge.side, junction, side, now)
    }
  }
}

// Shortens the lane to its first `cut` slots, and returns the rest, with all that feeds it.
fn split(edit lane: Lane, cut: Slots, now: Int) -> Lane {
  require cut < lane.length
  claim cars_behind(lane) + cars_behind(result) == cars_behind(old lane)
  claim lane.source == :field([])
  claim identical(result.source, old lane.source) and lane.track == old lane.track

  var behind = Deque<Driver>()
  while lane.queue.last() is some(last) and (lane.queue.size > cut or last.due - now > cut) {
    invariant lane.queue.map(driver => driver.car) + behind.map(driver => driver.car)
      == (old lane).queue.map(driver => driver.car)

    behind.push_front(Driver { car: last.car, due: last.due - cut })
    lane.queue.pop_back()
  }

  Lane {
    track: lane.track,
    start: lane.start + cut,
    length: replace(edit lane.length, cut) - cut,
    queue: behind,
    passed: lane.passed + lane.queue.size,
    source: replace(edit lane.source, :field([])),
  }
}
