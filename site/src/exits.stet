// What's done at all the open gates at once. Each has its own tree of lanes, so this carries what's
// proved of one tree over to them all.
import ./exit { Exit, took_its_tick }
import ./gates { Gate }
import ./graft
import ./lane { Car, Lane, cars_behind, copies, lists_leavers, parked_in, zippers }
import ./merges { Order, Truth, truths }
import ./turns { all_go_on }
import ./zipper { Zipper }

pub spec fn all_behind(exits: [Exit]) -> [Car] { exits.flat_map(exit => cars_behind(exit.lane)) }

pub spec fn all_parked(exits: [Exit]) -> [Car] {
  exits.flat_map(exit => parked_in(exit.lane.source))
}

pub spec fn all_gone(exits: [Exit]) -> [Car] { exits.flat_map(exit => exit.gone()) }

pub spec fn all_zippers(exits: [Exit]) -> [(Int, Zipper)] {
  exits.flat_map(exit => zippers(exit.lane))
}

pub spec fn all_truths(exits: [Exit]) -> [Truth] { exits.flat_map(exit => truths(exit.lane)) }

// Whether no car has gone over from one gate to another.
pub spec fn keep_their_cars(before: [Exit], after: [Exit]) -> Bool {
  after.size == before.size and every k, was in before {
    after[k].gate == was.gate
      and every car: Car { copies(after[k].cars(), car) == copies(was.cars(), car) }
  }
}

// Plays one tick at each gate. The cars that pass are added to `gone`.
pub fn step_all(
  edit exits: List<Exit>,
  now: Int,
  edit gone: List<Car>,
  edit pulled_out: List<Car>,
) {
  proved require every exit in exits {
    every pass in exit.passes { pass.tick < now }
  }

  claim keep_their_cars(old exits, exits)
  claim every k, was in old exits { took_its_tick(was, exits[k], now) }
  claim gone == old gone + (old exits).filter_map(exit => exit.due(now))
  claim moved_on(old exits, exits, old gone, gone)
  claim lists_leavers(all_parked(old exits), all_parked(exits), old pulled_out, pulled_out)
  claim all_go_on(all_zippers(old exits), all_zippers(exits))

  for k in 0..exits.size {
    invariant exits.size == old exits.size and identical(exits[k..], (old exits)[k..])
    invariant keep_their_cars((old exits)[..k], exits[..k])
    invariant every j in 0..k { took_its_tick((old exits)[j], exits[j], now) }
    invariant gone == old gone + (old exits)[..k].filter_map(exit => exit.due(now))
    invariant moved_on((old exits)[..k], exits[..k], old gone, gone)
    invariant lists_leavers(
      all_parked((old exits)[..k]),
      all_parked(exits[..k]),
      old pulled_out,
      pulled_out,
    )
    invariant all_go_on(all_zippers((old exits)[..k]), all_zippers(exits[..k]))

    spec before = exits[..]
    spec gone_before = gone[..]
    if exits[k].step(now, edit pulled_out) is some(car) { gone.push(car) }
    prove identical(exits[..k], before[..k])
    prove moved_on((old exits)[..k], exits[..k], old gone, gone_before)
    prove moved_on([(old exits)[k]], [exits[k]], gone_before, gone)
    proof one_more(exits, k)
    proof one_more(old exits, k)
  }
}

// Whether `gone` grew by just the cars that went from the lanes to past the gates.
spec fn moved_on(before: [Exit], after: [Exit], was_gone: [Car], gone: [Car]) -> Bool {
  all_behind(after).size + gone.size == all_behind(before).size + was_gone.size and every car: Car {
    passed = copies(gone, car) - copies(was_gone, car)
    copies(all_behind(after), car) == copies(all_behind(before), car) - passed
      and copies(all_gone(after), car) == copies(all_gone(before), car) + passed
      and passed <= copies(all_behind(before), car) - copies(all_parked(before), car)
  }
}

// Gives an order to the merge where `track` joins, whichever gate that's behind.
pub fn set_ratio(edit exits: List<Exit>, track: Int, order: Order) {
  claim merges.all_obey(all_truths(old exits), all_truths(exits), track, order)
  claim differ_only_in_zippers(old exits, exits) and keep_their_cars(old exits, exits)
  claim all_behind(exits) == all_behind(old exits) and all_gone(exits) == all_gone(old exits)
  claim all_parked(exits) == all_parked(old exits)

  for k in 0..exits.size {
    invariant exits.size == old exits.size and identical(exits[k..], (old exits)[k..])

    spec before = exits[..]
    merges.set(edit exits[k].lane, track, order)
    prove identical(exits[..k], before[..k])
  }
}

pub spec fn differ_only_in_zippers(before: [Exit], after: [Exit]) -> Bool {
  after.size == before.size and every k, was in before {
    merges.differ_only_in_zippers(was.lane, after[k].lane)
      and after[k].gate == was.gate
      and after[k].passes == was.passes
  }
}

// Takes the parked cars that are `wanted` out of their fields, behind every gate.
pub fn release_all(edit exits: List<Exit>, wanted: fn(Car) -> Bool) -> List<Car> {
  claim only_lost_cars(old exits, exits) and gave_up(old exits, exits, result)
  claim all_zippers(exits) == all_zippers(old exits) and all_gone(exits) == all_gone(old exits)

  var cars = List<Car>()
  for k in 0..exits.size {
    invariant exits.size == old exits.size and identical(exits[k..], (old exits)[k..])
    invariant only_lost_cars((old exits)[..k], exits[..k])
    invariant gave_up((old exits)[..k], exits[..k], cars)

    spec before = exits[..]
    cars.append(graft.release(edit exits[k].lane, wanted))
    prove identical(exits[..k], before[..k])
    proof one_more(exits, k)
    proof one_more(old exits, k)
  }

  cars
}

spec fn only_lost_cars(before: [Exit], after: [Exit]) -> Bool {
  after.size == before.size and every k, was in before {
    after[k].gate == was.gate
      and after[k].passes == was.passes
      and every car: Car { copies(after[k].cars(), car) <= copies(was.cars(), car) }
  }
}

// Whether just these cars were taken away, and all of them were parked.
spec fn gave_up(before: [Exit], after: [Exit], cars: [Car]) -> Bool {
  all_behind(after).size + cars.size == all_behind(before).size and every car: Car {
    copies(all_behind(after), car) + copies(cars, car) == copies(all_behind(before), car)
      and copies(all_parked(after), car) + copies(cars, car) == copies(all_parked(before), car)
  }
}

// Adds a new lane behind `gate`. It either joins that gate's lanes at a junction, or opens the
// gate.
pub fn add_lane(
  edit exits: List<Exit>,
  gate: Gate,
  junction: graft.Junction?,
  take side: Lane,
  now: Int,
) {
  proved require side.source is :field(_)
  claim gained_lane(old exits, exits, side) and all_gone(exits) == all_gone(old exits)
  claim is_permutation(
    all_zippers(exits),
    all_zippers(old exits) + new_zippers(side.track, junction),
  )

  claim keep_their_gates(old exits, exits, gate, junction)
  claim every k, exit in exits {
    every car: Car {
      had = if k < old exits.size { copies((old exits)[k].cars(), car) } else { 0 }
      copies(exit.cars(), car)
        <= had + (if exit.gate == gate { copies(cars_behind(side), car) } else { 0 })
    }
  }

  match (exits.find_where(exit => exit.gate == gate), junction) {
    (some(open), some(place)) => {
      // allow(slow-guard): a lane is seldom added, and there are only a few dozen to search.
      graft.join(edit exits[open].lane, place, side, now)
      prove identical(exits[..open], (old exits)[..open])
      prove identical(exits[open + 1..], (old exits)[open + 1..])
      proof around(exits, open)
      proof around(old exits, open)
    }
    (none, none) => {
      exits.push(Exit { gate, lane: side })
      prove identical(exits[..old exits.size], old exits[..])
      proof one_more(exits, old exits.size)
    }
    else => panic("a lane has a junction just when its gate is open already")
  }
}

// Whether just the cars of the lane `side` were added, and those that are parked there still are.
spec fn gained_lane(before: [Exit], after: [Exit], side: Lane) -> Bool {
  all_behind(before).size + cars_behind(side).size == all_behind(after).size and every car: Car {
    copies(all_behind(before), car) + copies(cars_behind(side), car)
        == copies(all_behind(after), car)
      and copies(all_parked(before), car) + copies(parked_in(side.source), car)
        == copies(all_parked(after), car)
  }
}

pub spec fn new_zippers(track: Int, junction: graft.Junction?) -> [(Int, Zipper)] {
  if junction is none { [] } else { [(track, Zipper(zipper.one_for_one))] }
}

// Whether the open gates are as they were, but for `gate`, which a lane with no junction has
// opened.
pub spec fn keep_their_gates(
  before: [Exit],
  after: [Exit],
  gate: Gate,
  junction: graft.Junction?,
) -> Bool {
  after.size == before.size + Int(junction is none)
    and before.any(was => was.gate == gate) == (junction is not none)
    and every k, exit in after {
      if k < before.size {
        exit.gate == before[k].gate and exit.passes == before[k].passes
      } else {
        exit.gate == gate and exit.passes.is_empty()
      }
    }
}

proof fn one_more(exits: [Exit], k: Int) {
  require 0 <= k < exits.size

  spec exit = exits[k]
  claim all_behind(exits[..k + 1]) == all_behind(exits[..k]) + cars_behind(exit.lane)
  claim all_parked(exits[..k + 1]) == all_parked(exits[..k]) + parked_in(exit.lane.source)
  claim all_gone(exits[..k + 1]) == all_gone(exits[..k]) + exit.gone()
  claim all_zippers(exits[..k + 1]) == all_zippers(exits[..k]) + zippers(exit.lane)
  claim all_truths(exits[..k + 1]) == all_truths(exits[..k]) + truths(exit.lane)
}

proof fn around(exits: [Exit], k: Int) {
  require 0 <= k < exits.size

  spec front = exits[..k]
  spec exit = exits[k]
  spec back = exits[k + 1..]
  claim all_behind(exits) == all_behind(front) + cars_behind(exit.lane) + all_behind(back)
  claim all_parked(exits) == all_parked(front) + parked_in(exit.lane.source) + all_parked(back)
  claim all_gone(exits) == all_gone(front) + exit.gone() + all_gone(back)
  claim all_zippers(exits) == all_zippers(front) + zippers(exit.lane) + all_zippers(back)

  prove identical(exits, front + [exit] + back)
}

// A car that's at one gate is among those at them all.
pub proof fn are_gathered(exits: [Exit]) {
  claim every exit in exits {
    every car: Car {
      copies(cars_behind(exit.lane), car) <= copies(all_behind(exits), car)
        and copies(exit.gone(), car) <= copies(all_gone(exits), car)
    }
  }

  prove every k in 0..exits.size {
    every car: Car {
      copies(cars_behind(exits[k].lane), car) <= copies(all_behind(exits), car)
        and copies(exits[k].gone(), car) <= copies(all_gone(exits), car)
    }
  } by {
    around(exits, k)
  }
}

pub proof fn parked_are_behind(exits: [Exit]) {
  about all_parked(exits)
  claim every car: Car {
    copies(all_parked(exits), car) <= copies(all_behind(exits), car)
  }

  if exits.is_empty() { return }
  parked_are_behind(exits[..exits.size - 1])
}

pub proof fn truths_have_zippers(exits: [Exit]) {
  about all_truths(exits)
  claim all_truths(exits).size == all_zippers(exits).size
  claim every k, truth in all_truths(exits) { all_zippers(exits)[k] == (truth.track, truth.zipper) }

  if exits.is_empty() { return }
  truths_have_zippers(exits[..exits.size - 1])
}
