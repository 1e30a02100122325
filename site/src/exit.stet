// An exit is an open gate, with the tree of lanes that leads to it.
import ./gates { Gate }
import ./lane {
  Car, Lane, cars_behind, copies, copies_in, delay, lists_leavers, parked_in, zippers,
}
import ./merges
import ./turns { all_go_on, is_same_stretch, took_all_turns }

pub data Pass { car: Car, tick: Int }

// `lane` ends at the gate, and `passes` has the cars that have gone through, with the latest last.
pub data Exit { gate: Gate, lane: Lane, passes: List<Pass> = [] }

pub spec fn Exit.gone(self) -> [Car] { @passes.map(pass => pass.car) }

// The cars that have left by this gate, and those that are to come.
pub spec fn Exit.cars(self) -> [Car] { cars_behind(@lane) + @gone() }

// Whether this is a back gate that a car passed on the tick before.
spec fn Exit.rests(self, now: Int) -> Bool {
  @gate != :main and @passes.last() is some(last) and last.tick == now - 1
}

// The most ticks that can go by before a car passes the gate, if any is to come.
spec fn Exit.delay(self, now: Int) -> Int { delay(@lane, now) + Int(@rests(now)) }

// The car that has to pass at this tick: the one that's waiting, unless the gate rests.
pub spec fn Exit.due(self, now: Int) -> Car? {
  if @rests(now) { none } else { @lane.waiting(now) }
}

// All that the tick `now` has to do at one gate and behind it. No other gate comes into this.
pub spec fn took_its_tick(was: Exit, exit: Exit, now: Int) -> Bool {
  exit.gate == was.gate
    and is_same_stretch(was.lane, exit.lane)
    and took_all_turns(was.lane.source, exit.lane, now)
    and match was.due(now) {
      some(car) => exit.passes == was.passes + [Pass { car, tick: now }]
      none => exit.passes == was.passes
        and (cars_behind(was.lane).is_empty() or exit.delay(now + 1) < was.delay(now))
    }
}

// Plays one tick, and returns the car that passed the gate, if one did. Any cars that pull out of
// their spots are added to `pulled_out`.
pub fn Exit.step(edit self, now: Int, edit pulled_out: List<Car>) -> Car? {
  proved require every pass in @passes { pass.tick < now }
  claim result == (old self).due(now) and took_its_tick(old self, self, now)
  claim every car: Car {
    copies(cars_behind(@lane), car) + copies_in(result, car) == copies(cars_behind(old @lane), car)
      and copies(@gone(), car) == copies((old self).gone(), car) + copies_in(result, car)
  }

  claim if result is some(car) {
    copies(parked_in(old @lane.source), car) < copies(cars_behind(old @lane), car)
  }

  claim cars_behind(@lane).size + Int(result is not none) == cars_behind(old @lane).size
  claim all_go_on(zippers(old @lane), zippers(@lane))
  claim lists_leavers(
    parked_in(old @lane.source),
    parked_in(@lane.source),
    old pulled_out,
    pulled_out,
  )

  is_held = @passes.last() is some(last) and now - last.tick < @gate.ticks_per_car
  leaver = if is_held { none } else { @lane.let_out(now) }
  if leaver is some(car) { @passes.push(Pass { car, tick: now }) }
  @lane.advance(now, edit pulled_out)
  proof turns.turns_keep_rounds(old @lane, @lane, now)
  leaver
}

// How many cars have passed a gate, and how many are to come. `last_tick` is when the last one
// passed, once none is to come.
pub data Tally { passed: Int, to_come: Int, last_tick: Int? }

pub fn Exit.tally(self) -> Tally {
  claim result.passed == @gone().size and result.to_come == cars_behind(@lane).size
  claim (result.last_tick is none) == (result.to_come > 0 or result.passed == 0)
  claim if result.last_tick is some(tick) { tick == @passes[@passes.size - 1].tick }

  to_come = merges.count_behind(@lane)
  Tally {
    passed: @passes.size,
    to_come,
    last_tick: if to_come == 0 { @passes.last()?.tick } else { none },
  }
}
