// All the cars of one night, from their spots to the gate. Other modules can only change a Traffic
// through these methods, so its rules hold whatever they do.
import ./graft
import ./lane {
  Car, Lane, Slots, cars_behind, copies, delay, lists_leavers, parked_in, ratios, zippers,
}
import ./merges
import ./turns { all_go_on, is_same_stretch, took_all_turns }
import ./zipper { Zipper, one_for_one }

// `road` is the lane that ends at the gate, and `gone` lists the cars that have passed it.
pub type Traffic {
  pub readonly car_count: Size,
  pub readonly road: Lane,
  pub readonly gone: List<Car> = [],
  pub readonly now: Int = 0,
}
  // Each car is in exactly one place: parked, in a lane, or gone. So none is lost or leaves twice.
  claim every car: Car {
    copies(cars_behind(@road), car) + copies(@gone, car)
      == (if 0 <= car < @car_count { 1 } else { 0 })
  }
  claim cars_behind(@road).size + @gone.size == @car_count

pub spec fn Traffic.parked(self) -> [Car] { parked_in(@road.source) }

// At first there's only the road, which is track 0, and its field holds every car. They'll pull
// out in the order of `rank`, lowest first.
pub fn Traffic.new(car_count: Size, length: Slots, rank: fn(Car) -> Int) -> Traffic {
  claim result.car_count == car_count and result.gone.is_empty() and result.now == 0
  claim zippers(result.road).is_empty()
  claim every car in 0..car_count { copies(result.parked(), car) == 1 }

  var parked = List<Car>()
  for car in 0..car_count { parked.push(car) }
  parked.sort_by(car => -rank(car))
  Traffic { car_count, road: Lane { track: 0, start: 0, length, source: :field(parked) } }
}

pub fn Traffic.is_over(self) -> Bool {
  claim result == cars_behind(@road).is_empty()
  claim if result {
    every car in 0..@car_count { copies(@gone, car) == 1 }
  }

  @gone.size == @car_count
}

// Plays one tick, and returns the car that passed the gate, if one did. Any cars that pull out of
// their spots are added to `pulled_out`.
pub fn Traffic.step(edit self, edit pulled_out: List<Car>) -> ignorable Car? {
  spec at_gate = (old @road).waiting(old @now)

  claim @car_count == old @car_count and @now == old @now + 1
  claim ratios(@road) == ratios(old @road)

  // Every merge in the tree goes on with its round, and holds no turn for an empty branch.
  claim took_all_turns(old @road.source, @road, old @now) and is_same_stretch(old @road, @road)
  claim all_go_on(zippers(old @road), zippers(@road))

  claim lists_leavers((old self).parked(), @parked(), old pulled_out, pulled_out)

  // A car at the gate leaves. If there's none, one gets nearer, so in the end every car leaves.
  claim result == at_gate
  claim if result is some(car) { copies((old self).parked(), car) == 0 }
  claim if at_gate is some(car) { @gone == old @gone + [car] } else { @gone == old @gone }
  claim if at_gate is none and not (old self).is_over() {
    delay(@road, @now) < delay(old @road, old @now)
  }

  leaver = @road.let_out(@now)
  if leaver is some(car) { @gone.push(car) }
  @road.advance(@now, edit pulled_out)
  proof turns.turns_keep_rounds(old @road, @road, @now)
  @now += 1
  leaver
}

// Sets the ratio of the merge where `track` joins, and a new ratio starts a new round there. Every
// other merge keeps its ratio and its place in its round, and no car moves.
pub fn Traffic.set_ratio(edit self, track: Int, order: merges.Order) {
  claim merges.all_obey(old @road, @road, track, order)
  claim merges.differ_only_in_zippers(old @road, @road) and @parked() == (old self).parked()
  claim identical(self, Traffic { ..old self, road: @road })

  merges.set(edit @road, track, order)
}

// Opens a new lane as `track`. It takes over the parked cars that have a `distance` from its mouth.
// Any that stand in its way pull out at once, and are added to `pulled_out`.
pub fn Traffic.open_lane(
  edit self,
  track: Int,
  length: Slots,
  junction: graft.Junction,
  distance: fn(Car) -> Int?,
  edit pulled_out: List<Car>,
) {
  claim identical(self, Traffic { ..old self, road: @road })
  claim lists_leavers((old self).parked(), @parked(), old pulled_out, pulled_out)

  // The old merges keep their ratios and their places in their rounds. The new one is one for one.
  claim is_permutation(zippers(@road), zippers(old @road) + [(track, Zipper(one_for_one))])

  cars = graft.release(edit @road, car => distance(car) is not none)
  side = graft.branch(
    track,
    length,
    cars,
    car => distance(car) else panic("only cars with a distance were released"),
    @now,
    edit pulled_out,
  )
  graft.join(edit @road, junction, side, @now)
}
