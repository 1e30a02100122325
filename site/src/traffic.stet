// All the cars of one night, from their spots to the gates. Other modules can only change a Traffic
// through these methods, so its rules hold whatever they do.
import ./exit { Exit, took_its_tick }
import ./exits { all_behind, all_gone, all_parked, all_truths, all_zippers, keep_their_cars }
import ./gates { Gate }
import ./graft
import ./lane { Car, Lane, Slots, copies, lists_leavers }
import ./merges { Standing, Truth }
import ./turns { all_go_on }
import ./zipper { Zipper }

// `exits` has the open gates, with the main one first. `gone` lists the cars that have passed any.
pub type Traffic {
  pub readonly car_count: Size,
  pub readonly exits: List<Exit>,
  pub readonly gone: List<Car> = [],
  pub readonly now: Int = 0,
}
  // Each car is in exactly one place: parked, in a lane, or gone. So none is lost or leaves twice.
  claim every car: Car {
    copies(all_behind(@exits), car) + copies(@gone, car)
      == (if 0 <= car < @car_count { 1 } else { 0 })
  }
  claim all_behind(@exits).size + @gone.size == @car_count

  // A car that has gone passed just one of the open gates, at a tick that has been played.
  claim every car: Car { copies(all_gone(@exits), car) == copies(@gone, car) }
  claim every exit in @exits {
    every pass in exit.passes { pass.tick < @now }
  }

  // A back gate never lets out cars on two ticks in a row, and no gate is open twice over.
  claim every exit in @exits {
    exit.gate == :main
      or every k in 1..exit.passes.size { exit.passes[k].tick >= exit.passes[k - 1].tick + 2 }
  }
  claim every k, exit in @exits {
    every earlier in 0..k { @exits[earlier].gate != exit.gate }
  }

pub spec fn Traffic.parked(self) -> [Car] { all_parked(@exits) }

pub spec fn Traffic.zippers(self) -> [(Int, Zipper)] { all_zippers(@exits) }

pub spec fn Traffic.truths(self) -> [Truth] { all_truths(@exits) }

// At first there's only the road, which is track 0, and its field holds every car. They'll pull
// out in the order of `rank`, lowest first.
pub fn Traffic.new(car_count: Size, length: Slots, rank: fn(Car) -> Int) -> Traffic {
  claim result.car_count == car_count and result.gone.is_empty() and result.now == 0
  claim result.zippers().is_empty()
  claim every car in 0..car_count { copies(result.parked(), car) == 1 }

  var parked = List<Car>()
  for car in 0..car_count { parked.push(car) }
  parked.sort_by(car => -rank(car))
  road = Lane { track: 0, start: 0, length, source: :field(parked) }
  Traffic { car_count, exits: [Exit { gate: :main, lane: road }] }
}

pub fn Traffic.is_over(self) -> Bool {
  claim result == all_behind(@exits).is_empty()
  claim if result {
    every car in 0..@car_count { copies(@gone, car) == 1 }
  }

  @gone.size == @car_count
}

// How every merge stands, behind every gate.
pub fn Traffic.survey(self) -> List<Standing> { @exits.flat_map(exit => merges.survey(exit.lane)) }

// Plays one tick. Any cars that pull out of their spots are added to `pulled_out`.
pub fn Traffic.step(edit self, edit pulled_out: List<Car>) {
  claim @car_count == old @car_count and @now == old @now + 1

  // A car at a gate leaves, unless that gate rests. If none does, one gets nearer, so in the end
  // every car leaves. Every merge keeps its ratio, goes on with its round, and holds no turn for an
  // empty branch.
  claim took_every_tick(old self, self)
  claim all_go_on((old self).zippers(), @zippers()) and keep_their_cars(old @exits, @exits)
  claim @gone == old @gone + (old @exits).filter_map(exit => exit.due(old @now))
  claim every car: Car {
    copies(@gone, car) == copies(old @gone, car) + copies(@gone[old @gone.size..], car)
      and copies(@gone, car) + copies((old self).parked(), car) <= Int(0 <= car < @car_count)
  }

  // The cars that were added to `gone` are those that the gates noted at this tick.
  claim every k, exit in @exits {
    every pass in exit.passes {
      if @gone[old @gone.size..].has(pass.car) {
        pass.tick == old @now and 0 <= pass.car < @car_count
      } else {
        (old @exits)[k].passes.has(pass)
      }
    }
  }

  claim lists_leavers((old self).parked(), @parked(), old pulled_out, pulled_out)

  proof exits.are_gathered(@exits)
  exits.step_all(edit @exits, @now, edit @gone, edit pulled_out)
  spec passed = @gone[old @gone.size..]

  prove every car: Car {
    copies(passed, car) + copies(old @gone, car) <= Int(0 <= car < @car_count)
  }

  prove every was in old @exits {
    every pass in was.passes {
      copies(was.gone(), pass.car) > 0 and copies(passed, pass.car) == 0
    }
  }

  prove every was in old @exits {
    if was.due(@now) is some(car) { copies(passed, car) > 0 }
  }

  @now += 1
}

pub spec fn took_every_tick(before: Traffic, after: Traffic) -> Bool {
  after.exits.size == before.exits.size
    and every k, was in before.exits { took_its_tick(was, after.exits[k], before.now) }
}

// Sets the ratio of the merge where `track` joins, and a new ratio starts a new round there. Every
// other merge keeps its ratio and its place in its round, and no car moves.
pub fn Traffic.set_ratio(edit self, track: Int, order: merges.Order) {
  claim merges.all_obey((old self).truths(), @truths(), track, order)
  claim exits.differ_only_in_zippers(old @exits, @exits) and keep_their_cars(old @exits, @exits)
  claim @parked() == (old self).parked()
  claim @zippers().size == (old self).zippers().size and every k, was in (old self).zippers() {
    @zippers()[k] == was or (@zippers()[k].0 == was.0 and @zippers()[k].1.ratio != was.1.ratio)
  }

  claim identical(self, Traffic { ..old self, exits: @exits })

  exits.set_ratio(edit @exits, track, order)
}

// Opens a new lane as `track`, which leads to `gate`. It either joins the gate's lanes at a
// junction, or opens the gate. It takes over the parked cars that have a `distance` from its mouth,
// and returns them. Any that stand in its way pull out at once, and are added to `pulled_out`.
pub fn Traffic.open_lane(
  edit self,
  track: Int,
  length: Slots,
  gate: Gate,
  junction: graft.Junction?,
  distance: fn(Car) -> Int?,
  edit pulled_out: List<Car>,
) -> ignorable List<Car> {
  claim identical(self, Traffic { ..old self, exits: @exits })
  claim lists_leavers((old self).parked(), @parked(), old pulled_out, pulled_out)

  // The old merges keep their ratios and their places in their rounds. A new one is one for one.
  claim is_permutation(@zippers(), (old self).zippers() + exits.new_zippers(track, junction))

  // Only parked cars go over to the new lane's gate, and every other car keeps its own.
  claim exits.keep_their_gates(old @exits, @exits, gate, junction)
  claim every car: Car { copies(result, car) <= copies((old self).parked(), car) }
  claim every k, exit in @exits {
    every car: Car {
      copies(exit.cars(), car) == 0
        or if copies(result, car) > 0 {
          exit.gate == gate
        } else {
          k < old @exits.size and copies((old @exits)[k].cars(), car) > 0
        }
    }
  }

  cars = exits.release_all(edit @exits, car => distance(car) is not none)
  proof exits.are_gathered(@exits)
  side = graft.branch(
    track,
    length,
    cars,
    car => distance(car) else panic("only cars with a distance were released"),
    @now,
    edit pulled_out,
  )

  exits.add_lane(edit @exits, gate, junction, side, @now)
  cars
}
