// The lanes to a gate form a tree. Each is a queue, which is fed either by a field of parked cars
// or by a merge of two more lanes. Time goes in ticks, and in one tick a car can move up one slot.
import ./turns { slowed_no_car, took_all_turns }
import ./zipper { Zipper }

// A car is known by the number of the spot that it was parked in.
pub type Car = Int

pub type Slots = Int where it >= 1

// `due` is the tick at which the car would reach the lane's mouth if nothing were in its way.
pub data Driver { car: Car, due: Int }

// A field's last car is the next to pull out.
pub type Source = field(List<Car>) | merge(Merge)

// `is_counted` is whether the zipper's ratio came from a count of the cars.
pub data Merge { zipper: Zipper, main: Lane, side: Lane, is_counted: Bool = false }

// A track is a line that someone drew, and its merges cut it into lanes. This lane's mouth is
// `start` slots from the mouth of its track, and it has `length` slots. `passed` counts the cars
// that have left it.
pub data Lane {
  track: Int,
  start: Int,
  length: Slots,
  queue: Deque<Driver> = Deque(),
  passed: Int = 0,
  source: Source,
}

// Every car that has yet to come out of the lane, whether it's in it or anywhere upstream.
pub spec fn cars_behind(lane: Lane) -> [Car] {
  lane.queue.map(driver => driver.car) + cars_in(lane.source)
}

pub spec fn cars_in(source: Source) -> [Car] {
  match source {
    :field(parked) => parked
    :merge(merge) => cars_behind(merge.main) + cars_behind(merge.side)
  }
}

// The cars that are still in their spots, in all the fields upstream.
pub spec fn parked_in(source: Source) -> [Car] {
  claim every car: Car { copies(result, car) <= copies(cars_in(source), car) }

  match source {
    :field(parked) => parked
    :merge(merge) => parked_in(merge.main.source) + parked_in(merge.side.source)
  }
}

pub spec fn copies(cars: [Car], car: Car) -> Int { cars.count(other => other == car) }

pub spec fn copies_in(found: Car?, car: Car) -> Int {
  if found == some(car) { 1 } else { 0 }
}

// Whether `pulled_out` grew by just the cars that left their spots, given those that are parked
// before and after.
pub spec fn lists_leavers(before: [Car], after: [Car], listed: [Car], pulled_out: [Car]) -> Bool {
  pulled_out.size >= listed.size and pulled_out[..listed.size] == listed and every car: Car {
    copies(pulled_out, car) - copies(listed, car) == copies(before, car) - copies(after, car)
  }
}

// Each merge's ratio and its place in its round, with the track that joins there.
pub spec fn zippers(lane: Lane) -> [(Int, Zipper)] {
  :merge(merge) = lane.source else return []
  [(merge.side.track, merge.zipper)] + zippers(merge.main) + zippers(merge.side)
}

// The most ticks that can pass before a car is waiting at the lane's mouth, if any is left.
pub spec fn delay(lane: Lane, now: Int) -> Int {
  claim result >= 0

  if cars_behind(lane).is_empty() { return 0 }
  if lane.queue.first() is some(first) { return max(first.due - now, 0) }
  match lane.source {
    :field(_) => lane.length
    :merge(merge) => lane.length + max(delay(merge.main, now), delay(merge.side, now))
  }
}

// The car that's waiting at the lane's mouth, if one has got that far.
pub fn Lane.waiting(self, now: Int) -> Car? {
  first = try @queue.first()
  if first.due <= now { first.car } else { none }
}

pub fn Lane.let_out(edit self, now: Int) -> Car? {
  claim result == (old self).waiting(now)
  claim every car: Car {
    copies(cars_behind(self), car) + copies_in(result, car) == copies(cars_behind(old self), car)
  }

  car = try @waiting(now)
  @queue.pop_front()
  @passed += 1
  car
}

spec fn counted(before: Zipper, after: Zipper) -> (Int, Int) {
  (after.from_main - before.from_main, after.from_side - before.from_side)
}

// Lets one car through, from the branch whose turn it is.
fn Merge.let_through(edit self, now: Int) -> Car? {
  spec main_car = (old @main).waiting(now)
  spec side_car = (old @side).waiting(now)

  // While both branches have a car, the one that goes is the one that the zipper counts.
  claim @zipper.ratio == old @zipper.ratio
  claim if main_car is not none and side_car is not none {
    (result == main_car and counted(old @zipper, @zipper) == (1, 0))
      or (result == side_car and counted(old @zipper, @zipper) == (0, 1))
  }

  // A branch that has the only car goes at once.
  claim if side_car is none {
    result == main_car and counted(old @zipper, @zipper) == (0, 0)
  }

  claim if main_car is none {
    result == side_car and counted(old @zipper, @zipper) == (0, 0)
  }

  match try @zipper.choose(@main.waiting(now) is not none, @side.waiting(now) is not none) {
    :main => @main.let_out(now)
    :side => @side.let_out(now)
  }
}

// Plays one tick of this lane and of all those upstream. Any car that pulls out of its spot is
// added to `pulled_out`.
pub fn Lane.advance(edit self, now: Int, edit pulled_out: List<Car>) {
  claim every car: Car {
    copies(cars_behind(self), car) == copies(cars_behind(old self), car)
  }

  claim cars_behind(self).size == cars_behind(old self).size

  claim lists_leavers(parked_in(old @source), parked_in(@source), old pulled_out, pulled_out)

  // If there's room past a merge, a waiting car goes through it.
  claim if (old self).source is :merge(before) and (old self).queue.size < old @length {
    before.main.waiting(now) is none and before.side.waiting(now) is none
      or @queue.size == (old self).queue.size + 1
  }

  // Every merge upstream does the same, and each keeps its ratio and its place in its round.
  claim took_all_turns(old @source, self, now) and slowed_no_car(old self, self, 0, now)

  // The lanes never lock up: if no car is at the mouth, one gets nearer to it.
  claim if (old self).waiting(now) is none and not cars_behind(old self).is_empty() {
    delay(self, now + 1) < delay(old self, now)
  }

  if @queue.size < @length and @source.next(now, edit pulled_out) is some(car) {
    @queue.push_back(Driver { car, due: now + @length })
  }

  if edit @source is :merge(merge) {
    merge.main.advance(now, edit pulled_out)
    merge.side.advance(now, edit pulled_out)
  }
}

fn Source.next(edit self, now: Int, edit pulled_out: List<Car>) -> Car? {
  match edit self {
    :merge(merge) => merge.let_through(now)
    :field(parked) => {
      car = try parked.pop()
      pulled_out.push(car)
      car
    }
  }
}
