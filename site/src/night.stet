// One night's departure: the traffic, the tracks that it follows, and how long each car took.
import shading { Vec2 }
import ./exits { new_zippers }
import ./gates { Gate }
import ./grounds { Spot }
import ./lane { Car, copies }
import ./merges { Order }
import ./track { Track }
import ./traffic { Traffic, took_every_tick }
import ./turns { all_go_on, none_goes_back }
import ./zipper { Zipper, one_for_one }

// The main gate lets out two cars a second.
pub const ticks_per_hour = 7200

pub const still_parked: i32 = -1
pub const still_inside: i32 = -1

// For each spot, `homes` has the track that its car leaves by, `waits` has the tick at which it
// pulled out, and `gate_times` has the tick at which it passed its gate.
pub type Night {
  pub readonly traffic: Traffic,
  pub readonly tracks: List<Track>,
  pub readonly homes: List<i32>,
  pub readonly waits: List<i32>,
  pub readonly gate_times: List<i32>,
}
  // A spot has a wait just when its car has left it, and that's a tick that has been played.
  claim @waits.size == @traffic.car_count and @traffic.now >= 0
  claim every car, wait in @waits {
    copies(@traffic.parked(), car) == (if wait == still_parked { 1 } else { 0 })
  }
  claim every wait in @waits { wait == still_parked or 0 <= wait <= @traffic.now }

  // A car has a time to the gate just when it has passed the gate. That's never before it pulled
  // out, and nothing changes it afterward.
  claim @gate_times.size == @traffic.car_count
  claim every car, time in @gate_times {
    copies(@traffic.gone, car) == (if time == still_inside { 0 } else { 1 })
  }
  claim every car, time in @gate_times {
    time == still_inside or 0 <= @waits[car] <= time < @traffic.now
  }
  claim every method {
    every car, time in old @gate_times { time == still_inside or @gate_times.get(car) == time }
  }

  // A car is behind the gate that its lane leads to, or has passed that one, at its own time.
  claim @homes.size == @traffic.car_count and every home in @homes { 0 <= home < @tracks.size }
  claim every exit in @traffic.exits {
    every car, home in @homes {
      copies(exit.cars(), car) == 0 or @tracks[home].gate == exit.gate
    }
  }
  claim every exit in @traffic.exits {
    every pass in exit.passes { @gate_times.get(pass.car) == pass.tick }
  }

  // A car that has pulled out keeps its lane, and so its gate.
  claim every method {
    every car, wait in old @waits {
      wait == still_parked
        or (@homes.get(car) == old @homes[car] and @gate_of(car) == old @gate_of(car))
    }
  }

  // A gate is open just when a track runs to it. One that's shut has no exit, and lets out none.
  claim every gate: Gate {
    @traffic.exits.any(exit => exit.gate == gate)
      == @tracks.any(track => track.gate == gate and not track.has_merge())
  }

  // A track joins at just one merge, unless it runs to a gate, so an order for it reaches no other.
  claim @tracks.size >= 1 and every merge in @zippers() { 1 <= merge.0 < @tracks.size }
  claim every track: Int {
    @zippers().count(merge => merge.0 == track)
      == Int(1 <= track < @tracks.size and @tracks[track].has_merge())
  }

  // While a merge's ratio stays the same, nothing can give a branch its turn over again.
  claim every method { none_goes_back((old self).zippers(), @zippers()) }

pub spec fn Night.zippers(self) -> [(Int, Zipper)] { @traffic.zippers() }

// Whether the cars that left their spots were given the time, and no other wait changed.
spec fn timed_leavers(before: Night, after: Night) -> Bool {
  after.waits.size == before.waits.size and every car, wait in before.waits {
    has_left = before.traffic.parked().has(car) and not after.traffic.parked().has(car)
    after.waits[car] == if has_left { before.traffic.now } else { wait }
  }
}

// The same for the cars that passed the gate.
spec fn timed_at_gate(before: Night, after: Night) -> Bool {
  after.gate_times.size == before.gate_times.size and every car, time in before.gate_times {
    has_passed = after.traffic.gone.has(car) and not before.traffic.gone.has(car)
    after.gate_times[car] == if has_passed { before.traffic.now } else { time }
  }
}

// The first track is the road.
pub fn Night.new(spots: [Spot], tracks: [Track]) -> Night {
  require tracks[0].gate == :main and not tracks[0].has_merge()
  claim identical(result.tracks[..], tracks)
  claim result.traffic.now == 0 and result.traffic.gone.is_empty()
  claim result.traffic.car_count == spots.size
  claim every merge in result.zippers() { merge.1 == Zipper(one_for_one) }

  road = tracks[0]
  drives = spots.map(spot => drive(spot, road.tip()))
  var night = Night {
    traffic: Traffic(spots.size, road.length(), car => drives[car]),
    tracks: [road],
    homes: List.filled(spots.size, 0),
    waits: List.filled(spots.size, still_parked),
    gate_times: List.filled(spots.size, still_inside),
  }

  for track in tracks[1..] { night.open(track, spots) }
  night
}

pub fn Night.hours(self) -> F32 { F32(@traffic.now) / ticks_per_hour }

pub fn Night.gate_of(self, car: Car) -> Gate { @tracks[@homes[car]].gate }

// Plays this many ticks, or until the last car has gone.
pub fn Night.play(edit self, ticks: Int) {
  claim @traffic.now == old @traffic.now + max(ticks, 0) or @traffic.gone.size == @traffic.car_count
  claim all_go_on((old self).zippers(), @zippers()) and identical(@tracks, old @tracks)

  // A wait that has ended never changes, and the others can only end during these ticks.
  claim @waits.size == old @waits.size
  claim every car, wait in old @waits {
    @waits[car] == wait or (wait == still_parked and old @traffic.now <= @waits[car] < @traffic.now)
  }

  // Every tick goes through `tick`, which gives a car its exact times.
  claim never uses Traffic.step except [Night.tick]

  for _ in 0..ticks {
    if @traffic.is_over() { return }
    @tick()
  }
}

fn Night.tick(edit self) {
  claim took_every_tick(old @traffic, @traffic)
  claim timed_leavers(old self, self) and timed_at_gate(old self, self)

  var pulled_out = List<Car>()
  (now, gone_before) = (@traffic.now, @traffic.gone.size)
  @traffic.step(edit pulled_out)
  proof leavers_have_left(old @traffic, @traffic, pulled_out, @waits)
  stamp(edit @gate_times, @traffic.gone[gone_before..], now)
  stamp(edit @waits, pulled_out, now)
}

// Since no car is parked twice, those that are listed as pulling out are no longer parked.
proof fn leavers_have_left(before: Traffic, after: Traffic, pulled_out: [Car], waits: [i32]) {
  require lane.lists_leavers(before.parked(), after.parked(), [], pulled_out)
  require every car, wait in waits { copies(before.parked(), car) == Int(wait == still_parked) }
  claim every car, _ in waits {
    pulled_out.has(car) == (before.parked().has(car) and not after.parked().has(car))
  }
}

// Gives these cars a new value, in a list that has one for each car.
fn stamp(edit values: List<i32>, cars: [Car], value: Int) {
  claim values.size == old values.size
  claim every car, was in old values {
    values[car] == if cars.has(car) { value } else { was }
  }

  for car in cars { values[car] = i32(value) }
}

pub fn Night.set_ratio(edit self, track: Int, order: Order) {
  claim merges.all_obey((old @traffic).truths(), @traffic.truths(), track, order)
  claim identical(self, Night { ..old self, traffic: @traffic })

  @traffic.set_ratio(track, order)
}

// The new lane takes the parked cars that stand on it, and those that prefer its tip to their own.
pub fn Night.open(edit self, take track: Track, spots: [Spot]) {
  claim @tracks.size == old @tracks.size + 1
  claim is_permutation(
    @zippers(),
    (old self).zippers() + new_zippers(old @tracks.size, track.junction),
  )
  claim timed_leavers(old self, self) and @gate_times == old @gate_times

  distances = @catchment(track, spots)
  var pulled_out = List<Car>()
  taken = @traffic.open_lane(
    @tracks.size,
    track.length(),
    track.gate,
    track.junction,
    car => distances[car],
    edit pulled_out,
  )
  stamp(edit @homes, taken, @tracks.size)
  stamp(edit @waits, pulled_out, @traffic.now)
  @tracks.push(track)
}

// For each car that a new track would take, how far it is from that track's mouth. That's in slots
// for one that stands on the track, and is past the last slot for any other.
fn Night.catchment(self, track: Track, spots: [Spot]) -> List<Int?> {
  reach = track.gauge.half_width + 1
  bounds = track.path.bounds(reach)
  (tip, length) = (Tip(track), track.length())
  tips = @tracks.map(other => Tip(other))
  List.filled_by(spots.size, car => {
    spot = spots[car]
    if @waits[car] != still_parked { return none }
    if bounds.has(spot.at) {
      offset = track.path.offset_of(spot.at)
      if offset.away < reach { return max(track.slot_at(offset.along), 0) }
    }

    if tip.cost(spot) < tips[@homes[car]].cost(spot) { length + drive(spot, tip.at) } else { none }
  })
}

data Tip { at: Vec2, field: Int }

fn Tip.new(track: Track) -> Tip {
  Tip { at: track.tip(), field: grounds.nearest_field(track.tip()) }
}

// Drivers make for the nearest tip, but only go through a hedge if their own field has none.
fn Tip.cost(self, spot: Spot) -> F32 {
  (@at - spot.at).length() + (if spot.field == @field { 0 } else { 1000 })
}

// The way to a tip, in centimeters, for a car that drives along its row and then turns. Cars pull
// out in this order, so that the grass which they cross is already empty.
fn drive(spot: Spot, tip: Vec2) -> Int {
  offset = tip - spot.at
  ((offset.dot(spot.facing).abs() + offset.cross(spot.facing).abs()) * 100).to_int_clamped()
}

// The mean time to the gate of each track's cars, in hours, or none for a track that has no cars.
// A car that has yet to get there counts with the time so far.
pub fn Night.mean_gate_times(self) -> List<F32?> {
  var cars = List.filled(@tracks.size, 0), ticks = List.filled(@tracks.size, 0)
  for car, home in @homes {
    cars[home] += 1
    time = @gate_times[car]
    ticks[home] += if time == still_inside { @traffic.now } else { Int(time) }
  }

  List.filled_by(cars.size, track => if cars[track] > 0 {
    F32(ticks[track]) / F32(cars[track]) / ticks_per_hour
  } else {
    none
  })
}

// How a whole night went: the mean of all the cars' times to the gate, and the last one's time.
pub data Outcome { mean_hours: F32, last_hours: F32 }

// This is none until the last car has gone.
pub fn Night.outcome(self) -> Outcome? {
  if not @traffic.is_over() { return none }
  last = try @gate_times.max()
  Outcome {
    mean_hours: F32(@gate_times.sum(time => Int(time))) / F32(@gate_times.size) / ticks_per_hour,
    last_hours: F32(last) / ticks_per_hour,
  }
}
