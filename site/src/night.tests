import shading { vec2 }
import ./grounds { Grounds }
import ./helpers { Across, Down }
import ./lane { Lane }
import ./path { Path }
import ./plans { Plan }
import ./sketch
import ./zipper { Ratio }

fn fishbone_night(land: Grounds) -> Night { Night(land.spots, Plan.fishbone.tracks(land.road)) }

// A Night alone has no pace and no marshal. `whole_nights.play_out` is for a World, which has both.
fn play_all_ticks(edit night: Night) {
  night.play(60_000)
  expect night.traffic.is_over()
}

fn cars_of(night: Night, track: Int) -> List<Int> {
  List.filled_by(night.homes.size, car => Int(car)).filter(car => night.homes[car] == track)
}

// Each track's mean wait to pull out, on a night that's over.
fn hours_waited(night: Night) -> List<F64> {
  List.filled_by(night.tracks.size, track => {
    cars = cars_of(night, track)
    F64(cars.sum(car => Int(night.waits[car]))) / F64(cars.size) / 7200.0
  })
}

test "under every plan, all fifty thousand cars leave once, without a pause" {
  land = Grounds()
  var night = Night(land.spots, each(Plan.all).tracks(land.road))
  play_all_ticks(edit night)
  expect night.traffic.gone.sorted() == List.filled_by(50_000, car => Int(car))
  expect not night.waits.has(still_parked)
  expect night.traffic.gone.map(car => night.gate_times[car]) == night.gate_times.sorted()

  // A gate is only idle while the first cars are on their way to it.
  expect night.traffic.now <= 50_000 + night.tracks[0].length()
  for exit in night.traffic.exits {
    busy_ticks = exit.passes.size * if exit.gate == :main { 1 } else { 2 }
    expect exit.passes.all(pass => pass.tick < busy_ticks + night.tracks[exit.lane.track].length())
  }
}

// What someone standing at a merge can see of one branch.
data Sight { has_car: Bool, passed: Int }
data MergeSight { track: Int, main: Sight, side: Sight, has_room: Bool }

fn look_at_merges(lane: Lane, now: Int) -> List<MergeSight> {
  :merge(merge) = lane.source else return []
  here = MergeSight {
    track: merge.side.track,
    main: look_at_branch(merge.main, now),
    side: look_at_branch(merge.side, now),
    has_room: lane.queue.size < lane.length,
  }

  [here] + look_at_merges(merge.main, now) + look_at_merges(merge.side, now)
}

fn look_at_all_merges(traffic: Traffic) -> List<MergeSight> {
  traffic.exits.flat_map(exit => look_at_merges(exit.lane, traffic.now))
}

fn look_at_branch(lane: Lane, now: Int) -> Sight {
  Sight { has_car: (lane.queue.first()?.due else now + 1) <= now, passed: lane.passed }
}

test "all night long, every merge repeats its round, and holds no turn for an empty branch" {
  land = Grounds()
  var night = Night(land.spots, each(Plan.delta, Plan.four_gates).tracks(land.road))
  (main_turns, side_turns, round) = each((4, 3, "mmsmsms"), (3, 0, "mmm"), (0, 1, "s"))
  ratio = Ratio { main: main_turns, side: side_turns }
  for track in 1..night.tracks.size { night.set_ratio(track, :given(ratio)) }

  // For each merge, this has who went on each turn that both branches wanted.
  var turns: List<Text> = List.filled(night.tracks.size, "")
  var seen = look_at_all_merges(night.traffic)
  while not night.traffic.is_over() {
    night.play(1)
    next = look_at_all_merges(night.traffic)
    for k, was in seen {
      (main, side) = (next[k].main.passed - was.main.passed, next[k].side.passed - was.side.passed)
      expect main + side == 1 or not (next[k].has_room and (was.main.has_car or was.side.has_car))
      if was.main.has_car and was.side.has_car {
        turns[was.track].add("m".repeat(main) + "s".repeat(side))
      }
    }

    seen = next
  }

  for track in 1..turns.size {
    if not night.tracks[track].has_merge() { continue }
    expect turns[track].size > 1000
    expect round.repeat(turns[track].size).starts_with(turns[track])
  }
}

test "all night long, a waiting car passes its own gate unless that's a back gate that was just used" {
  land = Grounds()
  var night = Night(land.spots, Plan.four_gates.tracks(land.road)), was_used = [false; 4]
  while not night.traffic.is_over() {
    (now, gone) = (night.traffic.now, night.traffic.gone.size)
    var wanted = List<Car>()
    for exit in night.traffic.exits {
      may_pass = exit.gate == :main or not was_used[Int(exit.gate)]
      was_used[Int(exit.gate)] = false
      first = exit.lane.queue.first() else continue
      if first.due > now or not may_pass { continue }
      expect night.gate_of(first.car) == exit.gate
      wanted.push(first.car)
      was_used[Int(exit.gate)] = true
    }

    night.play(1)
    expect night.traffic.gone[gone..] == wanted and wanted.all(car => night.gate_times[car] == now)
  }

  expect night.traffic.gone.sorted() == List.filled_by(50_000, car => Int(car))
}

// Whether every branch that has cars behind it has one at its merge.
fn has_no_gaps(road: Lane, now: Int) -> Bool {
  sights = look_at_merges(road, now)
  for k, at in merges.survey(road) {
    if sights[k].main.has_car != (at.main_cars > 0) { return false }
    if sights[k].side.has_car != (at.side_cars > 0) { return false }
  }

  true
}

test "once the lanes have filled, a branch has a car at its merge until it has none left" {
  land = Grounds()
  var night = Night(land.spots, each(Plan.fishbone, Plan.delta).tracks(land.road))
  night.play(2000)
  while not night.traffic.is_over() {
    expect has_no_gaps(night.traffic.exits[0].lane, night.traffic.now)
    night.play(7)
  }
}

test "with polite merges the back fields wait for hours, and the front one doesn't" {
  var night = fishbone_night(Grounds())
  play_all_ticks(edit night)
  waits = hours_waited(night)
  expect waits[1] < 0.7 and waits[10] > 4
}

test "a marshal evens out the fields' waits, without making the night any longer" {
  land = Grounds()
  var polite = fishbone_night(land), night = fishbone_night(land)
  for track in 1..night.tracks.size { night.set_ratio(track, :by_count) }
  play_all_ticks(edit polite)
  play_all_ticks(edit night)
  waits = hours_waited(night).sorted()
  expect waits.size == 11 and waits[10] - waits[0] < 0.5
  expect night.traffic.now == polite.traffic.now
}

test "a lane drawn late takes the parked cars near its tip, and no others" {
  land = Grounds()
  var night = fishbone_night(land)
  night.play(5000)
  before = night
  night.open(
    sketch.track_from([vec2(1050, 90), vec2(900, 100), vec2(880, 470)], night.tracks),
    land.spots,
  )
  taken = List.filled_by(50_000, car => Int(car)).filter(car => night.homes[car] == 11)
  expect taken.size > 1000
  expect taken.all(car => before.waits[car] == still_parked and land.spots[car].field is 2 | 3)
  play_all_ticks(edit night)
  expect not night.waits.has(still_parked)
}

test "a car that's parked or in a lane counts with the time so far, until it passes the gate" {
  land = Grounds()
  var night = Night(land.spots[..2], Plan.bare.tracks(land.road))
  night.play(1)
  expect night.waits.sorted() == [still_parked, 0]
  expect night.gate_times == [still_inside, still_inside]
  expect night.mean_gate_times() == [some(1.0 / ticks_per_hour)]

  drive = night.tracks[0].length()
  night.play(drive)
  expect night.gate_times.sorted() == [still_inside, i32(drive)]
  expect night.mean_gate_times() == [some((F32(drive) + 0.5) / ticks_per_hour)]
}

test "the waits are the same, however many ticks a frame plays" {
  land = Grounds()
  var at_once = fishbone_night(land), singly = fishbone_night(land)
  at_once.play(3000)
  for _ in 0..3000 { singly.play(1) }
  expect at_once.waits == singly.waits and at_once.waits.has(2999)
}

test "the cars that stand in a new lane's way have waited until it's opened" {
  land = Grounds()
  var night = fishbone_night(land)
  night.play(700)
  before = night.waits
  stroke = [vec2(1640, 680), vec2(1640, 880)]
  night.open(sketch.track_from(stroke, night.tracks), land.spots)

  moved = List.filled_by(50_000, car => Int(car)).filter(car => night.waits[car] != before[car])
  expect moved.size > 50
  expect moved.all(car => before[car] == still_parked and night.waits[car] == 700)
  expect moved.all(car => night.tracks[11].path.offset_of(land.spots[car].at).away < 12)
}

// The track of the field that each car is parked in, or none if it has pulled out.
fn note_fields(lane: Lane, edit fields: List<Int?>) {
  match lane.source {
    :field(parked) => for car in parked { fields[car] = lane.track }
    :merge(merge) => {
      note_fields(merge.main, edit fields)
      note_fields(merge.side, edit fields)
    }
  }
}

test "a track's mean time to the gate is that of the cars that really leave by it" {
  land = Grounds()
  var night = Night(land.spots, Plan.delta.tracks(land.road))
  var fields: List<Int?> = List.filled(50_000, none)
  note_fields(night.traffic.exits[0].lane, edit fields)

  // Those that are in no field stood in a lane's way, and left by it.
  expect fields.count(field => field is not none) > 40_000
  for car, field in fields { expect field is none or field == Int(night.homes[car]) }

  night.play(each(20_000, 60_000))
  means = night.mean_gate_times()
  for track in 0..night.tracks.size {
    ticks = cars_of(night, track)
      .map(car => Int(night.gate_times[car]))
      .map(time => if time < 0 { night.traffic.now } else { time })
    hours = F64(ticks.sum()) / F64(ticks.size) / 7200.0
    expect (F64(means[track] else -1) - hours).abs() < 0.00001
  }
}

test "whatever is scribbled, and whenever, every car leaves" (strokes: List<List<(Across, Down)>>) {
  spots = List.filled_by(200, k => Spot {
    at: vec2(F32(k * 8), F32(k * 37 % 900)),
    facing: vec2(0, 1),
    field: 0,
  })

  road = Track { path: Path.through([vec2(0, 400), vec2(800, 450)], 0), gauge: :road }
  var night = Night(spots, [road])
  for points in strokes {
    stroke = points.map(((x, y)) => vec2(F32(x), F32(y)))
    night.open(sketch.track_from(stroke, night.tracks) catch _ { continue }, spots)
    night.play(30)
  }

  night.play(1_000_000)
  expect night.traffic.gone.sorted() == List.filled_by(200, car => Int(car))
}
