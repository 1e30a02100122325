import json
import shading { vec2 }
import ./gates { Gate }
import ./helpers { Few, cars_in_lanes }
import ./lane { Lane }
import ./merges { Standing }
import ./report { Report }
import ./whole_nights { play_out, reloaded }
import ./zipper { Ratio }

fn run_for(edit world: World, seconds: Int) {
  for _ in 0..seconds * 10 { world.step(0.1) }
}

fn standing(world: World, track: Int) -> Standing {
  world.night.traffic.survey().first_where(at => at.track == track) else panic("no such merge")
}

// Whether a merge's ratio is within a hundredth of the ratio of the cars behind it.
fn is_fair(at: Standing) -> Bool {
  (F64(at.ratio.main * at.side_cars) / F64(at.ratio.side * at.main_cars) - 1.0).abs() < 0.01
}

test "the marshal sets each merge on getting there, and then goes home" {
  var world = World()
  world.set_all(:marshaled)
  run_for(edit world, 2)
  expect is_fair(standing(world, 1)) and standing(world, 10).ratio == zipper.one_for_one

  run_for(edit world, 15)
  expect world.night.traffic.survey().all(is_fair)
  expect (world.marshal.at - marshal.post).length() < 0.01
}

test "a count that was taken before the lanes had filled is put right on the next round" {
  var world = World()
  world.set_all(:marshaled)
  world.start_night()
  run_for(edit world, 15)
  expect not is_fair(standing(world, 1))
  run_for(edit world, 25)
  expect world.night.traffic.survey().all(is_fair)
}

test "a new lane has the marshal count again, but not where the ratio was set by hand" {
  var world = World()
  world.set_all(:marshaled)
  world.set_manner(4, :by_hand(Ratio { main: 5, side: 2 }))
  run_for(edit world, 15)
  world.draw_lane([vec2(1640, 680), vec2(1640, 880)])
  run_for(edit world, 15)
  expect standing(world, 4).ratio == Ratio { main: 5, side: 2 }
  expect world.night.traffic.survey().all(at => at.track == 4 or is_fair(at))
}

test "a new lane's merge gets the ratio that was set for them all" {
  var world = World()
  world.set_all(:by_hand(Ratio { main: 5, side: 2 }))
  world.draw_lane([vec2(1640, 680), vec2(1640, 880)])
  expect standing(world, 11).ratio == Ratio { main: 5, side: 2 }
}

test "a ratio that's set by hand while the marshal is on the way there is left alone" {
  var world = World()
  world.set_manner(10, :marshaled)
  run_for(edit world, 1)
  expect world.marshal.is_busy()
  world.set_manner(10, :by_hand(Ratio { main: 5, side: 2 }))
  run_for(edit world, 30)
  expect standing(world, 10).ratio == Ratio { main: 5, side: 2 }
}

test "the farthest merge goes on one for one, however often someone asks for that" {
  var world = World()
  before = standing(world, 10)
  for _ in 0..30 {
    world.set_all(:polite)
    world.step(1)
  }

  after = standing(world, 10)
  (main, side) = (before.main_cars - after.main_cars, before.side_cars - after.side_cars)
  expect main >= 5 and (main - side).abs() <= 1
}

test "a new night keeps the lanes and their ratios, and parks the cars again" {
  var world = World()
  world.set_manner(4, :by_hand(Ratio { main: 5, side: 2 }))
  run_for(edit world, 20)
  world.start_night()
  expect world.night.traffic.now == 0 and world.night.traffic.gone.is_empty()
  expect world.night.tracks.size == 11 and standing(world, 4).ratio == Ratio { main: 5, side: 2 }
}

test "lanes can be removed until only the road is left, even while the marshal is on the way" {
  var world = World()
  world.set_all(:marshaled)
  for _ in 0..12 {
    world.remove_last_lane()
    world.step(0.1)
  }

  expect world.night.tracks.size == 1 and not world.marshal.is_busy()
}

test "each pace plays its own number of ticks" {
  var world = World()
  world.pace = each(Pace.paused, Pace.slow, Pace.steady, Pace.fast)
  before = world.night.traffic.now
  for _ in 0..64 { world.step(1.0 / 64.0) }
  expect F32(world.night.traffic.now - before) == world.pace.ticks_per_second
}

fn play_through_morning(edit world: World) {
  night_number = world.night_number
  while world.night_number == night_number { world.step(2) }
}

test "left alone, the world has a marshal on every other night" {
  var world = World()
  play_through_morning(edit world)
  expect world.manners.all(manner => manner == :marshaled) and world.last_night.size == 11
  play_through_morning(edit world)
  expect world.manners.all(manner => manner == :polite)
}

test "once someone has set a merge, the next night leaves them all as they were" {
  var world = World()
  world.set_manner(4, :by_hand(Ratio { main: 5, side: 2 }))
  manners = world.manners
  play_through_morning(edit world)
  expect world.manners == manners
}

test "a night that's cut short isn't kept as last night" {
  var world = World()
  world.start_night()
  expect world.last_night.is_empty()

  play_through_morning(edit world)
  times = world.last_night
  run_for(edit world, 5)
  world.start_night()
  expect world.last_night == times
}

test "a pause holds the empty fields on the screen, and puts off the next night" {
  var world = World()
  play_out(edit world, pace: :steady, frame: 2)
  left = world.seconds_to_next_night()
  world.pace = :paused
  for _ in 0..20 { world.step(2) }
  expect world.night_number == 1 and world.seconds_to_next_night() == left
}

// These are places on a grid that covers the grounds, so that most strokes make a lane.
type Column = Int where 0 <= it <= 17
type Row = Int where 0 <= it <= 9

type Deed =
  | draw(from: (Column, Row), to: (Column, Row))
  | open(Gate, to: (Column, Row))
  | choose(track: Few, manner: Choice)
  | choose_for_all(Choice)
  | wait(seconds: Few)
  | start_night
  | remove_last_lane
  | use_plan(Plan)

type Choice = polite | marshaled | by_hand(Few, Few) | hold_main(Few) | hold_side(Few)
type Deeds = List<Deed> where it.size <= 12

fn manner_of(choice: Choice) -> Manner {
  match choice {
    :polite => :polite
    :marshaled => :marshaled
    :by_hand(main, side) => :by_hand(Ratio { main, side })
    :hold_main(side) => :by_hand(Ratio { main: 0, side })
    :hold_side(main) => :by_hand(Ratio { main, side: 0 })
  }
}

fn place_of(cell: (Column, Row)) -> Vec2 { vec2(F32(cell.0 * 100), F32(cell.1 * 100 + 50)) }

fn carry_out(edit world: World, deed: Deed) {
  match deed {
    :draw(from, to) => world.draw_lane([place_of(from), place_of(to)]) catch _ {}
    :open(gate, to) => world.draw_lane([gate.at, place_of(to)]) catch _ {}
    :choose(track, choice) => if track < world.manners.size {
      world.set_manner(track, manner_of(choice))
    }
    :choose_for_all(choice) => world.set_all(manner_of(choice))
    :wait(seconds) => for _ in 0..seconds * 2 { world.step(0.5) }
    :start_night => world.start_night()
    :remove_last_lane => world.remove_last_lane()
    :use_plan(plan) => world.use_plan(plan)
  }
}

// The share of a gate that goes to the last cars from a merge, which has none left behind it.
// Their fields' signs have turned to their times to the gate, so no sign shows this.
fn share_of_stragglers(lane: Lane) -> F64 {
  :merge(merge) = lane.source else return 0.0
  at = merges.survey(lane)[0]
  (main, side) = match (at.main_cars > 0, at.side_cars > 0) {
    (true, true) => (F64(at.ratio.main), F64(at.ratio.side))
    (true, false) => (1.0, 0.0)
    (false, true) => (0.0, 1.0)
    (false, false) => return 1.0
  }

  (main * share_of_stragglers(merge.main) + side * share_of_stragglers(merge.side)) / (main + side)
}

test "the signs' shares leave out the cars that have passed their own merge but not the next" {
  var world = World()
  world.start_night()
  world.draw_lane([vec2(0, 50)])
  while standing(world, 11).main_cars + standing(world, 11).side_cars > 0 { world.step(0.1) }
  expect Report.of(world).fortunes.filter_map(fortune => fortune.share).sum() == 0.5

  // Those cars really do take the other half.
  before = standing(world, 1)
  world.step(0.2)
  after = standing(world, 1)
  expect (before.main_cars - after.main_cars, before.side_cars - after.side_cars) == (30, 30)
}

test "whatever a person does, the page accounts for every car and every merge" (deeds: Deeds) {
  set_time_limit(5m)
  var world = World()
  world.pace = :fast
  for deed in deeds {
    carry_out(edit world, deed)
    world.step(0.1)

    // Each car is drawn parked or drawn moving, or else it's counted as gone.
    news = Report.of(world)
    moving = world.night.traffic.exits.flat_map(exit => cars_in_lanes(exit.lane))
    expect moving.all(car => world.roster.places[car] != roster.nowhere)
    expect world.roster.places.count(place => place != roster.nowhere) == moving.size
    expect world.night.waits.count(wait => wait < 0) + moving.size + news.gone == 50_000

    // Each gate's counts are those of the cars whose lanes lead to it.
    var passed = [0; 4], to_come = [0; 4]
    for car, time in world.night.gate_times {
      gate = Int(world.night.gate_of(car))
      if time < 0 { to_come[gate] += 1 } else { passed[gate] += 1 }
    }

    expect news.gateways.map(gateway => gateway.tally?.passed else 0) == passed
    expect news.gateways.map(gateway => gateway.tally?.to_come else 0) == to_come

    tracks = world.night.tracks
    expect news.signs.map(sign => sign.track).sorted()
      == List.filled_by(tracks.size, k => Int(k)).filter(k => tracks[k].junction is not none)
    for exit in world.night.traffic.exits {
      shares = news.fortunes
        .filter(fortune => tracks[fortune.track].gate == exit.gate)
        .filter_map(fortune => fortune.share)
      expect shares.is_empty() or (shares.sum() + share_of_stragglers(exit.lane) - 1.0).abs() < 1e-9
    }
  }
}

test "whatever a person does, what's saved makes the same lanes and manners" (deeds: Deeds) {
  set_time_limit(5m)
  var world = World()
  for deed in deeds { carry_out(edit world, deed) }
  again = reloaded(world)
  expect again.night.tracks == world.night.tracks and again.manners[1..] == world.manners[1..]
  expect again.usual == world.usual and again.is_touring == world.is_touring
}

test "a saved lane that can't be drawn is left out, and the next keeps its own ratio" {
  saved = `
    {"lanes": [
      {"stroke": [], "manner": "marshaled"},
      {"stroke": [[1640, 680], [1640, 880]], "manner": {"by_hand": {"main": 16, "side": 2}}}
    ]}
    `
  world = World(saved: json.decode<Layout>(saved))
  expect world.night.tracks.size == 2 and standing(world, 1).ratio == Ratio { main: 16, side: 2 }
  expect json.decode<Layout>(saved.replace("16,", "17,")) fails _
}

test "a saved ratio may have one branch at 0, but not both" {
  saved = `{"lanes": [{"stroke": [[1640, 680]], "manner": {"by_hand": {"main": 3, "side": 0}}}]}`
  expect standing(World(saved: json.decode<Layout>(saved)), 1).ratio == Ratio { main: 3, side: 0 }
  expect json.decode<Layout>(saved.replace("3,", "0,")) fails _
  expect json.decode<Layout>(saved.replace("0}", "-1}")) fails _
}

test "going back to a layout with the same lanes doesn't start the night again" {
  var world = World()
  world.set_manner(4, :by_hand(Ratio { main: 5, side: 2 }))
  (before, now) = (world.layout(), world.night.traffic.now)
  world.set_all(:polite)
  world.use_layout(before)
  expect standing(world, 4).ratio == Ratio { main: 5, side: 2 } and world.night.traffic.now == now
}

test "undoing a merge's setting sends the marshal to count again at the marshaled merges" {
  var world = World()
  world.set_manner(2, :marshaled)
  world.set_manner(7, :marshaled)
  world.start_night()
  before = world.layout()
  world.set_manner(4, :by_hand(Ratio { main: 5, side: 2 }))
  expect not world.marshal.is_busy()
  world.use_layout(before)
  expect world.marshal.calls.map(call => call.track) == [2, 7]
}

// How far the lights' clock goes in a second of frames, on a page that has been open this long.
fn second_measured(hours_open: Int, frames: Int) -> F32 {
  var world = World()
  world.pace = :paused
  for _ in 0..hours_open { world.step(3600) }
  before = world.seconds
  for _ in 0..frames { world.step(1 / F32(frames)) }
  world.seconds - before
}

expect (second_measured(7 * 24, 60) - 1).abs() < 0.02

test "the lights keep time at any frame rate, however long the page has been open" {
  seconds = second_measured(each(0, 1, 9, 40, 1000), each(30, 60, 144, 240))
  expect (seconds - 1).abs() < 0.02
}

test "a marshaled night is the same at Slow as at Fast" {
  set_time_limit(5m)
  var slow = World()
  slow.set_all(:marshaled)
  slow.start_night()
  var fast = copy slow
  play_out(edit slow, pace: :slow, frame: 2)
  play_out(edit fast, frame: 0.05)
  expect slow.night.mean_gate_times() == fast.night.mean_gate_times()
}

// How many cars don't have the two times that they get when these lanes and settings are watched
// in the plainest way, from New night on a fresh page.
fn cars_timed_otherwise(layout: Layout, times: (List<i32>, List<i32>)) -> Int {
  var plain = World()
  plain.use_layout(layout)
  plain.start_night()
  (waits, gate_times) = play_out(edit plain, pace: :steady, frame: 2)
  List
    .filled_by(50_000, car => (waits[car], gate_times[car]) != (times.0[car], times.1[car]))
    .count(differs => differs)
}

// Someone watches at one pace and frame rate for a while.
data Spell { pace: Pace, frames_a_second: Few, seconds: Few }
type Spells = List<Spell> where it.size <= 5
type FewDeeds = List<Deed> where it.size <= 4

type Beginning = by_button | by_itself | by_reload | arranged_while_paused(FewDeeds)

fn begin(edit world: World, beginning: Beginning) {
  match beginning {
    :by_button => world.start_night()
    :by_itself => play_through_morning(edit world)
    :by_reload => world = reloaded(world)
    :arranged_while_paused(deeds) => {
      world.pace = :paused
      world.start_night()
      for deed in deeds { carry_out(edit world, deed) }
    }
  }
}

test "a night that's left alone is the same, however it began and however it's watched" (
  usual: Choice,
  earlier: FewDeeds,
  beginning: Beginning,
  spells: Spells,
) {
  set_time_limit(10m)
  var world = World()
  world.set_all(manner_of(usual))
  for deed in earlier { carry_out(edit world, deed) }
  begin(edit world, beginning)
  layout = world.layout()
  for spell in spells {
    world.pace = spell.pace
    for _ in 0..spell.seconds * spell.frames_a_second {
      if not world.night.traffic.is_over() { world.step(1 / F32(spell.frames_a_second)) }
    }
  }

  expect cars_timed_otherwise(layout, play_out(edit world, frame: 0.7)) == 0
}

// Returns what Undo is given, which is the layout as it was before each change.
fn carry_out_all(edit world: World, deeds: [Deed]) -> List<Layout> {
  var earlier = List<Layout>()
  for deed in deeds {
    before = world.layout()
    carry_out(edit world, deed)
    if world.layout() != before { earlier.push(before) }
  }

  earlier
}

test "an undo takes back just what a person did, even if a night has begun by itself since" (
  tonight: FewDeeds,
  next_night: FewDeeds,
) {
  set_time_limit(10m)
  var world = World()
  var earlier = carry_out_all(edit world, tonight)
  play_through_morning(edit world)

  // The twin does it all in a night like the second, so it has no turn to take in between.
  var twin =
    World(saved: Layout { lanes: [], usual: if world.is_touring { :marshaled } else { :polite } })
  twin.use_plan(:fishbone)
  wanted = carry_out_all(edit twin, tonight + next_night)
  earlier += carry_out_all(edit world, next_night)
  was_touring = world.is_touring
  for step, layout in reverse earlier {
    world.use_layout(layout)
    expect world.layout() == Layout { ..wanted[step], is_touring: was_touring }
  }
}

test "a night begins with the marshal's counts" {
  var world = World()
  world.set_all(:marshaled)
  world.pace = :paused
  world.start_night()
  expect standing(world, 1).ratio == Ratio { main: 45_257, side: 4743 }
  expect standing(world, 10).ratio == Ratio { main: 4076, side: 4683 }
  expect not world.marshal.is_busy()
}

test "a marshaled merge with an empty branch begins at one for one, whatever it had before" {
  var world = World()
  world.pace = :paused

  // The second lane takes the few cars that the first one had.
  world.draw_lane([vec2(-70, 970)])
  world.draw_lane([vec2(110, 820)])
  world.set_manner(11, :by_hand(Ratio { main: 5, side: 2 }))
  world.start_night()
  world.set_manner(11, :marshaled)
  world.pace = :slow
  world.step(0.05)
  expect standing(world, 11).side_cars == 0 and standing(world, 11).ratio == zipper.one_for_one
}

test "the marshal sets out about once an hour of the night, at any pace" {
  var world = World()
  world.set_all(:marshaled)
  world.start_night()
  world.pace = each(Pace.slow, Pace.steady, Pace.fast)
  var minutes = List<Int>()
  while world.night.hours() < 3.5 {
    was_busy = world.marshal.is_busy()
    world.step(30 / world.pace.ticks_per_second)
    if world.marshal.is_busy() and not was_busy { minutes.push(world.night.traffic.now / 120) }
  }

  expect minutes == [50, 114, 179]
}

test "a pause stops the marshal's round, but not the answer to a person's call" {
  var world = World()
  world.set_all(:marshaled)
  world.start_night()
  while not world.marshal.is_busy() { world.step(0.1) }
  world.pace = :paused
  before = world
  run_for(edit world, 30)
  expect world.marshal == before.marshal and world.night == before.night

  world.set_manner(10, :marshaled)
  run_for(edit world, 30)
  lime = standing(world, 10)
  expect lime.ratio == Ratio { main: lime.main_cars, side: lime.side_cars }
  expect lime.ratio != standing(before, 10).ratio and standing(world, 1) == standing(before, 1)
}

test "called while the clock is stopped, the marshal drives there, counts, and goes home" {
  var world = World()
  run_for(edit world, 26)
  world.pace = :paused
  world.set_manner(10, :marshaled)
  run_for(edit world, 1)
  expect standing(world, 10).ratio == zipper.one_for_one and world.marshal.at.x > 500

  run_for(edit world, 5)
  lime = standing(world, 10)
  expect lime.ratio == Ratio { main: lime.main_cars, side: lime.side_cars }
  expect (world.marshal.at - marshal.post).length() < 0.01 and world.night.traffic.now == 10_800
}

test "a round that the night's end overtakes is finished, and the buggy goes home" {
  var world = World()
  world.set_all(:marshaled)
  world.use_plan(each(Plan.fishbone, Plan.delta))
  play_out(edit world)
  run_for(edit world, 15)
  expect not world.marshal.is_busy() and (world.marshal.at - marshal.post).length() < 0.01
}

test "the marshaled delta has the same night at Steady, at Fast, reloaded, and the night after" {
  set_time_limit(5m)
  var world = World()
  world.use_plan(:delta)
  world.set_all(:marshaled)
  world.start_night()
  wanted = play_out(edit world, pace: :steady, frame: 0.1)
  world.start_night()
  expect play_out(edit world, frame: 1.0 / 60.0) == wanted

  world = reloaded(world)
  for k in 0..60 {
    world.pace = [Pace.slow, :paused, :fast][k % 3]
    run_for(edit world, 1)
  }

  expect play_out(edit world) == wanted
  play_through_morning(edit world)
  expect play_out(edit world, pace: :steady) == wanted
}

fn with_most_lanes() -> World {
  var world = World()
  world.use_plan(:delta)
  for x in [200, 560, 900, 1240, 1440] {
    for y in [50, 840] {
      world.draw_lane([vec2(F32(x), F32(y)), vec2(F32(x + 20), F32(y))])
    }
  }

  world
}

test "with as many lanes as there can be, a marshaled night is the same at any pace" {
  set_time_limit(5m)
  var world = with_most_lanes()
  world.set_all(:marshaled)
  world.start_night()
  expect world.night.tracks.size == sketch.most_tracks
  expect cars_timed_otherwise(world.layout(), play_out(edit world, frame: 1.0 / 144.0)) == 0
}

test "with a branch at 0 at every one of 23 merges, the gate is as busy as on a polite night" {
  set_time_limit(5m)
  var world = with_most_lanes()
  polite = play_out(edit world).1
  world.set_all(manner_of(each(Choice.hold_main(1), Choice.hold_side(16))))
  world.start_night()
  held = play_out(edit world).1
  expect held != polite and held.sorted() == polite.sorted()
}

// Every car's two times, boiled down to one number.
fn fingerprint(times: (List<i32>, List<i32>)) -> Int {
  var sum = 0
  for time in times.0 + times.1 { sum = (sum * 31 + time) % 1_000_000_007 }
  sum
}

// These numbers were taken from the page as it was before it had back gates.
test "with the back gates shut, every car has the two times that it always had" {
  set_time_limit(5m)
  var world = World(), found = List<Int>()
  for manner in [Manner.polite, :marshaled] {
    world.set_all(manner)
    for plan in [Plan.fishbone, :delta, :bare] {
      world.use_plan(plan)
      found.push(fingerprint(play_out(edit world)))
    }
  }

  expect found == [635_020_833, 775_948_835, 182_130_102, 350_597_293, 3_227_686, 182_130_102]
}

// These were taken from the page as it was before a slider went down to 0.
test "with no branch at 0, every car has the two times that it always had" {
  set_time_limit(5m)
  var world = World(), found = List<Int>()
  for (plan, choice) in [
    (Plan.four_gates, Choice.polite),
    (Plan.four_gates, Choice.marshaled),
    (Plan.four_gates, Choice.by_hand(1, 16)),
    (Plan.fishbone, Choice.by_hand(16, 1)),
    (Plan.delta, Choice.by_hand(3, 5)),
  ] {
    world.set_all(manner_of(choice))
    world.use_plan(plan)
    found.push(fingerprint(play_out(edit world)))
  }

  expect found == [213_200_026, 443_912_550, 417_689_655, 129_307_148, 569_290_902]
}
