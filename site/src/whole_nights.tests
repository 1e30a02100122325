// Setting up a World's night, playing it out and reading how it ended, for the tests that do that.
import json
import shading { Vec2 }
import ./exit { Tally }
import ./layout { Layout }
import ./night { Outcome, ticks_per_hour }
import ./plans { Plan }
import ./report { Report }
import ./words
import ./world { Pace, World }

// The start of a polite night, on a ready-made set of lanes with these strokes added.
pub fn drawn(plan: Plan, strokes: [List<Vec2>]) -> World {
  var world = World()
  world.set_all(:polite)
  world.use_plan(plan)
  for stroke in strokes {
    world.draw_lane(stroke) catch refusal { panic("{refusal.advice}") }
  }

  world.start_night()
  world
}

pub fn reloaded(world: World) -> World {
  World(saved: json.decode<Layout>(json.encode(world.layout())) catch e { panic("{e}") })
}

// Plays until the last car has gone, in frames of this many seconds. Returns every car's wait, and
// every car's time to the gate.
pub fn play_out(edit world: World, pace: Pace = :fast, frame: F32 = 0.5) -> ignorable (
  List<i32>,
  List<i32>,
) {
  world.pace = pace
  while not world.night.traffic.is_over() { world.step(frame) }
  (world.night.waits, world.night.gate_times)
}

pub fn tallies(world: World) -> List<Tally> {
  Report.of(world).gateways.filter_map(gateway => gateway.tally)
}

// How many cars passed each open gate, and when the last one did.
pub fn endings(world: World) -> List<(Int, Text)> {
  tallies(world).map(tally => {
    last = tally.last_tick else panic("the night is over")
    (tally.passed, words.time_of_night(F32(last) / ticks_per_hour))
  })
}

// The mean of all the cars' times, and when the last one left.
pub fn in_words(outcome: Outcome?) -> (Text, Text)? {
  outcome.map(it => (words.duration(it.mean_hours), words.time_of_night(it.last_hours)))
}
