// Playing a World's night, for the tests that follow one to its end.
import ./world { Pace, World }

// Plays until the last car has gone, in frames of this many seconds. Returns every car's wait, and
// every car's time to the gate.
pub fn play_out(edit world: World, pace: Pace = :fast, frame: F32 = 0.5) -> ignorable (
  List<i32>,
  List<i32>,
) {
  world.pace = pace
  while not world.night.traffic.is_over() { world.step(frame) }
  (world.night.waits, world.night.gate_times)
}
