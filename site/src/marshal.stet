// The marshal, who drives a buggy from merge to merge, and stops at each to count the cars.
import shading { Vec2, vec2 }

// The buggy waits here, in the meadow by the first merge.
pub const post = vec2(-15, 440)

const meters_per_second: F32 = 600
const counting_seconds: F32 = 0.35

// On the marshal's own rounds, a tick stands for this long, as it does at the steady pace.
const tick_seconds: F32 = 1.0 / 300.0

// A merge that's waiting for the marshal, either on a routine round or because of a person.
pub data Call { track: Int, at: Vec2, is_routine: Bool }

// `counted` runs from 0 to 1 during a stop, and `idle_ticks` is the time since the last call.
// `was_summoned` is whether that was a person's, and is false again once the buggy is home.
pub type Marshal {
  pub readonly at: Vec2 = post,
  pub readonly facing: Vec2 = vec2(1, 0),
  pub readonly counted: F32 = 0,
  pub readonly idle_ticks: Int = 0,
  pub readonly calls: List<Call> = [],
  was_summoned: Bool = false,
}

pub fn Marshal.new() -> Marshal { Marshal {} }

pub fn Marshal.is_busy(self) -> Bool { not @calls.is_empty() }

// Whether the buggy is out for a person, and so keeps the page's time and not the night's.
pub fn Marshal.is_summoned(self) -> Bool {
  if @is_busy() { @calls.any(call => not call.is_routine) } else { @was_summoned }
}

pub fn Marshal.call(edit self, call: Call) {
  @idle_ticks = 0
  if not @calls.has(call) { @calls.push(call) }
}

pub fn Marshal.cancel(edit self, track: Int) { @calls.retain(call => call.track != track) }

// Lets a tick of the night pass. The result is as for `step`.
pub fn Marshal.tick(edit self) -> Int? {
  @idle_ticks = if @is_busy() { 0 } else { @idle_ticks + 1 }
  if @is_summoned() { none } else { @step(tick_seconds) }
}

// Answers a person's calls before the routine ones, and the nearest first. When a count is
// finished, this returns the merge's track.
pub fn Marshal.step(edit self, seconds: F32) -> Int? {
  call = @calls.min_by(other => (other.is_routine, (other.at - @at).length()))
  if call is some(next) { @was_summoned = not next.is_routine }
  way = (call?.at else post) - @at
  if way.length() > seconds * meters_per_second {
    @facing = way.normalize_or_zero()
    @at += @facing * (seconds * meters_per_second)
    @counted = 0
    return none
  }

  @at += way
  if call is none { @was_summoned = false }
  @counted = if call is none { 0 } else { @counted + seconds / counting_seconds }
  if @counted < 1 { return none }
  track = try call?.track
  @counted = 0
  @cancel(track)
  track
}
