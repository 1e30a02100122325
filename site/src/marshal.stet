// The marshal, who drives a buggy from merge to merge, and stops at each to count the cars.
import shading { Vec2, vec2 }

// The buggy waits here, in the meadow by the first merge.
pub const post = vec2(-15, 440)

const meters_per_second: F32 = 600
const counting_seconds: F32 = 0.35

// A merge that's waiting for the marshal.
pub data Call { track: Int, at: Vec2 }

// `counted` runs from 0 to 1 during a stop, and `idle_seconds` is the time since the last call.
pub type Marshal {
  pub readonly at: Vec2 = post,
  pub readonly facing: Vec2 = vec2(1, 0),
  pub readonly counted: F32 = 0,
  pub readonly idle_seconds: F32 = 0,
  pub readonly calls: List<Call> = [],
}

pub fn Marshal.new() -> Marshal { Marshal {} }

pub fn Marshal.is_busy(self) -> Bool { not @calls.is_empty() }

pub fn Marshal.call(edit self, call: Call) {
  if not @calls.has(call) { @calls.push(call) }
}

pub fn Marshal.cancel(edit self, track: Int) { @calls.retain(call => call.track != track) }

pub fn Marshal.cancel_all(edit self) { @calls.clear() }

// Answers the nearest call first. When a count is finished, this returns the merge's track.
pub fn Marshal.step(edit self, seconds: F32) -> Int? {
  call = @calls.min_by(other => (other.at - @at).length())
  @idle_seconds = if call is none { @idle_seconds + seconds } else { 0 }
  way = (call?.at else post) - @at
  if way.length() > seconds * meters_per_second {
    @facing = way.normalize_or_zero()
    @at += @facing * (seconds * meters_per_second)
    @counted = 0
    return none
  }

  @at += way
  @counted = if call is none { 0 } else { @counted + seconds / counting_seconds }
  if @counted < 1 { return none }
  track = try call?.track
  @counted = 0
  @cancel(track)
  track
}
