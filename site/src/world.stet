// Everything that goes on, apart from how it's drawn.
import shading { Vec2 }
import ./grounds { Grounds }
import ./night { Night }
import ./plans { Plan }
import ./roster { Roster }
import ./sketch
import ./zipper { Ratio }

const ticks_per_second: F32 = 300

// How a merge gets its ratio.
pub type Manner = polite | by_hand(Ratio)

// `manners` has an entry for each track. `seconds` is the time since the page opened, and
// `unplayed` is a fraction of a tick.
pub type World {
  pub readonly grounds: Grounds,
  pub readonly night: Night,
  pub readonly roster: Roster,
  pub readonly manners: List<Manner>,
  pub readonly seconds: F32 = 0,
  unplayed: F32 = 0,
}

pub fn World.new() -> World {
  land = Grounds()
  tracks = Plan.fishbone.tracks(land.road)
  World {
    manners: List.filled(tracks.size, :polite),
    night: Night(land.spots, tracks),
    roster: Roster(land.spots.size),
    grounds: land,
  }
}

// Returns how many ticks that was.
pub fn World.step(edit self, seconds: F32) -> F32 {
  ticks = seconds * ticks_per_second
  @seconds += seconds
  @unplayed += ticks
  @night.play(@unplayed.to_int_clamped())
  @unplayed -= @unplayed.floor()
  @roster.update(@night)
  ticks
}

// Opens a lane along the stroke, without stopping the traffic.
pub fn World.draw_lane(edit self, stroke: [Vec2]) {
  @night.open(sketch.track_from(stroke, @night.tracks), @grounds.spots)
  @manners.push(:polite)
}

pub fn World.set_manner(edit self, track: Int, manner: Manner) {
  @manners[track] = manner
  match manner {
    :polite => @night.set_ratio(track, :given(zipper.one_for_one))
    :by_hand(ratio) => @night.set_ratio(track, :given(ratio))
  }
}
