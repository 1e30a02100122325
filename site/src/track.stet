// A track is a line that cars leave by. It's where the slots of the rules meet the meters of the
// ground.
import shading { Vec2 }
import ./gates { Gate }
import ./graft { Junction }
import ./lane { Slots }
import ./path { Path }

// Cars move in ranks, and each rank takes up this many meters of a track.
pub const rank_length: F32 = 12

// A track has this many more slots beyond its tip, for the cars that are crossing the grass to it.
pub const approach_slots = 200

pub table Gauge | rank_size: Int | half_width: F32 {
  road          | 24             | 20
  lane          | 12             | 11
}

// The path runs from the mouth to the tip. Slot 0 is `stop_line` meters along it, where cars are
// still clear of the track that they're about to join. Its cars leave by `gate`, and it has no
// junction if it runs all the way there. Only the road has no `stroke`, which is what a lane was
// drawn from.
pub data Track {
  path: Path,
  gauge: Gauge,
  stop_line: F32 = 0,
  gate: Gate = :main,
  junction: Junction? = none,
  stroke: List<Vec2> = [],
}

pub fn Track.tip(self) -> Vec2 { @path.end() }

pub fn Track.has_merge(self) -> Bool { @junction is not none }

pub fn Track.slot_at(self, along: F32) -> Int {
  ((along - @stop_line) * F32(@gauge.rank_size) / rank_length).to_int_clamped()
}

pub fn Track.along(self, slot: Int) -> F32 {
  @stop_line + F32(slot) * rank_length / F32(@gauge.rank_size)
}

pub fn Track.tip_slot(self) -> Int { max(@slot_at(@path.length), 0) }

pub fn Track.length(self) -> Slots { @tip_slot() + approach_slots }
