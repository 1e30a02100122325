// What a person has made: the lanes, and how each one's merge gets its ratio.
import json { Json }
import shading { vec2 }
import ./path { Path }
import ./settings { Manner, Offered }
import ./sketch
import ./track { Track }

// A lane is kept as its stroke and drawn again from that, so nothing that's read from the browser's
// storage can make a lane that a person couldn't have drawn. One that was saved before there were
// back gates has to go on merging, even if it ends beside one, so it's marked if it `opens_gate`.
pub data Drawn is Json { stroke: List<(F32, F32)>, manner: Offered, opens_gate: Bool = false }

// The lanes are in the order that they were drawn, and the other two fields are as in a World.
pub data Layout is Json {
  lanes: List<Drawn> = [],
  usual: Offered = :polite,
  is_touring: Bool = true,
}

pub fn Drawn.of(track: Track, manner: Offered) -> Drawn {
  Drawn {
    stroke: track.stroke.map(point => (point.x, point.y)),
    manner,
    opens_gate: not track.has_merge(),
  }
}

// The road and the lanes, with a manner for each. A stroke that another version of the page saved
// may be refused by this one, and the other lanes are still worth having.
pub fn Layout.lay_out(self, road: Path) -> (List<Track>, List<Manner>) {
  claim result.0.size == result.1.size

  var tracks: List<Track> = [Track { path: road, gauge: :road }], manners: List<Manner> = [@usual]
  for lane in @lanes {
    stroke = lane.stroke.map(((x, y)) => vec2(x, y))
    tracks.push(sketch.track_from(stroke, tracks, may_open_gate: lane.opens_gate) catch _ {
      continue
    })

    manners.push(lane.manner)
  }

  (tracks, manners)
}
