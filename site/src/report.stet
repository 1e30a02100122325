// What the page says about the world, which is worked out a few times a second.
import shading { Vec2, vec2 }
import ./exit { Tally }
import ./gates { Gate }
import ./grounds
import ./merges { Standing }
import ./night { Outcome, still_inside, still_parked, ticks_per_hour }
import ./settings { Manner }
import ./track { Track }
import ./words
import ./world { Pace, World }

// The sign for the merge where `track` joins `host`.
pub data Sign { key track: Int, host: Int, at: Vec2, manner: Manner, standing: Standing }

// How the cars that leave by `track` are doing. `share` is of their own gate, and is none once
// they've all merged. `hours` is their mean time to that gate so far.
pub data Fortune { key track: Int, at: Vec2, gate: Gate, share: F64?, hours: F32 }

// `tally` is none while the gate is shut.
pub data Gateway { key gate: Gate, tally: Tally? }

pub data Report {
  signs: List<Sign> = [],
  fortunes: List<Fortune> = [],
  gateways: List<Gateway> = [],
  lane_count: Int = 0,
  usual: Manner = :polite,
  pace: Pace = :steady,
  hours: F32 = 0,
  gone: Int = 0,
  seconds_to_next: Int? = none,
  outcome: Outcome? = none,
  last_night: List<F32> = [],
  last_outcome: Outcome? = none,
}

pub fn Report.of(world: World) -> Report {
  Report {
    signs: world.night.traffic.survey().map(standing => sign_for(standing, world)),
    fortunes: fortunes(world),
    gateways: Gate.all.map(gate => Gateway {
      gate,
      tally: world.night.traffic.exits.first_where(exit => exit.gate == gate)?.tally(),
    }),
    lane_count: world.night.tracks.size - 1,
    usual: world.usual,
    pace: world.pace,
    hours: world.night.hours(),
    gone: world.night.traffic.gone.size,
    seconds_to_next: world.seconds_to_next_night().map(seconds => seconds.ceil().to_int_clamped()),
    outcome: world.night.outcome(),
    last_night: world.last_night,
    last_outcome: world.last_outcome,
  }
}

pub fn Report.has_back_gate_open(self) -> Bool {
  @gateways.any(gateway => gateway.gate != :main and gateway.tally is not none)
}

// A sign stands across the host from the lane that joins it, where it doesn't hide the merge.
fn sign_for(standing: Standing, world: World) -> Sign {
  lane = world.night.tracks[standing.track]
  junction = lane.junction else panic("a track with a merge has a junction")
  host = world.night.tracks[junction.track]
  (center, upstream) = host.path.at(host.along(junction.slot))
  side = shading.sign(upstream.cross(lane.path.at(lane.stop_line).0 - center))
  Sign {
    track: standing.track,
    host: junction.track,
    at: in_sight(center - upstream.perpendicular() * (side * (host.gauge.half_width + 17))),
    manner: world.manners[standing.track],
    standing,
  }
}

fn fortunes(world: World) -> List<Fortune> {
  shares =
    Map.of(world.night.traffic.exits.flat_map(exit => merges.shares(exit.lane)), pair => pair)
  var all = List<Fortune>()
  for track, mean in world.night.mean_gate_times() {
    hours = mean else continue
    all.push(Fortune {
      track,
      at: beyond_tip(world.night.tracks[track]),
      gate: world.night.tracks[track].gate,
      share: shares.get(track),
      hours,
    })
  }

  all
}

fn beyond_tip(track: Track) -> Vec2 {
  in_sight(track.path.at(track.path.length + track.gauge.half_width + 44).0)
}

// A sign at the very edge of the grounds would be cut off by the window.
fn in_sight(place: Vec2) -> Vec2 {
  margin = vec2(35, 0)
  place.max(grounds.bounds.low + margin).min(grounds.bounds.high - margin)
}

// What there is to say about the spot at a place, if there's one within a few meters.
pub fn about_spot(place: Vec2, world: World) -> Text? {
  spots = world.grounds.spots
  nearest = try spots.min_by(spot => (spot.at - place).length())
  if (nearest.at - place).length() > 8 { return none }
  car = try spots.find(nearest)
  wait = world.night.waits[car]
  if wait == still_parked {
    return "This car hasn't moved for {words.duration(world.night.hours())}."
  }

  (time, gate) = (world.night.gate_times[car], world.night.gate_of(car))
  since = if time == still_inside {
    "is still in the lanes to the {gate.name} gate"
  } else {
    "passed the {gate.name} gate after {words.duration(F32(time) / ticks_per_hour)}"
  }

  "The car in this spot waited {words.duration(F32(wait) / ticks_per_hour)} to pull out, and {since}."
}
