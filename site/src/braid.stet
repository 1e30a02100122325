// Moves each car toward its place in the plait, on the GPU.
import gpu
import shading { Vec2, exp }
import ./grounds { Spot }
import ./plait { Goal }
import ./roster { Roster, nowhere }
import ./track { Track }

// A car is drawn a little behind its true place, which smooths its stops and starts. It's late by
// about this many ticks, or by this many meters if that's less, so that it never cuts a corner.
const lag_ticks: F32 = 50
const lag_meters: F32 = 4

// Where a car is drawn. `facing` is one meter long, and `lift` is as in a Goal. `lane` and `place`
// are from the last roster.
pub data Rider { at: Vec2, facing: Vec2, lift: F32 = 1, lane: i32 = -1, place: F32 = nowhere }

pub fn Rider.is_moving(self) -> Bool { @place != nowhere }

pub fn parked_riders(spots: [Spot]) -> gpu.Buffer<Rider> {
  gpu.Buffer.of(spots.map(spot => Rider { at: spot.at, facing: spot.facing }))
}

// Brings the riders up to date, after this many ticks have passed.
pub fn follow(
  edit riders: gpu.Buffer<Rider>,
  spots: gpu.Buffer<Spot>,
  list: Roster,
  tracks: [Track],
  ticks: F32,
) {
  (routes, points) = plait.routes(tracks)
  (lanes, seats, places) = (list.lanes[..], list.seats[..], list.places[..])
  riders.each((car, edit rider) => {
    spot = spots.items().get(car) else return
    (lane, seat, place) =
      (lanes.get(car) else -1, seats.get(car) else 0, places.get(car) else nowhere)
    if place == nowhere {
      rider = Rider { at: spot.at, facing: spot.facing }
      return
    }

    route = routes.get(roster.track_of(lane)) else return
    goal = route.goal(points, spot.at, place, seat) else return
    rider.steer(goal, lane, place, ticks)
  })
}

// A car that's far from its goal, as when it crosses a merge, points toward it. The square makes it
// catch up at once after a long frame.
fn Rider.steer(edit self, goal: Goal, lane: i32, place: F32, ticks: F32) {
  lags = ticks / lag_ticks
  gained = if lane == @lane { max(@place - place, 0) } else { 0 }
  at = goal.at.mix(@at, exp(-lags - lags * lags - gained / lag_meters))
  facing = (goal.at - at + goal.heading * 6).normalize_or_zero()
  self = Rider { at, facing, lift: goal.lift, lane, place }
}
