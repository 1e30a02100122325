// Everything that goes on, apart from how it's drawn.
import shading { Vec2 }
import ./grounds { Grounds }
import ./marshal { Call, Marshal }
import ./night { Night }
import ./plans { Plan }
import ./roster { Roster }
import ./sketch
import ./track { Track }
import ./zipper { Ratio }

pub table Pace | label: Str | ticks_per_second: F32 {
  paused       | "Pause"    | 0
  slow         | "Slow"     | 30
  steady       | "Steady"   | 300
  fast         | "Fast"     | 1200
}

// The marshal goes round again after a break this long, since a ratio drifts from the counts
// whenever one branch has no car at the merge.
const break_seconds: F32 = 20

// The first night is this many ticks old when the page opens, so that there's a braid to see.
const head_start = 3000

// The empty fields are shown for this long before the next night begins.
const morning_seconds: F32 = 20

// How a merge gets its ratio.
pub type Manner = polite | by_hand(Ratio) | marshaled

// `manners` has an entry for each track, and a new track's is `usual`. `seconds` is the time since
// the page opened, and `unplayed` is a fraction of a tick. `last_night` has the fields' mean waits
// on the last night that was played to its end, and `morning` is the time since this one's end.
// Until someone sets a merge, the world `is_touring`, and has a marshal on every other night.
pub type World {
  pub readonly grounds: Grounds,
  pub readonly night: Night,
  pub readonly roster: Roster,
  pub readonly manners: List<Manner>,
  pub readonly usual: Manner = :polite,
  pub readonly marshal: Marshal = Marshal(),
  pub pace: Pace = :steady,
  pub readonly night_number: Int = 1,
  pub readonly seconds: F32 = 0,
  pub readonly last_night: List<F32> = [],
  unplayed: F32 = 0,
  morning: F32 = 0,
  is_touring: Bool = true,
}

pub fn World.new() -> World {
  land = Grounds()
  tracks = Plan.fishbone.tracks(land.road)
  var night = Night(land.spots, tracks)
  night.play(head_start)
  World {
    night,
    roster: Roster(land.spots.size),
    manners: List.filled(tracks.size, :polite),
    grounds: land,
  }
}

// Returns how many ticks that was.
pub fn World.step(edit self, seconds: F32) -> ignorable F32 {
  ticks = seconds * @pace.ticks_per_second
  @seconds += seconds
  @unplayed += ticks
  @night.play(@unplayed.to_int_clamped())
  @unplayed -= @unplayed.floor()
  if @marshal.idle_seconds > break_seconds { @recall_marshal() }
  if @marshal.step(seconds) is some(track) { @night.set_ratio(track, :by_count) }
  if @night.traffic.is_over() and @pace != :paused { @pass_morning(seconds) }
  @roster.update(@night)
  ticks
}

fn World.pass_morning(edit self, seconds: F32) {
  @morning += seconds
  if @morning < morning_seconds { return }
  if @is_touring {
    @usual = if @usual == :polite { :marshaled } else { :polite }
    @manners.fill(@usual)
  }

  @start_night()
}

// This is none until the last car has gone.
pub fn World.seconds_to_next_night(self) -> F32? {
  if @night.traffic.is_over() { morning_seconds - @morning } else { none }
}

// Opens a lane along the stroke, without stopping the traffic. That changes the counts behind the
// other merges, so the marshal has to go round again.
pub fn World.draw_lane(edit self, stroke: [Vec2]) {
  @night.open(sketch.track_from(stroke, @night.tracks), @grounds.spots)
  @manners.push(@usual)
  @recall_marshal()
}

fn World.recall_marshal(edit self) {
  for track in 1..@manners.size {
    if @manners[track] == :marshaled { @apply_manner(track) }
  }
}

pub fn World.set_manner(edit self, track: Int, manner: Manner) {
  @is_touring = false
  @manners[track] = manner
  @apply_manner(track)
}

// A marshaled merge keeps its old ratio until the marshal has been there.
fn World.apply_manner(edit self, track: Int) {
  @marshal.cancel(track)
  match @manners[track] {
    :polite => @night.set_ratio(track, :given(zipper.one_for_one))
    :by_hand(ratio) => @night.set_ratio(track, :given(ratio))
    :marshaled => @marshal.call(Call { track, at: @night.tracks[track].path.points[0] })
  }
}

pub fn World.set_all(edit self, manner: Manner) {
  (@usual, @is_touring) = (manner, false)
  for track in 1..@manners.size { @set_manner(track, manner) }
}

// Parks all the cars again, with the same lanes and the same manners.
pub fn World.start_night(edit self) { @start_night_on(@night.tracks) }

// Cars may be on the lane that's removed, so the night has to start again.
pub fn World.remove_last_lane(edit self) {
  if @night.tracks.size > 1 { @start_night_on(@night.tracks[..@night.tracks.size - 1]) }
}

pub fn World.use_plan(edit self, plan: Plan) {
  tracks = plan.tracks(@grounds.road)
  @manners = List.filled(tracks.size, @usual)
  @start_night_on(tracks)
}

fn World.start_night_on(edit self, take tracks: List<Track>) {
  if @night.traffic.is_over() { @last_night = @night.mean_waits().filter_map(hours => hours) }
  @morning = 0
  @night = Night(@grounds.spots, tracks)
  @night_number += 1
  @roster = Roster(@grounds.spots.size)
  @manners.truncate(tracks.size)
  @marshal.cancel_all()
  for track in 1..tracks.size { @apply_manner(track) }
}
