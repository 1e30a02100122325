// Everything that goes on, apart from how it's drawn.
import math { tau }
import shading { Vec2, modulo }
import ./course
import ./grounds { Grounds }
import ./layout { Drawn, Layout }
import ./marshal { Call, Marshal }
import ./night { Night, Outcome }
import ./plans { Plan }
import ./roster { Roster }
import ./settings { Manner, allows }
import ./sketch
import ./track { Track }
import ./zipper

pub table Pace | label: Str | ticks_per_second: F32 {
  paused       | "Pause"    | 0
  slow         | "Slow"     | 30
  steady       | "Steady"   | 300
  fast         | "Fast"     | 1200
}

// The first night is this many ticks old when the page opens, so that there's a braid to see.
const head_start = 3000

// The empty fields are shown for this long before the next night begins.
const morning_seconds: F32 = 20

// A large F32 can't count a frame, so the lights' clock goes round in this time. They all turn at
// whole hundredths of a radian a second, so none of them jumps.
const cycle_seconds = F32(100.0 * tau)

// `manners` has an entry for each track, even one with no merge, and a new track's is `usual`.
// `seconds` is the clock for the lights, and `unplayed` is a fraction of a tick. `last_night` has
// the fields' mean times to the gate on the last night that was played to its end, and
// `last_outcome` is that night's too. `morning` is the time since this one's end. Until someone
// sets a merge, the world `is_touring`, and has a marshal on every other night.
pub type World {
  pub readonly grounds: Grounds,
  pub readonly night: Night,
  pub readonly roster: Roster,
  pub readonly manners: List<Manner>,
  pub readonly usual: Manner = :polite,
  pub readonly marshal: Marshal = Marshal(),
  pub pace: Pace = :steady,
  pub readonly night_number: Int = 1,
  pub readonly seconds: F32 = 0,
  pub readonly last_night: List<F32> = [],
  pub readonly last_outcome: Outcome? = none,
  unplayed: F32 = 0,
  morning: F32 = 0,
  is_touring: Bool = true,
}
  // A merge has the ratio that was chosen for it, whatever lanes are added or nights begun.
  claim @manners.size == @night.tracks.size
  claim every merge in @night.zippers() { allows(@manners[merge.0], merge.1.ratio) }

  // The marshal is only ever on the way to a merge that has been left to the marshal.
  claim course.calls_are_wanted(@marshal, @manners)

  // Once someone has set a merge, the world never goes back to choosing for itself.
  claim every method { old @is_touring or not @is_touring }

// With no saved layout, the world has the fishbone's lanes.
pub fn World.new(saved: Layout? = none) -> World {
  claim result.is_on_course()

  land = Grounds()
  layout = saved else Plan.fishbone.layout()
  (tracks, manners) = layout.lay_out(land.road)
  (night, marshal) = course.begin(land.spots, tracks, manners)
  var world = World {
    night,
    marshal,
    manners,
    roster: Roster(land.spots.size),
    grounds: land,
    usual: layout.usual,
    is_touring: layout.is_touring,
  }

  world.play(head_start)
  world
}

// Whether the cars' times so far are those that these lanes and manners give when they're left
// alone, and the rest of the night is set to go the same way.
spec fn World.is_on_course(self) -> Bool {
  (night, marshal) =
    course.left_alone(@grounds.spots, @night.tracks, @manners, @night.traffic.now) else return false
  @night.waits == night.waits
    and @night.gate_times == night.gate_times
    and (@night.traffic.is_over()
      or (identical(@night, night) and identical(@marshal, marshal) and not @marshal.is_summoned()))
}

// Returns how many ticks that was.
pub fn World.step(edit self, seconds: F32) -> ignorable F32 {
  // Neither the pace nor the length of a frame makes any difference to the night.
  claim if (old self).is_on_course() or @night_number != old @night_number { @is_on_course() }

  // Only a marshal's count or a new night starts a round again. A step can only set a ratio through
  // the three functions that are listed here. The first two claim that they just give the marshal's
  // counts, and `pass_morning` that it changes no merge unless it begins a night.
  claim never uses Night.set_ratio except [course.tick, World.hurry_marshal, World.pass_morning]
  claim if @night_number == old @night_number { course.others_go_on(old @night, @night, @manners) }
  claim old @is_touring or @manners == old @manners
  claim identical(@night.tracks, old @night.tracks)

  // The settings only change by themselves as a night begins, so that's when they need saving.
  claim @night_number != old @night_number or (@manners == old @manners and @usual == old @usual)
  claim @is_touring == old @is_touring

  ticks = seconds * @pace.ticks_per_second
  @seconds = modulo(@seconds + seconds, cycle_seconds)
  @unplayed += ticks
  @play(@unplayed.to_int_clamped())
  @unplayed -= @unplayed.floor()
  if @marshal.is_summoned() or @night.traffic.is_over() { @hurry_marshal(seconds) }
  if @night.traffic.is_over() and @pace != :paused { @pass_morning(seconds) }
  @roster.update(@night)
  ticks
}

// Plays this many ticks, or until the last car has gone.
fn World.play(edit self, ticks: Int) {
  claim if (old self).is_on_course() { @is_on_course() }
  claim identical(self, World { ..old self, night: @night, marshal: @marshal })
  claim course.others_go_on(old @night, @night, @manners)
  claim identical(@night.tracks, old @night.tracks)

  for _ in 0..ticks {
    if @night.traffic.is_over() { return }
    course.tick(edit @night, edit @marshal, @manners)
  }
}

// Moves the buggy by the page's clock. That's for a person's call, and for when the night's clock
// has stopped for good.
fn World.hurry_marshal(edit self, seconds: F32) {
  claim course.only_marshal_steps_in(old @night, @night, @manners)

  if @marshal.step(seconds) is some(track) { @night.set_ratio(track, :by_count) }
}

fn World.pass_morning(edit self, seconds: F32) {
  // The next night mustn't begin by itself while a car has yet to leave.
  proved require @night.traffic.gone.size == @night.traffic.car_count
  claim @night_number != old @night_number
    or identical(self, World { ..old self, morning: @morning })
  claim @night_number == old @night_number or @is_on_course()
  claim old @is_touring or @manners == old @manners
  claim identical(@night.tracks, old @night.tracks)

  @morning += seconds
  if @morning < morning_seconds { return }
  if @is_touring {
    @usual = if @usual == :polite { :marshaled } else { :polite }
    @start_as_usual(@night.tracks)
  } else {
    @start_night()
  }
}

// This is none until the last car has gone.
pub fn World.seconds_to_next_night(self) -> F32? {
  if @night.traffic.is_over() { morning_seconds - @morning } else { none }
}

// Opens a lane along the stroke, without stopping the traffic. That changes the counts behind the
// other merges, so the marshal has to go round again.
pub fn World.draw_lane(edit self, stroke: [Vec2]) {
  // The old merges keep their manners, their ratios and their places in their rounds.
  claim if fails { identical(self, old self) } else { @manners == old @manners + [@usual] }
  claim every merge in (old @night).zippers() { @night.zippers().has(merge) }
  claim @night.traffic.now == old @night.traffic.now and @night_number == old @night_number

  track = @night.tracks.size
  @night.open(sketch.track_from(stroke, @night.tracks), @grounds.spots)
  @manners.push(@usual)
  apply_manner(edit @night, edit @marshal, track, @usual)
  @recall_marshal()
}

fn World.recall_marshal(edit self) {
  claim identical(self, World { ..old self, marshal: @marshal })

  for track in 1..@manners.size {
    if @manners[track] == :marshaled { apply_manner(edit @night, edit @marshal, track, :marshaled) }
  }
}

pub fn World.set_manner(edit self, track: Int, manner: Manner) {
  claim @manners == (old @manners).with_item_at(track, manner) and not @is_touring
  claim every merge in (old @night).zippers() { merge.0 == track or @night.zippers().has(merge) }

  @is_touring = false
  @give_manner(track, manner)
}

fn World.give_manner(edit self, track: Int, manner: Manner) {
  claim @manners == (old @manners).with_item_at(track, manner)
  claim @is_touring == old @is_touring and @usual == old @usual
  claim every merge in (old @night).zippers() { merge.0 == track or @night.zippers().has(merge) }

  @manners[track] = manner
  apply_manner(edit @night, edit @marshal, track, manner)
}

// A marshaled merge keeps its old ratio until the marshal has been there.
fn apply_manner(edit night: Night, edit marshal: Marshal, track: Int, manner: Manner) {
  claim identical(night.tracks, old night.tracks)
    and night.zippers().size == (old night).zippers().size
  claim if manner == :marshaled { identical(night, old night) }
  claim every k, merge in night.zippers() {
    was = (old night).zippers()[k]
    merge.0 == was.0 and if merge.0 == track { allows(manner, merge.1.ratio) } else { merge == was }
  }

  claim every call in marshal.calls {
    if call.track == track {
      manner == :marshaled
    } else {
      any earlier in old marshal.calls { earlier.track == call.track }
    }
  }

  marshal.cancel(track)
  match manner {
    :polite => night.set_ratio(track, :given(zipper.one_for_one))
    :by_hand(ratio) => night.set_ratio(track, :given(ratio))
    :marshaled => if night.tracks[track].has_merge() {
      marshal.call(Call { track, at: night.tracks[track].path.points[0], is_routine: false })
    }
  }
}

pub fn World.set_all(edit self, manner: Manner) {
  claim @usual == manner and every track in 1..@manners.size { @manners[track] == manner }
  claim not @is_touring

  (@usual, @is_touring) = (manner, false)
  for track in 1..@manners.size { @set_manner(track, manner) }
}

// Parks all the cars again, with the same lanes and the same manners.
pub fn World.start_night(edit self) {
  claim @manners == old @manners and identical(@night.tracks, old @night.tracks)
  claim @night.traffic.now == 0 and @night.traffic.gone.is_empty()
  claim @is_on_course()

  @start_night_on(@night.tracks, @manners)
}

// Cars may be on the lane that's removed, so the night has to start again.
pub fn World.remove_last_lane(edit self) {
  claim @manners == (old @manners)[..max(old @manners.size - 1, 1)]

  kept = @night.tracks.size - 1
  if kept > 0 { @start_night_on(@night.tracks[..kept], @manners[..kept]) }
}

pub fn World.use_plan(edit self, plan: Plan) {
  claim @is_on_course()

  @start_as_usual(plan.tracks(@grounds.road))
}

pub fn World.layout(self) -> Layout {
  lanes = List.filled_by(@manners.size - 1, k => Drawn.of(@night.tracks[k + 1], @manners[k + 1]))
  Layout { lanes, usual: @usual, is_touring: @is_touring }
}

// This is for an undo. The night only starts again if the lanes are different.
pub fn World.use_layout(edit self, wanted: Layout) {
  // Nobody chose the manners of a layout that was touring, so going back to its lanes leaves the
  // merges as they are tonight.
  claim if wanted.is_touring and @night_number != old @night_number {
    @usual == old @usual and every manner in @manners { manner == @usual }
  }

  claim @is_touring == (old @is_touring and wanted.is_touring)

  (tracks, manners) = wanted.lay_out(@grounds.road)
  has_same_lanes = tracks == @night.tracks
  keeps_tonights_turn = wanted.is_touring and not has_same_lanes
  @is_touring = @is_touring and wanted.is_touring
  if keeps_tonights_turn { return @start_as_usual(tracks) }

  @usual = wanted.usual
  if has_same_lanes { @give_manners(manners) } else { @start_night_on(tracks, manners) }
}

// The night goes on. Each merge is given its manner even if it has it already, so the marshal is
// recalled to every marshaled one.
fn World.give_manners(edit self, manners: [Manner]) {
  for track in 1..manners.size { @give_manner(track, manners[track]) }
}

// Starts a night on these lanes, with the usual manner at every merge.
fn World.start_as_usual(edit self, take tracks: List<Track>) {
  manners = List.filled(tracks.size, @usual)
  @start_night_on(tracks, manners)
}

fn World.start_night_on(edit self, take tracks: List<Track>, take manners: List<Manner>) {
  proved require manners.size == tracks.size
  claim @manners == manners and @night_number == old @night_number + 1
  claim identical(@night.tracks, tracks)
  claim @is_on_course() and course.is_counted_at_dusk(@night, @manners)

  if @night.traffic.is_over() {
    @last_night = @night.mean_gate_times().filter_map(hours => hours)
    @last_outcome = @night.outcome()
  }

  @morning = 0
  (@night, @marshal) = course.begin(@grounds.spots, tracks, manners)
  @night_number += 1
  @roster = Roster(@grounds.spots.size)
  @manners = manners
}
