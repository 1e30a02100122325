// The course that a night takes by itself, with the marshal's rounds. It all goes by ticks, so it
// doesn't depend on how the night is watched.
import ./grounds { Spot }
import ./marshal { Call, Marshal }
import ./merges { Truth }
import ./night { Night }
import ./settings { Manner, allows }
import ./track { Track }
import ./turns { goes_on }
import ./zipper { one_for_one }

// The marshal goes round again after a break this long, since a ratio drifts from the counts
// whenever one branch has no car at the merge.
const break_ticks = 6000

// A night as it is before its first tick.
pub fn begin(spots: [Spot], tracks: [Track], manners: [Manner]) -> (Night, Marshal) {
  proved require manners.size == tracks.size
  claim identical(result.0.tracks[..], tracks)
  claim result.0.traffic.now == 0 and result.0.traffic.gone.is_empty()
  claim every merge in result.0.zippers() { allows(manners[merge.0], merge.1.ratio) }
  claim is_counted_at_dusk(result.0, manners)
  claim result.1.calls.is_empty() and not result.1.is_summoned()

  var night = Night(spots, tracks), marshal = Marshal()
  for track in 1..tracks.size {
    invariant every merge in night.zippers() {
      ratio = merge.1.ratio
      if merge.0 < track { allows(manners[merge.0], ratio) } else { ratio == one_for_one }
    }

    if manners[track] is :by_hand(ratio) { night.set_ratio(track, :given(ratio)) }
  }

  count_at_dusk(edit night, edit marshal, manners)
  (night, marshal)
}

// Whether a merge's ratio is its true counts, or one for one if a branch is empty.
spec fn has_first_count(truth: Truth) -> Bool {
  has_both = truth.main_cars > 0 and truth.side_cars > 0
  (truth.zipper.ratio.main, truth.zipper.ratio.side)
    == if has_both { (truth.main_cars, truth.side_cars) } else { (1, 1) }
}

pub spec fn is_counted_at_dusk(night: Night, manners: [Manner]) -> Bool {
  every truth in night.traffic.truths() {
    manners.get(truth.track) != some(:marshaled) or has_first_count(truth)
  }
}

// Gives every marshaled merge its counts at once, and leaves the marshal at the post.
fn count_at_dusk(edit night: Night, edit marshal: Marshal, manners: [Manner]) {
  claim is_counted_at_dusk(night, manners)
  claim identical(night.tracks, old night.tracks)
  claim night.traffic.now == old night.traffic.now and night.traffic.gone == old night.traffic.gone
  claim others_go_on(old night, night, manners)
  claim marshal.calls.is_empty() and not marshal.is_summoned()

  marshal = Marshal()
  for track in 1..manners.size {
    invariant every truth in night.traffic.truths() {
      truth.track >= track or manners.get(truth.track) != some(:marshaled) or has_first_count(truth)
    }

    if manners[track] != :marshaled { continue }
    night.set_ratio(track, :given(one_for_one))
    night.set_ratio(track, :by_count)
  }
}

// Whether each merge that isn't the marshal's went on with its round.
pub spec fn others_go_on(before: Night, after: Night, manners: [Manner]) -> Bool {
  after.zippers().size == before.zippers().size and every k, was in before.zippers() {
    later = after.zippers()[k]
    later.0 == was.0 and (manners.get(was.0) == some(:marshaled) or goes_on(was, later))
  }
}

// Whether each merge went on with its round, or else the marshal has just given it the true counts.
pub spec fn only_marshal_steps_in(before: Night, after: Night, manners: [Manner]) -> Bool {
  (merges_before, merges_after) = (before.zippers(), after.traffic.truths())
  merges_after.size == merges_before.size and every k, truth in merges_after {
    goes_on(merges_before[k], (truth.track, truth.zipper))
      or (manners.get(truth.track) == some(:marshaled)
        and truth.zipper.starts_round_of(truth.main_cars, truth.side_cars))
  }
}

pub spec fn calls_are_wanted(marshal: Marshal, manners: [Manner]) -> Bool {
  every call in marshal.calls { manners.get(call.track) == some(:marshaled) }
}

// Plays one tick of the night, and of the marshal's round.
pub fn tick(edit night: Night, edit marshal: Marshal, manners: [Manner]) {
  // The first tick is only played with the true counts, and after it only a count sets a ratio.
  claim before Night.set_ratio(set, _, order) { set.traffic.now == 0 or order == :by_count }
  claim before Night.play(played, _) {
    played.traffic.now > 0 or is_counted_at_dusk(played, manners)
  }

  claim if calls_are_wanted(old marshal, manners) {
    calls_are_wanted(marshal, manners)
      and others_go_on(old night, night, manners)
      and (old night.traffic.now == 0 or only_marshal_steps_in(old night, night, manners))
  }

  claim identical(night.tracks, old night.tracks)
  claim (old night).traffic.is_over() or night.traffic.now == old night.traffic.now + 1
  claim (old marshal).is_summoned() or not marshal.is_summoned()

  // Lanes and manners may have been changed since the night began, while it was paused.
  if night.traffic.now == 0 { count_at_dusk(edit night, edit marshal, manners) }
  night.play(1)
  prove others_go_on(old night, night, manners)
  if marshal.idle_ticks > break_ticks { start_round(edit marshal, night.tracks, manners) }
  if marshal.tick() is some(track) { night.set_ratio(track, :by_count) }
}

fn start_round(edit marshal: Marshal, tracks: [Track], manners: [Manner]) {
  claim if calls_are_wanted(old marshal, manners) { calls_are_wanted(marshal, manners) }
  claim (old marshal).is_summoned() or not marshal.is_summoned()

  for track in 1..manners.size {
    if manners[track] == :marshaled and tracks[track].has_merge() {
      marshal.call(Call { track, at: tracks[track].path.points[0], is_routine: true })
    }
  }
}

// The night, and its marshal, after this many ticks in which nobody has stepped in.
pub spec fn left_alone(
  spots: [Spot],
  tracks: [Track],
  manners: [Manner],
  ticks: Int,
) -> (Night, Marshal)? {
  if ticks <= 0 { return begun(spots, tracks, manners) }
  (night, marshal) = try left_alone(spots, tracks, manners, ticks - 1)
  ticked(night, marshal, manners)
}

// A spec function has to call code through an optional, which is none for a call that panics.
fn begun(spots: [Spot], tracks: [Track], manners: [Manner]) -> (Night, Marshal)? {
  if manners.size == tracks.size { begin(spots, tracks, manners) } else { none }
}

fn ticked(take night: Night, take marshal: Marshal, manners: [Manner]) -> (Night, Marshal)? {
  tick(edit night, edit marshal, manners)
  (night, marshal)
}
