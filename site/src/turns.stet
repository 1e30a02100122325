// What one tick has to do at every merge of a tree. This is only for proofs, and speaks of the cars
// that moved, so it doesn't depend on how the code picks them.
import ./lane { Lane, Merge, Source, cars_behind, zippers }
import ./zipper { Zipper }

// Whether the tick `now` took its turn at each merge of a lane, whose source had been `before`.
pub spec fn took_all_turns(before: Source, after: Lane, now: Int) -> Bool {
  :merge(was) = before else return held_no_car(before, after)
  :merge(merge) = after.source else return false
  kept_its_lanes(was, merge, now)
    and held_no_turn(was, merge, after, now)
    and counted_its_turn(was, merge, now)
    and stood_at_zero(was, merge, now)
    and took_all_turns(was.main.source, merge.main, now)
    and took_all_turns(was.side.source, merge.side, now)
}

pub spec fn is_same_stretch(a: Lane, b: Lane) -> Bool {
  a.track == b.track and a.start == b.start and a.length == b.length
}

// A merge only counts a branch whose car has got there, so a car that's held up on the way would
// lose its turn. These two rule that out.

// A car pulled out of the field, unless there was none or no room in the lane.
spec fn held_no_car(before: Source, lane: Lane) -> Bool {
  (:field(was), :field(parked)) = (before, lane.source) else return false
  parked.size == was.size - 1 or was.is_empty() or lane.queue.size >= lane.length
}

// Once `left` cars had left the lane, the others kept their order and their times. Any that came in
// is due at the mouth as soon as it can drive there.
pub spec fn slowed_no_car(was: Lane, lane: Lane, left: Int, now: Int) -> Bool {
  stayed = was.queue.size - left
  is_same_stretch(was, lane)
    and 0 <= left <= 1
    and lane.queue.size >= stayed
    and every k, driver in lane.queue {
      if k < stayed { driver == was.queue[k + left] } else { driver.due == now + lane.length }
    }
}

spec fn kept_its_lanes(was: Merge, merge: Merge, now: Int) -> Bool {
  (from_main, from_side) = went_through(was, merge)
  slowed_no_car(was.main, merge.main, from_main, now)
    and slowed_no_car(was.side, merge.side, from_side, now)
}

// How many cars came out of the main branch, and how many out of the side one.
spec fn went_through(was: Merge, merge: Merge) -> (Int, Int) {
  (
    cars_behind(was.main).size - cars_behind(merge.main).size,
    cars_behind(was.side).size - cars_behind(merge.side).size,
  )
}

// One waiting car joined the back of the lane `past` the merge, unless there was none or no room.
spec fn held_no_turn(was: Merge, merge: Merge, past: Lane, now: Int) -> Bool {
  (main_car, side_car) = (was.main.waiting(now), was.side.waiting(now))
  (from_main, from_side) = went_through(was, merge)
  if from_main == 0 and from_side == 0 {
    return (main_car is none and side_car is none) or past.queue.size >= past.length
  }

  newest = past.queue.last() else return false
  past.queue.size <= past.length
    and ((from_main == 1 and from_side == 0 and main_car == some(newest.car))
      or (from_main == 0 and from_side == 1 and side_car == some(newest.car)))
}

// The round moved on by just the car that went, and only if both branches had one waiting. Since a
// Zipper's counts always keep to its ratio, so do the cars.
spec fn counted_its_turn(was: Merge, merge: Merge, now: Int) -> Bool {
  is_contested = was.main.waiting(now) is not none and was.side.waiting(now) is not none
  (from_main, from_side) = if is_contested { went_through(was, merge) } else { (0, 0) }
  merge.zipper.ratio == was.zipper.ratio
    and merge.zipper.from_main == was.zipper.from_main + from_main
    and merge.zipper.from_side == was.zipper.from_side + from_side
}

// No car came out of a branch at 0 while the other had one waiting.
spec fn stood_at_zero(was: Merge, merge: Merge, now: Int) -> Bool {
  (from_main, from_side) = went_through(was, merge)
  (was.zipper.ratio.main > 0 or was.side.waiting(now) is none or from_main == 0)
    and (was.zipper.ratio.side > 0 or was.main.waiting(now) is none or from_side == 0)
}

// What any number of ticks may do to a merge: it keeps its ratio, and never goes back in its round.
pub spec fn goes_on(before: (Int, Zipper), after: (Int, Zipper)) -> Bool {
  ((track, was), (later_track, is_now)) = (before, after)
  later_track == track
    and is_now.ratio == was.ratio
    and is_now.from_main >= was.from_main
    and is_now.from_side >= was.from_side
}

pub spec fn all_go_on(before: [(Int, Zipper)], after: [(Int, Zipper)]) -> Bool {
  after.size == before.size and every k, merge in before { goes_on(merge, after[k]) }
}

// Whether each merge either has a new ratio, or has gone on from where it was in its round.
pub spec fn none_goes_back(before: [(Int, Zipper)], after: [(Int, Zipper)]) -> Bool {
  every was in before {
    any later in after {
      goes_on(was, later) or (later.0 == was.0 and later.1.ratio != was.1.ratio)
    }
  }
}

pub proof fn turns_keep_rounds(before: Lane, after: Lane, now: Int) {
  require took_all_turns(before.source, after, now)
  claim all_go_on(zippers(before), zippers(after))

  if before.source is :merge(was) and after.source is :merge(merge) {
    turns_keep_rounds(was.main, merge.main, now)
    turns_keep_rounds(was.side, merge.side, now)
  }
}
