// Setting the ratios of the merges, and reading them back. A merge is known by the number of the
// track that joins there.
import ./lane { Lane, cars_behind, parked_in, zippers }
import ./zipper { Ratio, Zipper }

// A ratio is either given, or worked out as a marshal does it, from the cars behind each branch.
pub type Order = given(Ratio) | by_count

// How one merge stands: its ratio, whether that came from a count, and how many cars have yet to
// come through each branch.
pub data Standing { track: Int, ratio: Ratio, is_counted: Bool, main_cars: Int, side_cars: Int }

// The same, with the counts taken from the lists of the cars themselves, and with the whole zipper,
// which has the merge's place in its round as well as its ratio.
pub spec data Truth { track: Int, zipper: Zipper, main_cars: Int, side_cars: Int }

pub spec fn truths(lane: Lane) -> [Truth] {
  claim result.size == zippers(lane).size
  claim every k, truth in result { zippers(lane)[k] == (truth.track, truth.zipper) }

  :merge(merge) = lane.source else return []
  here = Truth {
    track: merge.side.track,
    zipper: merge.zipper,
    main_cars: cars_behind(merge.main).size,
    side_cars: cars_behind(merge.side).size,
  }

  [here] + truths(merge.main) + truths(merge.side)
}

// Whether a merge went from `before` to `after` as an order for `track` should have made it.
pub spec fn obeys(before: Truth, after: Truth, track: Int, order: Order) -> Bool {
  if before.track != track { return after == before }
  (main, side) = match order {
    :given(ratio) => (ratio.main, ratio.side)
    :by_count => (before.main_cars, before.side_cars)
  }

  is_same = before.zipper.ratio.main == main and before.zipper.ratio.side == side
  is_left_alone = order == :by_count and (main == 0 or side == 0)
  if is_left_alone or is_same { return after == before }
  after == Truth { ..before, zipper: after.zipper } and after.zipper.starts_round_of(main, side)
}

pub spec fn all_obey(before: [Truth], after: [Truth], track: Int, order: Order) -> Bool {
  after.size == before.size
    and every k in 0..before.size { obeys(before[k], after[k], track, order) }
}

// Whether two trees have the same lanes, with every car in the same place and due at the same time.
pub spec fn differ_only_in_zippers(a: Lane, b: Lane) -> Bool {
  :merge(first) = a.source else return identical(a, b)
  :merge(second) = b.source else return false
  identical(a, Lane { ..b, source: a.source })
    and differ_only_in_zippers(first.main, second.main)
    and differ_only_in_zippers(first.side, second.side)
}

pub fn count_behind(lane: Lane) -> Int {
  claim result == cars_behind(lane).size

  upstream = match lane.source {
    :field(parked) => parked.size
    :merge(merge) => count_behind(merge.main) + count_behind(merge.side)
  }

  lane.queue.size + upstream
}

// Sets the ratio of one merge, which starts a new round there if it's a new ratio. There's nothing
// for a marshal to settle if a branch has no cars left, so the ratio then stays as it is.
pub fn set(edit lane: Lane, track: Int, order: Order) {
  claim cars_behind(lane) == cars_behind(old lane) and lane.track == old lane.track
  claim all_obey(truths(old lane), truths(lane), track, order)
  claim differ_only_in_zippers(old lane, lane)
  claim parked_in(lane.source) == parked_in(old lane.source)

  :merge(merge) = edit lane.source else return
  set(edit merge.main, track, order)
  set(edit merge.side, track, order)
  if merge.side.track != track { return }
  ratio = match order {
    :given(given) => given
    :by_count => {
      (main, side) = (count_behind(merge.main), count_behind(merge.side))
      if main == 0 or side == 0 { return }
      Ratio { main, side }
    }
  }

  if ratio != merge.zipper.ratio { merge.zipper = Zipper(ratio) }
  merge.is_counted = order == :by_count
}

// Every merge upstream of the lane, with each one before those that feed it.
pub fn survey(lane: Lane) -> List<Standing> {
  claim result.size == truths(lane).size
  claim every k, truth in truths(lane) {
    result[k].track == truth.track
      and result[k].ratio == truth.zipper.ratio
      and result[k].main_cars == truth.main_cars
      and result[k].side_cars == truth.side_cars
  }

  :merge(merge) = lane.source else return []
  here = Standing {
    track: merge.side.track,
    ratio: merge.zipper.ratio,
    is_counted: merge.is_counted,
    main_cars: count_behind(merge.main),
    side_cars: count_behind(merge.side),
  }

  [here] + survey(merge.main) + survey(merge.side)
}

// The share of its gate that each field gets from the ratios as they stand, with its track. A field
// whose cars have all passed its merge is left out, and one that's held back gets 0.
pub fn shares(lane: Lane, share: F64 = 1.0) -> List<(Int, F64)> {
  if count_behind(lane) == 0 { return [] }
  :merge(merge) = lane.source else return [(lane.track, share)]

  // A branch that has the only cars gets every turn, even if it's at 0.
  if count_behind(merge.main) == 0 { return shares(merge.side, share: share) }
  if count_behind(merge.side) == 0 { return shares(merge.main, share: share) }
  ratio = merge.zipper.ratio
  per_turn = share / F64(ratio.main + ratio.side)
  shares(merge.main, share: per_turn * F64(ratio.main))
    + shares(merge.side, share: per_turn * F64(ratio.side))
}
