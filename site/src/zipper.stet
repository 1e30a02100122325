// How a merge takes turns between the main lane and the side lane that joins it.
import json { Json }

pub type Branch = main | side

pub type Turns = Int where it >= 0

// In each round, `main` cars go from the main lane and `side` cars from the side lane. A branch
// at 0 only goes when the other has no car waiting. They can't both be, or neither queue could
// move.
pub data Ratio is Json { main: Turns, side: Turns } where main > 0 or side > 0

pub const one_for_one = Ratio { main: 1, side: 1 }

// The ratio with one branch's turns changed. If that would leave both at 0, the other gets 1.
pub fn Ratio.with_turns(self, branch: Branch, turns: Turns) -> Ratio {
  spec had = if branch == :main { @side } else { @main }
  spec other = if turns == 0 and had == 0 { 1 } else { had }
  claim (result.main, result.side) == if branch == :main { (turns, other) } else { (other, turns) }

  fewest = if turns == 0 { 1 } else { 0 }
  match branch {
    :main => Ratio { main: turns, side: max(@side, fewest) }
    :side => Ratio { main: max(@main, fewest), side: turns }
  }
}

// The two counts are of the turns that each branch has had while the other had a car waiting too.
pub type Zipper {
  pub readonly ratio: Ratio,
  pub readonly from_main: Int = 0,
  pub readonly from_side: Int = 0,
}
  // Neither branch is ever a whole car ahead of its share, so the turns are spread evenly.
  claim 0 <= @from_main * @ratio.side - @from_side * @ratio.main < @ratio.main + @ratio.side

  // A branch at 0 has never had a turn that the other wanted.
  claim (@ratio.main > 0 or @from_main == 0) and (@ratio.side > 0 or @from_side == 0)

pub spec fn Zipper.starts_round_of(self, main: Int, side: Int) -> Bool {
  @ratio.main == main and @ratio.side == side and @from_main == 0 and @from_side == 0
}

pub fn Zipper.new(ratio: Ratio) -> Zipper {
  claim result.starts_round_of(ratio.main, ratio.side)

  Zipper { ratio }
}

// Says which branch goes next, given which of them have a car waiting.
pub fn Zipper.choose(edit self, main_waits: Bool, side_waits: Bool) -> Branch? {
  // A turn is never held for an empty branch, or given to one.
  claim (result is none) == (not main_waits and not side_waits)
  claim if result == some(:main) { main_waits }
  claim if result == some(:side) { side_waits }

  // Every turn that both branches want is counted, and no other is.
  claim @ratio == old @ratio
  claim @from_main == old @from_main + (if side_waits and result == some(:main) { 1 } else { 0 })
  claim @from_side == old @from_side + (if main_waits and result == some(:side) { 1 } else { 0 })

  match (main_waits, side_waits) {
    (true, true) => @take_turn()
    (true, false) => :main
    (false, true) => :side
    (false, false) => none
  }
}

fn Zipper.take_turn(edit self) -> Branch {
  owed_to_side = @from_main * @ratio.side - @from_side * @ratio.main
  if owed_to_side >= @ratio.main {
    @from_side += 1
    :side
  } else {
    @from_main += 1
    :main
  }
}

// Any run of turns that's a whole number of rounds long is split exactly in the ratio, wherever in
// a round it starts.
pub proof fn rounds_are_exact(before: Zipper, after: Zipper, rounds: Int) {
  spec ratio = before.ratio
  spec from_main = after.from_main - before.from_main
  spec from_side = after.from_side - before.from_side

  require after.ratio == ratio
  require from_main + from_side == rounds * (ratio.main + ratio.side)

  claim from_main == rounds * ratio.main and from_side == rounds * ratio.side
}
