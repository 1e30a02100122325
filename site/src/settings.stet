// What a merge can be set to.
import json { Json }
import ./zipper { Branch, Ratio, Turns }

// How a merge gets its ratio.
pub type Manner = polite | by_hand(Ratio) | marshaled
pub Manner is Json

pub spec fn allows(manner: Manner, ratio: Ratio) -> Bool {
  match manner {
    :polite => ratio.main == 1 and ratio.side == 1
    :by_hand(chosen) => ratio == chosen
    :marshaled => true
  }
}

// Ratios that are set by hand go up to this many turns a side.
pub const most_turns = 16

pub fn fits_sliders(ratio: Ratio) -> Bool { max(ratio.main, ratio.side) <= most_turns }

// A manner that a person could have chosen on the page. No other is read from storage.
pub type Offered = Manner where is_offered(it)

fn is_offered(manner: Manner) -> Bool {
  :by_hand(ratio) = manner else return true
  fits_sliders(ratio)
}

// A ratio that's like this one, and that could be set by hand.
pub fn fit_to_sliders(ratio: Ratio) -> Ratio {
  if fits_sliders(ratio) { return ratio }
  fewer = min(ratio.main, ratio.side)
  Ratio {
    main: ((ratio.main + fewer / 2) / fewer).clamp(1, most_turns),
    side: ((ratio.side + fewer / 2) / fewer).clamp(1, most_turns),
  }
}

// A merge's panel has a slider for each branch. The merge is the one where `track` joins.
pub data Slider { track: Int, branch: Branch }

// A slider's move to a number of turns.
pub data Slide { slider: Slider, turns: Turns }

// The ratio that a slide leaves its merge with. The other branch keeps what its own slider shows.
pub fn Slide.applied_to(self, ratio: Ratio) -> Ratio {
  fit_to_sliders(ratio).with_turns(@slider.branch, @turns)
}

expect fit_to_sliders(Ratio { main: 45_297, side: 4703 }) == Ratio { main: 10, side: 1 }
expect fit_to_sliders(Ratio { main: 10, side: 4703 }) == Ratio { main: 1, side: 16 }
