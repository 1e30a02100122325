// The sliders of a merge's panel: which are being held, and where each knob belongs.
import ./settings { Slide, Slider }
import ./wishes
import ./zipper { Ratio, Turns }

// The keys by which a browser moves a slider's knob.
const knob_keys: List<Text> = [
  "ArrowLeft", "ArrowRight", "ArrowUp", "ArrowDown", "Home", "End", "PageUp", "PageDown",
]

// A slider that's being held. That sets nothing until its knob has moved.
data Grip { slider: Slider, turns: Turns, has_moved: Bool }

// The one that moved last is last.
var grips: List<Grip> = []

fn grip_on(slider: Slider) -> Grip? { @grips.first_where(grip => grip.slider == slider) }

fn hold(slider: Slider, ratio: Ratio) {
  let_go(slider)
  @grips.push(Grip { slider, turns: knob_of(slider, ratio), has_moved: false })
  wishes.add(:begin_drag)
}

fn let_go(slider: Slider) { @grips.retain(grip => grip.slider != slider) }

fn move_knob(slider: Slider, turns: Turns) {
  if grip_on(slider) is none {
    wishes.add(:slide(Slide { slider, turns }))
  } else {
    let_go(slider)
    @grips.push(Grip { slider, turns, has_moved: true })
  }

  have_last_word()
}

// Each slider that's being dragged asks for its number again, after whatever else has been wished.
pub fn have_last_word() {
  for grip in @grips {
    if grip.has_moved {
      wishes.add(:drag(Slide { slider: grip.slider, turns: grip.turns }))
    }
  }
}

// Where a knob belongs, if the news gives its merge this ratio. One that's held stays at the
// pointer. Any other also follows the slides that are yet to be granted, or it would be put back
// after each move, and the browser doesn't report a move to where the knob already is.
fn knob_of(slider: Slider, ratio: Ratio) -> Turns {
  if grip_on(slider) is some(grip) { return grip.turns }

  var shown = settings.fit_to_sliders(ratio)
  for wanted in wishes.waiting {
    if wanted is :slide(slide) | :drag(slide) and slide.slider.track == slider.track {
      shown = slide.applied_to(shown)
    }
  }

  if slider.branch == :main { shown.main } else { shown.side }
}

pub view SliderInput(slider: Slider, ratio: Ratio, label: Str) {
  live knob: Turns = knob_of(slider, ratio)
  live is_held = grip_on(slider) is not none

  // The panel may close in the middle of a drag, and then no pointer is seen to leave.
  task let_go_on_closing {
    on_exit(() => let_go(slider))
    await sleep(forever)
  }

  <input
    type="range"
    aria-label={label}
    min="0"
    max={settings.most_turns}
    value={@knob}
    on.pointerdown={if event.button == 0 { hold(slider, ratio) }}
    on.pointerup={let_go(slider)}
    on.pointercancel={let_go(slider)}
    on.lostpointercapture={let_go(slider)}
    on.keydown={if @is_held and knob_keys.has(event.key) { event.prevent_default() }}
    on.input={move_knob(slider, value)}
  />
}
