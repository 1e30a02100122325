// The panel that opens from a merge's sign, and sets its ratio.
import ./report { Sign }
import ./session
import ./settings { Slider }
import ./sliders { SliderInput }
import ./tinted { Tinted }
import ./zipper { Branch, Ratio, Zipper }

const teeth_shown = 26

pub view Panel(sign: Sign, title: Str) {
  live ratio = sign.standing.ratio

  <div class="editor stack">
    <h2>{title}</h2>
    <BranchRow sign={sign} branch={:main}/>
    <BranchRow sign={sign} branch={:side}/>
    <div class="teeth" aria-hidden="true">
      for k, is_side in first_turns(@ratio) key k {
        <Tinted track={if is_side { sign.track } else { sign.host }} class.side={is_side}>
          ""
        </Tinted>
      }
    </div>
    <div class="row">
      <button class="small" on.click={session.wish(:set_manner(sign.track, :polite))}>
        "One for one"
      </button>
      <button class="small" on.click={session.wish(:set_manner(sign.track, :marshaled))}>
        "Call the marshal"
      </button>
    </div>
  </div>
}

view BranchRow(sign: Sign, branch: Branch) {
  standing = sign.standing

  // A row has the color of the track that its cars come from.
  (name, from_track, turns, cars) = match branch {
    :main => ("From behind", sign.host, standing.ratio.main, standing.main_cars)
    :side => ("From the side", sign.track, standing.ratio.side, standing.side_cars)
  }

  <Tinted track={from_track} class="branch">
    <span>{name} <small>"{cars.with_noun("car", "cars")} to come"</small></span>
    <span class="turns">
      <output class="figure">{turns.with_commas()}</output>
      if standing.is_counted { <small>"marshal's count"</small> }
    </span>
    <SliderInput
      slider={Slider { track: sign.track, branch }}
      ratio={standing.ratio}
      label="Turns {name.lower_ascii()}"
    />
  </Tinted>
}

// For each of a round's first turns, whether it goes to the side lane.
fn first_turns(ratio: Ratio) -> List<Bool> {
  var turns = Zipper(ratio)
  List.filled_by(teeth_shown, _ => turns.choose(true, true) == some(:side))
}
