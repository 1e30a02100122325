// The signs that stand on the field: one at each merge, which opens to set its ratio, and one at
// each tip, which says how that field's cars are doing.
import widgets/floating
import widgets/menus
import ./colors
import ./elbow_room { Oval }
import ./hand
import ./lens { Lens }
import ./report { Fortune, Report, Sign }
import ./session
import ./words
import ./zipper { Ratio, Turns, Zipper }

const teeth_shown = 26

pub view Signs() {
  live is_small = hand.lens.width <= 700.0 or hand.lens.height <= 500.0
  live centers = elbow_room.spread(ovals(session.news, hand.lens, @is_small))
  live tips = session.news.fortunes.size

  <div class="signs" class.small-signs={@is_small}>
    for k, fortune in session.news.fortunes { <TipSign fortune={fortune} center={@centers[k]}/> }
    for k, sign in session.news.signs { <MergeSign sign={sign} center={@centers[@tips + k]}/> }
  </div>
}

// The room that each tip's sign needs, and then each merge's.
fn ovals(news: Report, lens: Lens, is_small: Bool) -> List<Oval> {
  tips = news.fortunes.map(fortune => {
    (width, height) = match (is_small, fortune.share) {
      (false, _) => (80.0, 44.0)
      (true, some(_)) => (60.0, 24.0)
      (true, none) => (66.0, 36.0)
    }

    Oval { center: lens.pixel_of(fortune.at), width, height }
  })

  tips + news.signs.map(sign => Oval {
    center: lens.pixel_of(sign.at),
    width: if sign.manner == :marshaled { 58.0 } else { 50.0 },
    height: 26.0,
  })
}

// Gives what's inside it a track's color, as --tint.
pub view Tinted(track: Int, children: view(), ...span) {
  (red, green, blue) = colors.bytes_of(colors.of_track(track))
  <span style.--tint="rgb({red} {green} {blue})" ...>children()</span>
}

view TipSign(fortune: Fortune, center: (F64, F64)) {
  (x, y) = center

  <div class="pin tip" style.left="{x}px" style.top="{y}px">
    if fortune.share is some(share) {
      <Tinted track={fortune.track} class="figure">{words.share(share)}</Tinted>
      <small class="of-road">"of the road"</small>
    } else {
      <Tinted track={fortune.track} class="figure">{words.duration(fortune.hours)}</Tinted>
      <small>"to the gate"</small>
    }
  </div>
}

view MergeSign(sign: Sign, center: (F64, F64)) {
  (x, y) = center
  (main, side) = words.short_ratio(sign.standing.ratio)
  title = "Where the {colors.name_of(sign.track)} lane joins"

  <div class="pin" style.left="{x}px" style.top="{y}px">
    <menus.Popover
      class="ratio plain"
      class.marshaled={sign.manner == :marshaled}
      class.idle={sign.standing.main_cars == 0 or sign.standing.side_cars == 0}
      aria-label={title}
      popup_label={title}
      placement={floating.Placement { align: :center, gap: 48 }}
    >
      view label() {
        "{main}:" <Tinted track={sign.track} class="figure">{side}</Tinted>
      }
      <RatioEditor sign={sign} title={title}/>
    </menus.Popover>
  </div>
}

view RatioEditor(sign: Sign, title: Str) {
  live ratio = sign.standing.ratio
  live rough = words.by_hand(@ratio)

  fn set(wanted: Ratio) { session.wish(:set_manner(sign.track, :by_hand(wanted))) }

  <div class="editor stack">
    <h2>{title}</h2>
    <Branch
      name="From behind"
      track={sign.host}
      turns={@ratio.main}
      is_counted={sign.standing.is_counted}
      setting={@rough.main}
      cars={sign.standing.main_cars}
      on.set={set(Ratio { ..@rough, main: value })}
    />
    <Branch
      name="From the side"
      track={sign.track}
      turns={@ratio.side}
      is_counted={sign.standing.is_counted}
      setting={@rough.side}
      cars={sign.standing.side_cars}
      on.set={set(Ratio { ..@rough, side: value })}
    />
    <div class="teeth" aria-hidden="true">
      for k, is_side in first_turns(@ratio) key k {
        <Tinted track={if is_side { sign.track } else { sign.host }} class.side={is_side}>
          ""
        </Tinted>
      }
    </div>
    <div class="row">
      <button class="small" on.click={session.wish(:set_manner(sign.track, :polite))}>
        "One for one"
      </button>
      <button class="small" on.click={session.wish(:set_manner(sign.track, :marshaled))}>
        "Call the marshal"
      </button>
    </div>
  </div>
}

view Branch(
  name: Str,
  track: Int,
  turns: Int,
  is_counted: Bool,
  setting: Turns,
  cars: Int,
  on.set: Turns,
) {
  <Tinted track={track} class="branch">
    <span>{name} <small>"{cars.with_noun("car", "cars")} to come"</small></span>
    <span class="turns">
      <output class="figure">{turns.with_commas()}</output>
      if is_counted { <small>"marshal's count"</small> }
    </span>
    <input
      type="range"
      aria-label="Turns {name.lower_ascii()}"
      min="1"
      max={words.most_turns}
      value={setting}
      on.input={on.set(value)}
    />
  </Tinted>
}

// For each of a round's first turns, whether it goes to the side lane.
fn first_turns(ratio: Ratio) -> List<Bool> {
  var turns = Zipper(ratio)
  List.filled_by(teeth_shown, _ => turns.choose(true, true) == some(:side))
}
