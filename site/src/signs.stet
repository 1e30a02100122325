// The signs that stand on the field: one at each merge, which opens to set its ratio, one at each
// tip, which says how that field's cars are doing, and one at each gate.
import shading { vec2 }
import widgets/floating
import widgets/menus
import ./colors
import ./elbow_room { Oval }
import ./gates { Gate }
import ./hand
import ./lens { Lens }
import ./night { ticks_per_hour }
import ./panel { Panel }
import ./path { Bounds }
import ./report { Fortune, Gateway, Report, Sign }
import ./session
import ./tinted { Tinted }
import ./words

pub view Signs() {
  live is_small = hand.lens.width <= 700.0 or hand.lens.height <= 500.0
  live boards = session.news.gateways.map(gateway => board_for(gateway, hand.lens, @is_small))
  live centers = elbow_room.spread(
    ovals(session.news, hand.lens, @is_small),
    hand.lens.room_for_signs(),
    @boards + Gate.all.map(gate => room_of(gate, hand.lens)),
  )
  live tips = session.news.fortunes.size

  <div class="signs" class.small-signs={@is_small}>
    for k, gateway in session.news.gateways { <GateSign gateway={gateway} board={@boards[k]}/> }
    for k, fortune in session.news.fortunes { <TipSign fortune={fortune} center={@centers[k]}/> }
    for k, sign in session.news.signs { <MergeSign sign={sign} center={@centers[@tips + k]}/> }
  </div>
}

// The pixels that a gate takes up.
fn room_of(gate: Gate, lens: Lens) -> Bounds {
  Bounds {
    low: lens.point_of(gate.at - gates.half_width),
    high: lens.point_of(gate.at + gates.half_width),
  }
}

// A gate's sign stands beside it, and as far outside the grounds as there's room for.
fn board_for(gateway: Gateway, lens: Lens, is_small: Bool) -> Bounds {
  size = match (is_small, gateway.tally) {
    (false, some(_)) => vec2(92, 46)
    (false, none) => vec2(74, 33)
    (true, some(_)) => vec2(72, 35)
    (true, none) => vec2(56, 25)
  }

  gate = gateway.gate
  corner = lens.point_of(gate.at + gate.side * gates.half_width)
  center = corner + lens.turn(gate.side + gate.outward) * size / 2
  Bounds.around(lens.room_for_signs().grown(-size).nearest(center), size)
}

// The room that each tip's sign needs, and then each merge's.
fn ovals(news: Report, lens: Lens, is_small: Bool) -> List<Oval> {
  tips = news.fortunes.map(fortune => {
    (width, height) = match (is_small, news.has_back_gate_open(), fortune.share) {
      (false, false, _) => (80.0, 44.0)
      (false, true, _) => (106.0, 44.0)
      (true, false, some(_)) => (60.0, 24.0)
      (true, false, none) => (66.0, 36.0)
      (true, true, _) => (72.0, 36.0)
    }

    Oval { center: lens.pixel_of(fortune.at), width, height }
  })

  tips + news.signs.map(sign => Oval {
    center: lens.pixel_of(sign.at),
    width: if sign.manner == :marshaled { 58.0 } else { 50.0 },
    height: 26.0,
  })
}

view GateSign(gateway: Gateway, board: Bounds) {
  <div
    class="gate"
    class.shut={gateway.tally is none}
    style.left="{board.low.x}px"
    style.top="{board.low.y}px"
    style.width="{board.size().x}px"
    style.height="{board.size().y}px"
  >
    <b>{gateway.gate.label}</b>
    if gateway.tally is some(tally) {
      <small>"{tally.passed.with_commas()} passed"</small>
      if tally.last_tick is some(tick) {
        <small>"last at {words.time_of_night(F32(tick) / ticks_per_hour)}"</small>
      } else {
        <small>"{tally.to_come.with_commas()} to come"</small>
      }
    } else {
      <small>"shut"</small>
    }
  </div>
}

view TipSign(fortune: Fortune, center: (F64, F64)) {
  (x, y) = center
  names_gate = session.news.has_back_gate_open()

  <div class="pin tip" style.left="{x}px" style.top="{y}px">
    if fortune.share is some(share) {
      <Tinted track={fortune.track} class="figure">{words.share(share)}</Tinted>
      if names_gate {
        <small>"of " <GateName gate={fortune.gate}/></small>
      } else {
        <small class="spare">"of the road"</small>
      }
    } else {
      <Tinted track={fortune.track} class="figure">{words.duration(fortune.hours)}</Tinted>
      <small>
        "to " if names_gate { <GateName gate={fortune.gate}/> } else { "the gate" }
      </small>
    }
  </div>
}

view GateName(gate: Gate) {
  <span class="spare">"the "</span> "{gate.name} gate"
}

view MergeSign(sign: Sign, center: (F64, F64)) {
  (x, y) = center
  (main, side) = words.short_ratio(sign.standing.ratio)
  title = "Where the {colors.name_of(sign.track)} lane joins"

  // If the button heard the moves too, it would follow a mouse that's dragged off it, and open.
  <div class="pin" style.left="{x}px" style.top="{y}px" on.pointermove={hand.move(event)}>
    <menus.Popover
      class="ratio plain"
      class.marshaled={sign.manner == :marshaled}
      class.idle={sign.standing.main_cars == 0 or sign.standing.side_cars == 0}
      aria-label={title}
      popup_label={title}
      placement={floating.Placement { align: :center, gap: 48 }}
      on.pointerdown={hand.press_sign(event)}
      on.pointerup={hand.leave_sign(event)}
      on.pointercancel={hand.leave_sign(event)}
      on.wheel.prevent={hand.turn_wheel(event)}
    >
      view label() {
        "{main}:" <Tinted track={sign.track} class="figure">{side}</Tinted>
      }
      <Panel sign={sign} title={title}/>
    </menus.Popover>
  </div>
}
