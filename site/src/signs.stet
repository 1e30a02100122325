// The signs that stand on the field: one at each merge, which opens to set its ratio, one at each
// tip, which says how that field's cars are doing, and one at each gate.
import widgets/floating
import widgets/menus
import ./colors
import ./gates { Gate }
import ./hand
import ./night { ticks_per_hour }
import ./panel { Panel }
import ./path { Bounds }
import ./report { Fortune, Gateway, Sign }
import ./session
import ./sign_places { Places }
import ./tinted { Tinted }
import ./words

pub view Signs() {
  live places = Places(session.news, hand.lens)

  <div class="signs" class.small-signs={@places.are_small}>
    for k, gateway in session.news.gateways {
      <GateSign gateway={gateway} board={@places.gates[k]}/>
    }
    for k, fortune in session.news.fortunes {
      <TipSign fortune={fortune} center={@places.tips[k]}/>
    }
    for k, sign in session.news.signs { <MergeSign sign={sign} center={@places.merges[k]}/> }
  </div>
}

view GateSign(gateway: Gateway, board: Bounds) {
  <div
    class="gate"
    class.shut={gateway.tally is none}
    style.left="{board.low.x}px"
    style.top="{board.low.y}px"
    style.width="{board.size().x}px"
    style.height="{board.size().y}px"
  >
    <b>{gateway.gate.label}</b>
    if gateway.tally is some(tally) {
      <small>"{tally.passed.with_commas()} passed"</small>
      if tally.last_tick is some(tick) {
        <small>"last at {words.time_of_night(F32(tick) / ticks_per_hour)}"</small>
      } else {
        <small>"{tally.to_come.with_commas()} to come"</small>
      }
    } else {
      <small>"shut"</small>
    }
  </div>
}

view TipSign(fortune: Fortune, center: (F64, F64)) {
  (x, y) = center
  names_gate = session.news.has_back_gate_open()

  <div class="pin tip" style.left="{x}px" style.top="{y}px">
    if fortune.share is some(share) {
      <Tinted track={fortune.track} class="figure">{words.share(share)}</Tinted>
      if names_gate {
        <small>"of " <GateName gate={fortune.gate}/></small>
      } else {
        <small class="spare">"of the road"</small>
      }
    } else {
      <Tinted track={fortune.track} class="figure">{words.duration(fortune.hours)}</Tinted>
      <small>
        "to " if names_gate { <GateName gate={fortune.gate}/> } else { "the gate" }
      </small>
    }
  </div>
}

view GateName(gate: Gate) {
  <span class="spare">"the "</span> "{gate.name} gate"
}

view MergeSign(sign: Sign, center: (F64, F64)) {
  (x, y) = center
  (main, side) = words.short_ratio(sign.standing.ratio)
  title = "Where the {colors.name_of(sign.track)} lane joins"

  // If the button heard the moves too, it would follow a mouse that's dragged off it, and open.
  <div class="pin" style.left="{x}px" style.top="{y}px" on.pointermove={hand.move(event)}>
    <menus.Popover
      class="ratio plain"
      class.marshaled={sign.manner == :marshaled}
      class.idle={sign.standing.main_cars == 0 or sign.standing.side_cars == 0}
      aria-label={title}
      popup_label={title}
      placement={floating.Placement { align: :center, gap: 48 }}
      on.pointerdown={hand.press(event, :sign)}
      on.pointerup={hand.forget(event)}
      on.pointercancel={hand.forget(event)}
      on.wheel.prevent={hand.turn_wheel(event)}
    >
      view label() {
        "{main}:" <Tinted track={sign.track} class="figure">{side}</Tinted>
      }
      <Panel sign={sign} title={title}/>
    </menus.Popover>
  </div>
}
