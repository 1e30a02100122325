// The canvas, and what a hand does on it. One pointer draws a lane, or taps a spot to ask about it.
// The wheel, two fingers, or a drag with Shift or another button moves the view.
import browser
import shading { Vec2 }
import extra/gestures { Motion }
import extra/zoomable/buttons
import ./lens { Lens, most_zoom }
import ./session

// A stroke gets a new point whenever the pointer has moved this many meters.
const stroke_spacing: F32 = 4

// This is enough for several miles of lane, and keeps a long scribble from slowing the page.
const most_stroke_points = 1000

pub var lens = Lens {}

// The lane that's being drawn, which is empty if there's none.
pub var stroke: List<Vec2> = []

var pointers = gestures.Pointers.new()

pub fn fit_window() {
  (width, height) = Window.size()
  fitted = Lens { ..@lens, width: F64(max(width, 1)), height: F64(max(height, 1)) }
  if fitted != @lens { @lens = fitted }
}

fn press(event: PointerEvent) {
  @pointers.press(event)
  draws = @pointers.count() == 1 and event.button == 0 and not event.shift
  @stroke = if draws { [@lens.place_at(event.x, event.y)] } else { [] }
}

fn move(event: PointerEvent) {
  motion = @pointers.move(event) else return
  last = @stroke.last() else return @lens.follow(motion)
  place = @lens.place_at(motion.x, motion.y)
  if (place - last).length() >= stroke_spacing and @stroke.size < most_stroke_points {
    @stroke.push(place)
  }
}

fn lift(event: PointerEvent) {
  is_tap = @pointers.lift(event)
  drawn = replace(edit @stroke, [])
  first = drawn.first() else return
  session.wish(if is_tap { :ask_about(first) } else { :draw_lane(drawn) })
}

fn cancel(event: PointerEvent) {
  @pointers.cancel(event)
  @stroke = []
}

pub view Field() {
  <canvas
    role="img"
    aria-label="Fields of parked cars at a festival, seen from above. Drag across them to draw an exit lane."
    tabindex="0"
    on.mount={await session.run(element)}
    on.pointerdown={press(event)}
    on.pointermove={move(event)}
    on.pointerup={lift(event)}
    on.pointercancel={cancel(event)}
    on.contextmenu.prevent={}
    on.wheel.prevent={@lens.follow(gestures.wheel(event, always_zooms: true))}
    on.keydown={
      if gestures.key(event, @lens.width, @lens.height) is some(motion) { @lens.follow(motion) }
    }
  ></canvas>
  <div class="zoom">
    <buttons.Buttons
      can_zoom_in={@lens.zoom.scale < most_zoom}
      can_zoom_out={@lens.zoom.scale > 1.0}
      on.zoom={@lens.follow(Motion { x: @lens.width / 2.0, y: @lens.height / 2.0, scale: value })}
    />
  </div>
}
