// The canvas, and what a hand does on it. One pointer draws a lane, or taps a spot to ask about it.
// The wheel, two fingers, or a drag with Shift or another button moves the view. The keyboard does
// the same with a crosshair.
import browser
import shading { Vec2 }
import extra/gestures { Motion }
import extra/zoomable/buttons
import widgets/shortcuts { Command }
import ./lens { Lens, most_zoom }
import ./session

// A stroke gets a new point whenever the pointer has moved this many meters.
const stroke_spacing: F32 = 4

// This is enough for several miles of lane, and keeps a long scribble from slowing the page.
const most_stroke_points = 1000

// An arrow key moves the crosshair this many pixels.
const aim_step = 12.0

// What a pointer can land on. A merge's sign lies over the field, so it passes its events on here.
pub type Surface = field | sign

type Keystroke = aim(F64, F64) | start_or_finish | ask | give_up

const keystrokes: List<Command<Keystroke>> = [
  Command { id: :aim(-aim_step, 0.0), label: "Aim left", keys: "left" },
  Command { id: :aim(aim_step, 0.0), label: "Aim right", keys: "right" },
  Command { id: :aim(0.0, -aim_step), label: "Aim up", keys: "up" },
  Command { id: :aim(0.0, aim_step), label: "Aim down", keys: "down" },
  Command { id: :start_or_finish, label: "Start or finish a lane", keys: "enter" },
  Command { id: :ask, label: "Ask about a spot", keys: "space" },
  Command { id: :give_up, label: "Give up a lane", keys: "escape" },
]

pub var lens = Lens {}

// The lane that's being drawn, which is empty if there's none.
pub var stroke: List<Vec2> = []

var pointers = gestures.Pointers.new()

// A gesture belongs to whatever its one pointer landed on, and to the field once it has two. Only
// the field's gestures draw or move the view.
var gesture_owner = Surface.field

var listener = shortcuts.Listener()

// Where the crosshair is, as shares of the window's width and height, so it's always in sight.
var aim = (0.5, 0.5)
live aimed_at = @lens.place_at(@aim.0 * @lens.width, @aim.1 * @lens.height)

// Whether the keyboard has been used here since a pointer was.
var is_aiming = false

pub fn fit_window() {
  (width, height) = Window.size()
  fitted = Lens { ..@lens, width: F64(max(width, 1)), height: F64(max(height, 1)) }
  if fitted != @lens { @lens = fitted }
}

// An event's place is measured from its own element, and the lens needs it in the window. So every
// pointer's event goes through this.
fn in_window(event: PointerEvent) -> PointerEvent {
  PointerEvent { ..event, x: event.client_x, y: event.client_y }
}

pub fn press(event: PointerEvent, surface: Surface) {
  // Only a finger can become part of a pinch, so a sign keeps any other pointer to itself.
  if surface == :sign and not event.touch { return }

  pointer = in_window(event)
  @pointers.press(pointer)
  is_alone = @pointers.count() == 1
  @gesture_owner = if is_alone { surface } else { :field }
  draws = is_alone and surface == :field and pointer.button == 0 and not pointer.shift
  @stroke = if draws { [@lens.place_at(pointer.x, pointer.y)] } else { [] }
}

// Takes a pointer out of the gesture, without finishing a lane or making a tap.
pub fn forget(event: PointerEvent) { @pointers.cancel(in_window(event)) }

pub fn turn_wheel(event: PointerEvent) {
  @lens.follow(gestures.wheel(in_window(event), always_zooms: true))
}

pub fn move(event: PointerEvent) {
  motion = @pointers.move(in_window(event)) else return
  if @gesture_owner != :field { return }
  if @stroke.is_empty() { return @lens.follow(motion) }
  extend_stroke(@lens.place_at(motion.x, motion.y))
}

fn extend_stroke(place: Vec2) {
  last = @stroke.last() else return
  if (place - last).length() >= stroke_spacing and @stroke.size < most_stroke_points {
    @stroke.push(place)
  }
}

fn lift(event: PointerEvent) {
  is_tap = @pointers.lift(in_window(event))
  drawn = replace(edit @stroke, [])
  first = drawn.first() else return
  session.wish(if is_tap { :ask_about(first) } else { :draw_lane(drawn) })
}

fn cancel(event: PointerEvent) {
  forget(event)
  @stroke = []
}

fn press_key(event: KeyEvent) {
  keystroke = @listener.press(event, keystrokes) else {
    if gestures.key(event, @lens.width, @lens.height) is some(motion) { @lens.follow(motion) }
    return
  }

  if event.repeat and keystroke is not :aim(_, _) { return }
  @is_aiming = true
  match keystroke {
    :aim(across, down) => {
      @aim = (
        (@aim.0 + across / @lens.width).clamp(0.0, 1.0),
        (@aim.1 + down / @lens.height).clamp(0.0, 1.0),
      )
      extend_stroke(@aimed_at)
    }
    :start_or_finish => if @stroke.is_empty() {
      @stroke = [@aimed_at]
    } else {
      extend_stroke(@aimed_at)
      session.wish(:draw_lane(replace(edit @stroke, [])))
    }
    :ask => session.wish(:ask_about(@aimed_at))
    :give_up => @stroke = []
  }
}

pub view Field() {
  <canvas
    role="application"
    aria-label="Fields of parked cars at a festival, seen from above. Drag across them to draw an exit lane."
    aria-describedby="keys"
    tabindex="0"
    on.mount={await session.run(element)}
    on.pointerdown={
      @is_aiming = false
      press(event, :field)
    }
    on.pointermove={move(event)}
    on.pointerup={lift(event)}
    on.pointercancel={cancel(event)}
    on.contextmenu.prevent={}
    on.wheel.prevent={turn_wheel(event)}
    on.keydown={press_key(event)}
  ></canvas>
  <div class="keyboard" class.aiming={@is_aiming}>
    <div class="crosshair" style.left="{@aim.0 * 100.0}%" style.top="{@aim.1 * 100.0}%"></div>
    <p id="keys">
      if @stroke.is_empty() {
        "Arrows aim, or move the view with Shift. Enter starts a lane, and Space asks about a spot."
      } else {
        "Arrows draw. Enter opens the lane, and Escape gives it up."
      }
    </p>
  </div>
  <div class="zoom">
    <buttons.Buttons
      can_zoom_in={@lens.zoom.scale < most_zoom}
      can_zoom_out={@lens.zoom.scale > 1.0}
      on.zoom={@lens.follow(Motion { x: @lens.width / 2.0, y: @lens.height / 2.0, scale: value })}
    />
  </div>
}
