// Dragging the sliders of a merge's panel, for the page tests of the sliders and of Undo.
import test_tabs { BrowserTab, css, wait }
import ./visitor { open_panel, open_world, press_each }

pub fn knob(tab: BrowserTab, slider: Str) -> Int {
  tab.value("Turns {slider}").to_int() else panic("a slider holds a number")
}

pub fn knobs(tab: BrowserTab) -> (Int, Int) {
  (knob(tab, "from behind"), knob(tab, "from the side"))
}

// A pointer on a slider. It's the mouse, unless it has a finger's number.
pub data Pointer { tab: BrowserTab, slider: Text, finger: Int? = none }

// The pixel of the slider at which its knob's middle is, for this many turns.
pub fn Pointer.pixel_for(self, turns: F64) -> (F64, F64) {
  box = @tab.bounding_box("Turns {@slider}")
  (8.0 + (box.width - 16.0) * turns / 16.0, box.height / 2.0)
}

pub fn Pointer.press_at(self, turns: Int) {
  (x, y) = @pixel_for(F64(turns))
  if @finger is some(finger) {
    return @tab.finger_down("Turns {@slider}", x, y, finger: finger)
  }

  @tab.point_at("Turns {@slider}", x, y)
  @tab.pointer_down()
}

pub fn Pointer.press_knob(self) { @press_at(knob(@tab, @slider)) }

pub fn Pointer.move_to(self, turns: F64) {
  (x, y) = @pixel_for(turns)
  if @finger is some(finger) {
    return @tab.finger_move("Turns {@slider}", x, y, finger: finger)
  }

  @tab.point_at("Turns {@slider}", x, y)
}

pub fn Pointer.jump_to(self, turns: Int) {
  @move_to(F64(turns))
  wait(1s)
}

pub fn Pointer.lift(self) {
  if @finger is some(finger) { @tab.finger_up(finger: finger) } else { @tab.pointer_up() }
}

pub fn Pointer.let_go(self) {
  @lift()
  wait(1s)
}

// Presses a slider's knob, takes it to each of these places in turn, and lets go. The page has
// `pause` to draw at each.
pub fn drag_slider(
  tab: BrowserTab,
  slider: Str,
  stops: [Int],
  by_finger: Bool = false,
  pause: Duration = 500ms,
) {
  pointer = Pointer { tab, slider, finger: if by_finger { 1 } else { none } }
  pointer.press_knob()
  wait(pause)
  for turns in stops {
    pointer.move_to(F64(turns))
    wait(pause)
  }

  pointer.let_go()
}

// A first visit, paused, with the red merge's panel open.
pub fn open_red_panel(keys: Str = "1") -> BrowserTab {
  tab = open_world()
  press_each(tab, keys)
  open_panel(tab, "red")
  tab
}

// Each step of a test brings a frame. Without its GPU the world has none, so for the world all
// these steps come within one frame, as they may on a slow machine.
pub fn within_a_frame(tab: BrowserTab, steps: fn()) {
  before = tab.texts(css(".ratio"))
  tab.lose_gpu(missing_for: 1s)
  steps()
  expect tab.texts(css(".ratio")) == before
  wait(4s)
}
