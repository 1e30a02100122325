// A slider's knob and its branch stay at the pointer. undo.tests has what a drag is to Undo.
import random
import test_tabs { BrowserTab, becomes_true, css, role, wait }
import ./knobs { Pointer, drag_slider, knob, knobs, open_red_panel, within_a_frame }
import ./visitor { can_undo, is_lit, press_each, ratio_at, says_counted, shares, slide }

with test_tabs

fn expect_turns(tab: BrowserTab, ratio: (Int, Int), has_frames: Bool) {
  expect knobs(tab) == ratio
  if has_frames { expect ratio_at(tab, "red") == "{ratio.0}:{ratio.1}" }
}

test "a slider that's dragged slowly, and one too far, can be brought back" {
  set_time_limit(10m)
  tab = open_red_panel()
  mouse = Pointer { tab, slider: "from behind" }
  mouse.press_knob()
  var (x, y) = mouse.pixel_for(1.0)
  while ratio_at(tab, "red") != "6:1" {
    x += 1.0
    expect x < mouse.pixel_for(6.0).0
    tab.point_at("Turns from behind", x, y)
    wait(500ms)
  }

  expect knobs(tab) == (6, 1)
  for back in 1..=8 {
    tab.point_at("Turns from behind", x - F64(back), y)
    wait(500ms)
  }

  mouse.let_go()
  expect ratio_at(tab, "red") == "5:1"
}

test "a slider that's flicked to 0 and back doesn't hold the field back" {
  set_time_limit(6m)
  tab = open_red_panel()
  drag_slider(tab, "from the side", [0, 1], pause: 1s)
  expect ratio_at(tab, "red") == "1:1" and shares(tab)[1] == "1/2"
}

test "a slider's knob comes to a press on the bar, and follows the ratio once it's let go" {
  set_time_limit(6m)
  tab = open_red_panel()
  mouse = Pointer { tab, slider: "from behind" }
  mouse.press_at(12)
  wait(1s)
  expect knobs(tab) == (12, 1) and ratio_at(tab, "red") == "12:1"
  mouse.let_go()
  tab.click("One for one")
  wait(1s)
  expect knobs(tab) == (1, 1)
  press_each(tab, "ctrl+z")
  expect knobs(tab) == (12, 1)
}

test "a slider that's dragged away and back ends where it began, by mouse or finger, at any frame rate" {
  set_time_limit(10m)
  tab = open_red_panel()
  tab.set_frame_rate(each(2, 10, 60))
  drag_slider(tab, "from behind", [6, 1], by_finger: each(false, true), pause: 1s)
  expect ratio_at(tab, "red") == "1:1" and not is_lit(tab, "Polite")
  press_each(tab, "ctrl+z")
  expect is_lit(tab, "Polite") and not can_undo(tab)
}

test "a slider that's dragged to the second 0 moves the other knob up, and can come back" {
  set_time_limit(6m)
  tab = open_red_panel()
  slide(tab, "from behind", 0)
  slide(tab, "from the side", 2)
  mouse = Pointer { tab, slider: "from the side" }
  mouse.press_knob()
  mouse.jump_to(0)
  expect ratio_at(tab, "red") == "1:0" and knobs(tab) == (1, 0)
  mouse.jump_to(2)
  mouse.let_go()
  expect ratio_at(tab, "red") == "1:2"
  press_each(tab, "ctrl+z")
  expect ratio_at(tab, "red") == "0:2"
}

test "a press on a slider's knob leaves the marshal's count, and a drag away and back replaces it" {
  set_time_limit(6m)
  tab = open_red_panel(keys: "1 m n")
  expect knobs(tab) == (10, 1)
  drag_slider(tab, "from behind", [])
  expect ratio_at(tab, "red") == "≈9.5:1" and says_counted(tab)
  drag_slider(tab, "from behind", [12, 10], pause: 1s)
  expect ratio_at(tab, "red") == "10:1" and not tab.has_text(css(".editor"), "marshal's count")
  press_each(tab, "ctrl+z")
  expect is_lit(tab, "Marshal") and becomes_true(10s, () => ratio_at(tab, "red") == "≈9.5:1")
  expect says_counted(tab)
}

test "a slider counts every press of an arrow key, however many come in one frame" {
  set_time_limit(6m)
  tab = open_red_panel()
  within_a_frame(tab, () => {
    for key in ["right", "right", "right", "left"] { tab.press_in("Turns from behind", key) }
  })

  expect ratio_at(tab, "red") == "3:1"
  press_each(tab, "ctrl+z")
  expect ratio_at(tab, "red") == "4:1"
}

// What the turns from behind and from the side should be, once one slider is at `turns`.
fn with_slider_at(ratio: (Int, Int), slider: Str, turns: Int) -> (Int, Int) {
  match (slider, turns, ratio) {
    ("from behind", 0, (_, 0)) => (0, 1)
    ("from behind", _, (_, side)) => (turns, side)
    (_, 0, (0, _)) => (1, 0)
    (_, _, (behind, _)) => (behind, turns)
  }
}

// Drags either slider about, from its knob or its bar, and checks the panel at every stop. The
// stops are often at 0, or where the drag has already been.
fn drag_at_random(
  tab: BrowserTab,
  edit ratio: (Int, Int),
  edit dice: random.Rng,
  finger: Int?,
  has_frames: Bool,
) {
  slider = if dice.below(2) == 0 { "from behind" } else { "from the side" }
  pointer = Pointer { tab, slider, finger }
  var visited: List<Int> = [knob(tab, slider)]
  for k in 0..4 {
    turns = match dice.below(5) {
      0 => 0
      1 | 2 => visited[dice.below(visited.size)]
      else => dice.below(17)
    }

    // The browser doesn't report a finger's first few pixels, so only the mouse stops off a notch.
    offset = if finger is none { 0.8 * dice.float() - 0.4 } else { 0.0 }
    if k == 0 { pointer.press_at(turns) } else { pointer.move_to(F64(turns) + offset) }
    visited.push(turns)
    ratio = with_slider_at(ratio, slider, turns)
    expect_turns(tab, ratio, has_frames)
    if has_frames { wait(100ms * dice.below(2)) }
  }

  pointer.lift()
  expect_turns(tab, ratio, has_frames)
}

test "however a slider is dragged, its knob and its branch are at the pointer, and stay there" {
  set_time_limit(20m)
  tab = open_red_panel()
  var dice = random.new(1), ratio = (1, 1)
  for rate in [2, 10, 60] {
    tab.set_frame_rate(rate)
    for finger in [none, some(1), none] { drag_at_random(tab, edit ratio, edit dice, finger, true) }
  }

  tab.set_frame_rate(2)
  for _ in 0..2 {
    within_a_frame(tab, () => {
      for finger in [none, some(1), none] {
        drag_at_random(tab, edit ratio, edit dice, finger, false)
      }
    })

    expect_turns(tab, ratio, true)
  }
}

test "a slider that's been dragged has the last word over a key, until it's let go" {
  set_time_limit(6m)
  tab = open_red_panel()
  mouse = Pointer { tab, slider: "from behind" }
  mouse.press_knob()
  mouse.jump_to(6)
  press_each(tab, "ctrl+z")
  mouse.let_go()
  expect ratio_at(tab, "red") == "6:1"
  press_each(tab, "ctrl+z")
  expect is_lit(tab, "Polite") and not can_undo(tab)
}

test "whatever key is pressed during a drag, the slider and its branch stay at the pointer" {
  set_time_limit(20m)
  tab = open_red_panel()
  pointer = Pointer { tab, slider: "from behind", finger: each(none, some(1)) }
  var keys = "p m n ctrl+z 2 1 left right up down home end pageup pagedown".split(' ').list()
  var dice = random.new(1)
  dice.shuffle(edit keys)
  for k, key in keys {
    turns = if k % 2 == 0 { 3 + dice.below(5) } else { 9 + dice.below(5) }
    pointer.press_at(turns)
    tab.press_in("Turns from behind", key)
    expect_turns(tab, (turns, 1), true)
    pointer.lift()
    expect_turns(tab, (turns, 1), true)
    expect tab.count(css(".ratio.marshaled[aria-expanded=true]")) == 0
  }

  // Once it's let go, the keys work on its merge again.
  press_each(tab, "p")
  expect_turns(tab, (1, 1), true)
}

test "a finger that leaves one slider doesn't end the drag of the other" {
  set_time_limit(6m)
  tab = open_red_panel()
  first = Pointer { tab, slider: "from behind", finger: 1 }
  second = Pointer { tab, slider: "from the side", finger: 2 }
  first.press_knob()
  second.press_knob()
  first.let_go()
  second.jump_to(5)
  second.let_go()
  expect ratio_at(tab, "red") == "1:5"
  press_each(tab, "ctrl+z")
  expect is_lit(tab, "Polite") and not can_undo(tab)
}

test "with a finger on each slider, each keeps its own number, whichever lands or lifts first" {
  set_time_limit(20m)
  tab = open_red_panel()
  fingers = [
    Pointer { tab, slider: "from behind", finger: 1 },
    Pointer { tab, slider: "from the side", finger: 2 },
  ]
  for (lands, lifts) in [(0, 0), (0, 1), (1, 0), (1, 1)] {
    for k in [lands, 1 - lands] { fingers[k].press_knob() }
    for k in [lands, 1 - lands] { fingers[k].move_to(4.0) }
    expect_turns(tab, (4, 4), true)
    fingers[lifts].lift()
    fingers[1 - lifts].move_to(7.0)
    fingers[1 - lifts].lift()
    expect_turns(tab, if lifts == 0 { (4, 7) } else { (7, 4) }, true)
    press_each(tab, "ctrl+z")
    expect is_lit(tab, "Polite")
  }
}

test "with a finger on each slider and both at 0, the one that got there last has the 0" {
  set_time_limit(6m)
  tab = open_red_panel()
  behind = Pointer { tab, slider: "from behind", finger: 1 }
  side = Pointer { tab, slider: "from the side", finger: 2 }
  for finger in [behind, side] { finger.press_knob() }
  for finger in [behind, side] { finger.jump_to(4) }
  behind.jump_to(0)
  expect ratio_at(tab, "red") == "0:4"
  side.jump_to(0)
  expect ratio_at(tab, "red") == "1:0" and knobs(tab) == (0, 0)
  for finger in [behind, side] { finger.let_go() }
  expect knobs(tab) == (1, 0)
  press_each(tab, "ctrl+z")
  expect ratio_at(tab, "red") == "1:1"
}

test "a slider whose panel closes in the middle of a drag has been let go" {
  set_time_limit(6m)
  tab = open_red_panel()
  mouse = Pointer { tab, slider: "from behind" }
  mouse.press_at(6)
  press_each(tab, "escape")
  mouse.let_go()
  expect tab.count(role(:dialog)) == 0 and ratio_at(tab, "red") == "6:1"
  press_each(tab, "p")
  expect ratio_at(tab, "red") == "1:1"
}

// That's all that a slider hears of a drag that ends while the mouse's other button is down.
test "a slider that has lost its pointer has been let go" {
  set_time_limit(6m)
  tab = open_red_panel()
  Pointer { tab, slider: "from behind" }.press_at(6)
  expect ratio_at(tab, "red") == "6:1"
  tab.fire_event("Turns from behind", "lostpointercapture")
  press_each(tab, "p")
  expect ratio_at(tab, "red") == "1:1"
}

test "a slider that's held still stays put as the marshal counts, and follows once it's let go" {
  set_time_limit(6m)
  tab = open_red_panel(keys: "1 n")
  pointer = Pointer { tab, slider: "from behind", finger: each(none, some(1)) }
  tab.click("Call the marshal")
  pointer.press_knob()
  expect ratio_at(tab, "red") == "1:1"
  expect becomes_true(10s, () => ratio_at(tab, "red") == "≈9.5:1") and knobs(tab) == (1, 1)
  pointer.let_go()
  expect ratio_at(tab, "red") == "≈9.5:1" and knobs(tab) == (10, 1)
}
