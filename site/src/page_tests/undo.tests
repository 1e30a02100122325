// What Undo takes back, and what counts as one step.
import random
import test_tabs { becomes_true, css, wait }
import ./knobs { Pointer, drag_slider, open_red_panel, within_a_frame }
import ./visitor {
  Change, await_next_night, can_undo, choose_from_lanes, is_lit, layout_shown, make, open_panel,
  open_world, press_each, ratio_at, slide,
}

with test_tabs

test "every change to the lanes or their ratios can be undone, back to the first" {
  set_time_limit(6m)
  tab = open_world()
  var earlier = List<(List<(F64, F64)>, List<Text>)>()
  for change in Change.all {
    earlier.push(layout_shown(tab))
    make(tab, change)
  }

  for wanted in reverse earlier {
    tab.press("ctrl+z")
    wait(1s)
    expect layout_shown(tab) == wanted
  }
}

test "a look at a ready-made set of lanes doesn't cost the ones that were drawn" {
  set_time_limit(6m)
  tab = open_world()
  make(tab, :lane)
  make(tab, :plan)
  choose_from_lanes(tab, "Undo the last change to a lane or a ratio")
  wait(1s)
  expect tab.count(css(".ratio")) == 11
}

test "undoing a lane in a night that was marshaled by itself leaves the marshal on" {
  set_time_limit(10m)
  tab = open_world()
  make(tab, :lane)
  await_next_night(tab)
  press_each(tab, "1 ctrl+z")
  expect tab.count(css(".ratio")) == 10 and is_lit(tab, "Marshal")
  expect ratio_at(tab, "red") == "≈9.5:1"
  await_next_night(tab)
  expect is_lit(tab, "Polite")
}

test "pressing Polite while it's lit is a step, and undoing it doesn't start the turns again" {
  set_time_limit(10m)
  tab = open_world()
  make(tab, :lane)
  expect is_lit(tab, "Polite")
  tab.click("Polite")
  press_each(tab, "ctrl+z")
  expect tab.count(css(".ratio")) == 11
  press_each(tab, "ctrl+z")
  expect tab.count(css(".ratio")) == 10 and not can_undo(tab)
  await_next_night(tab)
  expect is_lit(tab, "Polite")
}

test "one drag of a slider is one step to undo" {
  set_time_limit(6m)
  tab = open_world()
  open_panel(tab, "red")
  drag_slider(tab, "from behind", List.filled_by(11, k => k + 2))
  drag_slider(tab, "from behind", [9, 5])
  expect ratio_at(tab, "red") == "5:1"
  press_each(tab, "ctrl+z")
  expect ratio_at(tab, "red") == "12:1"
  press_each(tab, "ctrl+z")
  expect ratio_at(tab, "red") == "1:1" and is_lit(tab, "Polite") and not can_undo(tab)
}

test "two drags that come in one frame are two steps to undo" {
  set_time_limit(6m)
  tab = open_red_panel()
  mouse = Pointer { tab, slider: "from behind" }
  within_a_frame(tab, () => {
    for (from, to) in [(4, 6.0), (9, 12.0)] {
      mouse.press_at(from)
      mouse.move_to(to)
      mouse.lift()
    }
  })

  expect ratio_at(tab, "red") == "12:1"
  press_each(tab, "ctrl+z")
  expect ratio_at(tab, "red") == "6:1"
  press_each(tab, "ctrl+z")
  expect ratio_at(tab, "red") == "1:1" and not can_undo(tab)
}

test "Marshal in the middle of a drag is a step of its own, between the drag's two halves" {
  set_time_limit(6m)
  tab = open_red_panel()
  mouse = Pointer { tab, slider: "from behind" }
  mouse.press_knob()
  mouse.jump_to(6)
  press_each(tab, "m")
  mouse.jump_to(8)
  mouse.let_go()
  expect ratio_at(tab, "red") == "8:1" and tab.count(css(".marshaled")) == 9
  press_each(tab, "ctrl+z")
  expect tab.count(css(".marshaled")) == 10
  press_each(tab, "ctrl+z")
  expect ratio_at(tab, "red") == "6:1" and tab.count(css(".marshaled")) == 0
  press_each(tab, "ctrl+z")
  expect ratio_at(tab, "red") == "1:1"
}

test "undoing a drag gives back a 0 that it let go, or the marshal that it sent away" {
  set_time_limit(6m)
  tab = open_world()
  open_panel(tab, "red")
  slide(tab, "from behind", 0)
  slide(tab, "from the side", 2)
  for pause in [500ms, 0ms] {
    drag_slider(tab, "from the side", [1, 0, 3, 5], pause: pause)
    expect ratio_at(tab, "red") == "1:5"
    press_each(tab, "ctrl+z")
    expect ratio_at(tab, "red") == "0:2"
  }

  press_each(tab, "escape m 1 n")
  open_panel(tab, "red")
  drag_slider(tab, "from the side", [2, 4, 6])
  expect ratio_at(tab, "red") == "10:6"
  press_each(tab, "ctrl+z")
  expect is_lit(tab, "Marshal") and becomes_true(10s, () => ratio_at(tab, "red") == "≈9.5:1")
}

test "a drag that's let go over the field has ended, and each arrow after it is a step" {
  set_time_limit(6m)
  tab = open_world()
  open_panel(tab, "red")
  tab.point_at("Turns from behind", 100.0, 8.0)
  tab.pointer_down()
  wait(1s)
  tab.point_at("Turns from behind", 600.0, 50.0)
  tab.pointer_up()
  wait(1s)
  var seen: List<Text> = [ratio_at(tab, "red")]
  for key in ["left", "left", "ctrl+z", "ctrl+z", "ctrl+z"] {
    press_each(tab, key)
    seen.push(ratio_at(tab, "red"))
  }

  expect seen == ["16:1", "15:1", "14:1", "15:1", "16:1", "1:1"]
}

type Gesture = mouse_drag | finger_drag | arrow | call_the_marshal | undo

test "whatever is done in a merge's panel, each gesture is undone whole, and alone" {
  set_time_limit(10m)
  tab = open_world()
  press_each(tab, "1")
  open_panel(tab, "red")
  var dice = random.new(1), earlier = List<(List<(F64, F64)>, List<Text>)>()
  for _ in 0..30 {
    (gesture, before) = (Gesture.all[dice.below(Gesture.all.size)], layout_shown(tab))
    slider = if dice.below(2) == 0 { "from behind" } else { "from the side" }
    match gesture {
      :mouse_drag | :finger_drag => {
        // Two of these stops differ, so the knob does move, though it may end where it began.
        stops = [dice.below(4), 4 + dice.below(9), dice.below(9)]
        pause = 500ms * dice.below(2)
        drag_slider(tab, slider, stops, by_finger: gesture == :finger_drag, pause: pause)
      }
      :arrow => tab.press_in(
        "Turns {slider}",
        if tab.value("Turns {slider}") == "0" { "right" } else { "left" },
      )
      :call_the_marshal => {
        if tab.count(css(".marshaled")) > 0 { continue }
        tab.click("Call the marshal")
      }
      :undo => {
        wanted = earlier.pop() else continue
        press_each(tab, "ctrl+z")
        expect layout_shown(tab) == wanted
        continue
      }
    }

    wait(1s)
    earlier.push(before)
  }

  for wanted in reverse earlier {
    press_each(tab, "ctrl+z")
    expect layout_shown(tab) == wanted
  }

  expect not can_undo(tab)
}
