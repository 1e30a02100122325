// The toolbar's menu, and the whole page by keyboard.
import shading { Vec2 }
import test_tabs { BrowserTab, css, wait }
import ../settings { Slide, Slider }
import ../wishes { Wish }
import ./visitor { choose_from_lanes, is_lit, open_panel, open_world, press_each, shares }

with test_tabs

test "the menu changes the lanes, and keys work the toolbar" {
  set_time_limit(6m)
  tab = open_world()
  for (item, merges) in [
    ("River delta", 13),
    ("Start again without the last lane", 12),
    ("Four gates", 8),
    ("Just the road", 0),
  ] {
    choose_from_lanes(tab, item)
    wait(1s)
    expect tab.count(css(".ratio")) == merges
  }

  expect shares(tab) == ["all"]
  press_each(tab, "1")
  expect is_lit(tab, "Pause")
}

test "a lane can be drawn without a pointer" {
  set_time_limit(6m)
  tab = open_world()
  press_each(tab, "tab " + "down ".repeat(12) + "enter " + "down ".repeat(4) + "enter")
  expect tab.count(css(".ratio")) == 11
}

test "a click on a merge's sign neither opens nor gives up a lane that the keys are drawing" {
  set_time_limit(6m)
  tab = open_world()
  press_each(tab, "tab " + "down ".repeat(12) + "enter down down down down")
  open_panel(tab, "red")
  press_each(tab, "escape")
  expect tab.count(css(".ratio")) == 10
  tab.focus(css("canvas"))
  press_each(tab, "enter")
  expect tab.count(css(".ratio")) == 11
}

test "the crosshair shows while the field has the keys, and Shift moves the view in its place" {
  set_time_limit(6m)
  tab = open_world()
  expect not tab.is_visible(css(".crosshair"))
  press_each(tab, "tab +")
  (aim, sign) = (tab.bounding_box(css(".crosshair")), tab.bounding_box("Where the pink lane joins"))
  expect tab.is_visible(css(".crosshair"))

  press_each(tab, "right")
  expect (tab.bounding_box(css(".crosshair")).x - aim.x).round() == 12.0
  expect tab.bounding_box("Where the pink lane joins").x == sign.x
  press_each(tab, "shift+right")
  expect tab.bounding_box("Where the pink lane joins").x < sign.x - 50.0
}

fn tab_to(tab: BrowserTab, target: Str) {
  for _ in 0..40 {
    if tab.is_focused(target) { return }
    tab.press("tab")
  }

  panic("Tab never gets there")
}

// Makes a wish of this kind with keys alone, and says whether it was granted. A new kind of wish
// won't compile until it has its keys here.
fn is_granted_by_keys(tab: BrowserTab, kind: Wish) -> Bool {
  merges = tab.count(css(".ratio"))
  match kind {
    :set_pace(_) => {
      press_each(tab, "1")
      is_lit(tab, "Pause")
    }
    :start_night => {
      press_each(tab, "n")
      tab.texts(css(".clock time")) == ["21:30"]
    }
    :ask_about(_) => {
      tab_to(tab, css("canvas"))
      press_each(tab, "down ".repeat(12) + "space")
      tab.is_visible("This car hasn't moved for 0 min.")
    }
    :draw_lane(_) => {
      tab_to(tab, css("canvas"))
      press_each(tab, "enter down down down down enter")
      tab.count(css(".ratio")) == merges + 1
    }
    // What a pointer asks for with a drag, the keys ask for with a slide.
    :slide(_) | :begin_drag | :drag(_) => {
      tab_to(tab, "Where the red lane joins")
      press_each(tab, "enter")
      tab_to(tab, "Turns from behind")
      press_each(tab, "right escape")
      tab.texts(css(".ratio")).has("2:1")
    }
    :set_manner(_, _) => {
      tab_to(tab, "Where the red lane joins")
      press_each(tab, "enter")
      tab_to(tab, "Call the marshal")
      press_each(tab, "enter escape")
      tab.count(css(".marshaled")) == 1
    }
    :set_all(_) => {
      press_each(tab, "m")
      is_lit(tab, "Marshal")
    }
    :remove_last_lane => {
      tab_to(tab, "Lanes")
      press_each(tab, "enter down down down down enter")
      tab.count(css(".ratio")) == merges - 1
    }
    :use_plan(_) => {
      tab_to(tab, "Lanes")
      press_each(tab, "enter down enter")
      tab.count(css(".ratio")) == 13
    }
    :undo => {
      press_each(tab, "ctrl+z")
      tab.count(css(".ratio")) < merges
    }
  }
}

test "everything that a person can ask of the world can be asked with keys alone" {
  set_time_limit(6m)
  tab = open_world()
  kinds: List<Wish> = [
    :set_pace(:paused),
    :start_night,
    :ask_about(Vec2.zero()),
    :draw_lane([]),
    :slide(Slide { slider: Slider { track: 1, branch: :main }, turns: 2 }),
    :set_manner(1, :marshaled),
    :set_all(:marshaled),
    :remove_last_lane,
    :use_plan(:delta),
    :undo,
  ]
  expect kinds.filter(kind => not is_granted_by_keys(tab, kind)) == []
}
