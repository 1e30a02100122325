// Moving the view with the buttons, the wheel or two fingers, on the field and over the signs.
import random
import shading { vec2 }
import test_tabs { BoundingBox, BrowserTab, css, role, wait }
import ../lens { Lens }
import ./pixels { draw_frame, is_red }
import ./visitor { can_undo, choose_from_lanes, open_panel, open_world, press_each }

with test_tabs

test "on a phone the grounds stand upright, and zooming in carries the signs along" {
  set_time_limit(6m)
  tab = open_world()
  tab.resize(390, 800)
  draw_frame(tab)
  phone = Lens { width: 390.0, height: 800.0 }
  front_field = List.filled_by(12, k => phone.pixel_of(vec2(70, 400) + F32(k) * 2))
  expect front_field.count(((x, y)) => is_red(tab.color_at(css("canvas"), x, y))) >= 6

  (first, last) = ("Where the red lane joins", "Where the lime lane joins")
  apart = tab.bounding_box(last).y - tab.bounding_box(first).y
  tab.click("Zoom in")
  expect apart > 300.0 and tab.bounding_box(last).y - tab.bounding_box(first).y > apart * 1.9
}

test "the wheel zooms in over a merge's sign, but not over its panel" {
  set_time_limit(6m)
  tab = open_world()
  open_panel(tab, "green")
  tab.scroll_by(css(".editor h2"), 0.0, -200.0)
  expect tab.is_disabled("Zoom out")
  tab.press("escape")
  tab.scroll_by(role(:button, "Where the green lane joins"), 0.0, -200.0)
  expect tab.is_enabled("Zoom out")
}

fn open_phone() -> BrowserTab {
  tab = open_world(has_touch: true)
  tab.resize(390, 800)
  press_each(tab, "1")
  tab
}

// A finger lands on one pixel of the window, and slides to another.
data Swipe { from: (F64, F64), to: (F64, F64) }

fn pinch(tab: BrowserTab, swipes: [Swipe]) {
  for k, swipe in swipes {
    tab.finger_down(css("body"), swipe.from.0, swipe.from.1, finger: k + 1)
  }

  for k, swipe in swipes {
    tab.finger_move(css("body"), swipe.to.0, swipe.to.1, finger: k + 1)
  }

  for k in 0..swipes.size { tab.finger_up(finger: k + 1) }
  wait(1s)
}

test "a pinch with a finger on a merge's sign zooms in, and does nothing else" {
  set_time_limit(6m)
  tab = open_phone()
  green = Swipe { from: (159.0, 345.0), to: (199.0, 305.0) }
  orange = Swipe { from: (157.0, 466.0), to: (117.0, 506.0) }
  field = Swipe { from: (89.0, 405.0), to: (49.0, 445.0) }
  for swipes in [[green, field], [field, green], [green, orange]] {
    pinch(tab, swipes)
    expect tab.is_enabled("Zoom out") and tab.count(css(".ratio")) == 10
    expect tab.count(role(:dialog)) == 0 and not can_undo(tab)
    tab.click("Show all")
  }

  tab.tap("Where the green lane joins")
  expect tab.is_visible(role(:dialog, "Where the green lane joins"))
}

test "two fingers that stay still don't open a sign's panel, whichever lands or lifts first" {
  set_time_limit(6m)
  tab = open_phone()
  green = (159.0, 345.0)
  orange = (157.0, 466.0)
  field = (89.0, 405.0)
  for pixels in [[green, field], [field, green], [green, orange]] {
    for lifts in [[1, 2], [2, 1]] {
      for k, (x, y) in pixels { tab.finger_down(css("body"), x, y, finger: k + 1) }
      for finger in lifts { tab.finger_up(finger: finger) }
      wait(1s)
      expect tab.count(role(:dialog)) == 0
    }
  }

  expect not can_undo(tab)
}

test "one finger or a mouse that's dragged off a merge's sign does nothing, and the next can draw" {
  set_time_limit(6m)
  tab = open_phone()
  tab.click("Zoom in")
  sign = tab.bounding_box("Where the pink lane joins")
  (x, y) = (sign.x + 10.0, sign.y + 10.0)
  pinch(tab, [Swipe { from: (x, y), to: (x - 70.0, y + 60.0) }])

  tab.finger_down(css("body"), x, y)
  tab.cancel_touch()

  tab.point_at(css("body"), x, y)
  tab.pointer_down()
  tab.point_at(css("body"), x - 70.0, y + 60.0)
  tab.pointer_up()
  wait(1s)
  expect tab.bounding_box("Where the pink lane joins") == sign
  expect tab.count(role(:dialog)) == 0 and not can_undo(tab)

  tab.click("Show all")
  pinch(tab, [Swipe { from: (89.0, 405.0), to: (49.0, 445.0) }])
  expect tab.count(css(".ratio")) == 11
}

test "a finger on an open panel or the toolbar isn't part of a pinch, so one on the field draws" {
  set_time_limit(6m)
  tab = open_phone()
  open_panel(tab, "red")
  box = tab.bounding_box(each(css(".editor h2"), "Pause"))
  resting = (box.x + box.width / 2.0, box.y + box.height / 2.0)
  pinch(tab, [
    Swipe { from: resting, to: resting },
    Swipe { from: (65.0, 220.0), to: (75.0, 165.0) },
  ])
  expect tab.is_disabled("Zoom out") and tab.count(css(".ratio")) == 11
}

fn pixel_in(box: BoundingBox, edit dice: random.Rng) -> (F64, F64) {
  (box.x + box.width * (0.3 + 0.4 * dice.float()), box.y + box.height * (0.3 + 0.4 * dice.float()))
}

// One finger lands on each sign in turn. The other lands on another sign or on the field, before it
// or after it, and each then slides a little way in any direction but toward the other.
fn pinches_on(signs: [BoundingBox]) -> List<List<Swipe>> {
  field = BoundingBox { x: -100.0, y: -100.0, width: 550.0, height: 1000.0 }
  var dice = random.new(1), pinches = List<List<Swipe>>()
  for k, sign in signs {
    other = if k % 2 == 0 { field } else { signs[(k + 1 + dice.below(9)) % signs.size] }
    var pixels = [pixel_in(sign, edit dice), pixel_in(other, edit dice)]
    dice.shuffle(edit pixels)
    var swipes = List<Swipe>()
    for finger, (x, y) in pixels {
      down = (20.0 + 40.0 * dice.float()) * if y > pixels[1 - finger].1 { 1.0 } else { -1.0 }
      swipes.push(Swipe { from: (x, y), to: (x + 40.0 * dice.float() - 20.0, y + down) })
    }

    pinches.push(swipes)
  }

  pinches
}

// Where the gates' signs stand after each pinch, which shows how it moved the view.
fn views_after(tab: BrowserTab, pinches: [List<Swipe>]) -> List<List<BoundingBox>> {
  var views = List<List<BoundingBox>>()
  for swipes in pinches {
    before = tab.texts(css(".ratio"))
    pinch(tab, swipes)
    expect tab.texts(css(".ratio")) == before and tab.count(role(:dialog)) == 0
    views.push(tab.bounding_boxes(css(".gate")))
    expect tab.is_enabled("Zoom out")
    tab.click("Show all")
  }

  views
}

test "two fingers move the view on any sign just as they do on the field, and change nothing" {
  set_time_limit(10m)
  tab = open_phone()
  pinches = pinches_on(tab.bounding_boxes(css(".signs > *")))
  among_signs = views_after(tab, pinches)
  expect pinches.size == 25 and not can_undo(tab)

  choose_from_lanes(tab, "Just the road")
  wait(1s)
  expect views_after(tab, pinches) == among_signs
}
