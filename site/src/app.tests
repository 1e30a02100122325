import shading { Vec2, vec2 }
import test_tabs { BoundingBox, BrowserTab, TestColor, css, open_tab, role, wait }
import extra/gestures { Motion }
import ./colors
import ./gates { Gate }
import ./grounds { Grounds }
import ./lens { Lens }
import ./marshal
import ./plait
import ./plans { Plan }
import ./page_tests/pixels {
  brightness, color_at, colors_along, draw_frame, is_blue, is_dark, is_green, is_lime, is_magenta,
  is_red, is_violet,
}
import ./page_tests/visitor {
  choose_from_lanes, drag_through, draw, draw_all_the_lanes, make, open_world, shares, signs_at_end,
}

with test_tabs

test "a browser without WebGPU is told so" {
  expect open_tab("/").is_visible("This page needs WebGPU.")
}

// The places on the last stretch of the road where the first strand passes over another.
fn crossings(land: Grounds) -> List<Vec2> {
  (courses, points) = plait.courses(Plan.bare.tracks(land.road))
  goals = List.filled_by(100, k => courses[0].goal(points, Vec2.zero(), F32(900 + k * 3), 3))
  goals.filter_map(goal => goal).filter(goal => goal.lift > 0.9).map(goal => goal.at)
}

test "cars wait in their fields, weave down the road, and leave the grass colored by their wait" {
  set_time_limit(24m)
  tab = open_world()
  tab.click("New night")
  draw_frame(tab)
  front_field = vec2(70, 400)
  (near_verge, far_verge) = (vec2(1200, 915), vec2(1260, 950))
  expect colors_along(tab, front_field, front_field + 20).count(is_red) >= 6
  expect colors_along(tab, near_verge + 6, far_verge - 6).all(is_dark)

  // The two nearest fields are red and blue, and have most of the road between them.
  wait(20s)
  draw_frame(tab)
  braid = colors_along(tab, near_verge, far_verge)
    + colors_along(tab, near_verge - vec2(50, 0), far_verge - vec2(90, 0))
  expect braid.count(is_red) >= 4 and braid.count(is_blue) >= 2
  on_top = crossings(Grounds()).map(place => color_at(tab, place))
  expect on_top.size > 8 and on_top.all(color => is_red(color) and color.r > 150)

  wait(15s)
  draw_frame(tab)
  expect colors_along(tab, front_field, front_field + 20).all(is_green)
}

test "a stroke shows as a lane while it's drawn, and then gathers the cars around its tip" {
  set_time_limit(6m)
  tab = open_world()
  drag_through(tab, [vec2(1640, 680), vec2(1640, 800), vec2(1640, 880)])
  draw_frame(tab)
  (on_lane, by_tip) = (vec2(1634, 760), vec2(1670, 640))
  expect is_dark(color_at(tab, vec2(1634, 690)))
  expect not colors_along(tab, by_tip, by_tip + 20).any(is_magenta)

  tab.pointer_up()
  wait(3s)
  draw_frame(tab)
  expect colors_along(tab, by_tip, by_tip + 20).count(is_magenta) >= 4
  expect colors_along(tab, on_lane, on_lane + vec2(12, 30)).count(is_magenta) >= 6
}

test "the marshal's buggy goes round the merges, and leaves each field a fair share" {
  set_time_limit(6m)
  tab = open_world()
  tab.click("New night")
  draw_frame(tab)
  (nose, tail) = (marshal.post + vec2(12, 0), marshal.post - vec2(12, 0))
  expect colors_along(tab, nose, tail).any(is_lime)

  tab.click("Marshal")
  wait(2s)
  draw_frame(tab)
  expect not colors_along(tab, nose, tail).any(is_lime)

  wait(10s)
  expect shares(tab).all(share => share is "8%" | "9%" | "10%" | "11%")
  expect tab.attribute("Marshal", "aria-pressed") == "true"
}

test "the festival has a striped big top, and the woods have sunny sides and shadows" {
  set_time_limit(6m)
  tab = open_world()
  draw_frame(tab)
  big_top = colors_along(tab, vec2(1630, 90), vec2(1674, 90))
  expect big_top.count(is_red) >= 2 and big_top.count(color => color.g > 140) >= 2

  woods = colors_along(tab, vec2(500, 1030), vec2(1100, 1030)).map(brightness).sorted()
  expect woods[11] - woods[0] > 50
}

test "a polite night ends with the back fields violet, and the next one has a marshal" {
  set_time_limit(6m)
  tab = open_world()
  expect tab.texts(css(".clock time")) == ["21:57"]
  expect tab.texts(css(".clock small")) == ["50,000 still to leave"]

  tab.click("Fast")
  wait(45s)
  draw_frame(tab)
  expect tab.texts(role(:status))[0]
    == "Everyone's out. The cream cars took 5 h 30 longer than the red ones to get to the gate."
  expect tab.texts(css("figcaption"))
    == ["Mean time to the gate: 1 h 20 to 6 h 50 All cars: 4 h 09, last at 05:07"]
  expect tab.texts(css(".key")) == ["Grass: wait to pull out"]
  signs = tab.texts(css(".tip"))
  expect [signs[1], signs[10], signs[0]]
    == ["1 h 20 to the gate", "6 h 43 to the gate", "6 h 50 to the gate"]
  expect colors_along(tab, vec2(1420, 790), vec2(1480, 800)).all(is_violet)
  expect colors_along(tab, vec2(70, 400), vec2(90, 420)).all(is_green)

  // The red field's dot is 80 minutes along a scale of seven hours.
  (scale, dot) = (tab.bounding_box(css(".scale")), tab.bounding_boxes(css(".dot"))[1])
  expect 79.0 < (dot.x + dot.width / 2.0 - scale.x) / scale.width * 420.0 < 81.0

  wait(20s)
  expect tab.texts(css("figcaption > div"))[1]
    == "Last night, to the gate: 1 h 20 to 6 h 50 All cars: 4 h 09, last at 05:07"
  expect tab.count(css(".all-cars")) == 1
  expect tab.attribute("Marshal", "aria-pressed") == "true"
}

test "on a small phone, the signs and the header have room to say that a time is to the gate" {
  set_time_limit(6m)
  tab = open_world()
  tab.resize(320, 568)
  tab.click("Fast")
  wait(112s)
  expect tab.texts(css(".tip small")) == List.filled(11, "to the gate")
  (words, signs) = (tab.bounding_boxes(css(".tip > *")), tab.bounding_boxes(css(".tip, .ratio")))
  expect words.all(word => signs.count(sign => sign.overlaps(word)) == 1)
  expect tab.has_text(css("figcaption"), "to the gate") and tab.is_visible(css(".last-night"))
  expect not tab.overflows_horizontally(css("header, figcaption"))
}

test "a mean of over seven hours has its dot in the right place, on a longer scale" {
  set_time_limit(6m)
  tab = open_world()
  tab.click("Where the lime lane joins")
  tab.type("Turns from the side", "16")
  tab.press("escape")
  tab.click("New night")
  tab.click("Fast")
  wait(52s)
  expect shares(tab)[0] == "7 h 18" and tab.texts(css(".step:not(:empty)")).last() == "7h"
  (scale, dot) = (tab.bounding_box(css(".scale")), tab.bounding_boxes(css(".dot"))[0])
  expect 437.0 < (dot.x + dot.width / 2.0 - scale.x) / scale.width * 480.0 < 439.0
}

test "from close by, an empty spot is a paler patch than the aisle behind it" {
  set_time_limit(6m)
  tab = open_world()
  tab.click("Fast")
  wait(40s)
  var close = Lens { width: 960.0, height: 600.0 }
  for _ in 0..3 {
    tab.click("Zoom in")
    close.follow(Motion { x: 480.0, y: 300.0, scale: 2.0 })
  }

  draw_frame(tab)
  spots = Grounds().spots.filter(spot => (spot.at - vec2(860, 535)).length() < 10)
  paler = spots.count(spot => {
    (patch, aisle) = (close.pixel_of(spot.at), close.pixel_of(spot.at - spot.facing * 4.5))
    brightness(tab.color_at(css("canvas"), patch.0, patch.1))
      > brightness(tab.color_at(css("canvas"), aisle.0, aisle.1)) + 10
  })

  // A contour line or a change of color may run between a few of the pairs.
  expect spots.size >= 10 and paler * 4 >= spots.size * 3
}

fn tap(tab: BrowserTab, place: Vec2) {
  drag_through(tab, [place])
  tab.pointer_up()
  wait(500ms)
}

test "a tap on a spot says how long it has waited" {
  set_time_limit(6m)
  tab = open_world()
  tab.click("Pause")
  tap(tab, vec2(1420, 790))
  expect tab.is_visible("This car hasn't moved for 28 min.")
  tap(tab, vec2(235, 300))
  expect tab.is_visible(
    "The car in this spot waited 12 min to pull out, and is still in the lanes to the main gate."
  )
}

test "the night goes on from where it was when a lost GPU comes back" {
  set_time_limit(6m)
  tab = open_world()
  tab.click("Pause")
  wait(500ms)

  // A hidden tab has no frames in which to notice that its GPU has gone.
  tab.hide()
  tab.lose_gpu(missing_for: 3s)
  wait(8s)
  tab.show()
  wait(2s)
  draw_frame(tab)
  expect tab.texts(css(".clock time")) == ["21:57"]
  expect colors_along(tab, vec2(500, 925), vec2(600, 960), count: 60).count(is_red) >= 8
}

test "the signs and the toolbar's buttons don't cover each other" {
  set_time_limit(6m)
  tab = open_world()
  tab.resize(each(1280, 390), 800)
  wait(1s)
  boxes = tab.bounding_boxes(css(".ratio, footer button, .zoom button"))
  expect boxes.size == 21
  for k, box in boxes { expect not boxes[..k].any(other => other.overlaps(box)) }
}

test "two lanes that end side by side have signs that can both be read" {
  set_time_limit(6m)
  tab = open_world()
  make(tab, :plan)
  draw(tab, vec2(100, 750), vec2(-40, 700))
  (figures, signs) = (tab.bounding_boxes(css(".tip .figure")), tab.bounding_boxes(css(".tip")))
  expect figures.all(figure => signs.count(sign => sign.overlaps(figure)) == 1)
}

test "with as many lanes as there can be, no sign of any kind covers another's figure" {
  set_time_limit(6m)
  tab = open_world()
  draw_all_the_lanes(tab)
  for (width, height) in [(1280, 800), (960, 600), (390, 800), (800, 360)] {
    tab.resize(width, height)
    wait(1s)
    signs = tab.bounding_boxes(css(".tip, .ratio"))
    figures = tab.bounding_boxes(css(".tip .figure, .ratio .figure"))
    expect tab.count(css(".ratio")) == 23 and figures.size == signs.size
    expect figures.count(figure => signs.count(sign => sign.overlaps(figure)) > 1) == 0
  }
}

fn is_within(inner: BoundingBox, outer: BoundingBox) -> Bool {
  outer.x <= inner.x
    and outer.y <= inner.y
    and inner.x + inner.width <= outer.x + outer.width
    and inner.y + inner.height <= outer.y + outer.height
}

test "the red merge's panel shows both of its buttons" {
  set_time_limit(6m)
  tab = open_world()
  tab.click("Where the red lane joins")
  panel = tab.bounding_box(role(:dialog))
  expect tab.bounding_boxes(css(".editor button")).count(button => is_within(button, panel)) == 2
}

fn window_of(width: Int, height: Int) -> BoundingBox {
  BoundingBox { x: 0.0, y: 0.0, width: F64(width), height: F64(height) }
}

test "all of every merge's panel shows, in any window, polite or marshaled" {
  set_time_limit(24m)
  tab = open_world()
  for button in ["Pause", each("Polite", "Marshal"), "New night"] { tab.click(button) }
  var cut_off = List<Text>()
  for (width, height) in [(960, 600), (1366, 650), (844, 390), (320, 568), (568, 320), (600, 600)] {
    tab.resize(width, height)
    wait(1s)
    for track in 1..=10 {
      tab.click("Where the {colors.name_of(track)} lane joins")
      panel = tab.bounding_box(role(:dialog))
      expect tab.bounding_boxes(css(".editor :is(h2, input, button)")).size == 5
      if not is_within(panel, window_of(width, height))
          or not tab.bounding_boxes(css(".editor *")).all(part => is_within(part, panel)) {
        cut_off.push("{colors.name_of(track)} at {width}x{height}")
      }

      tab.press("escape")
    }
  }

  expect cut_off == []
}

test "Zoom in can be pressed on a small phone" {
  set_time_limit(6m)
  tab = open_world()
  tab.resize(320, 568)
  wait(1s)
  tab.click("Zoom in")
  expect tab.is_enabled("Zoom out")
}

test "at any width, by mouse or touch, each button of the toolbar and the zoom is in reach" {
  set_time_limit(6m)
  tab = open_world(has_touch: each(false, true))
  tab.click("Pause")
  var crowded = List<Int>()
  for width in 320..=1000 by 20 {
    tab.resize(width, 568)
    boxes = tab.bounding_boxes(css("footer button, .zoom button"))
    expect boxes.size == 11
    is_clear = boxes.all(box => {
      is_within(box, window_of(width, 568)) and boxes.count(other => other.overlaps(box)) == 1
    })

    if not is_clear { crowded.push(width) }
  }

  expect crowded == []
}

// The box round some places on the ground, in a window of this size.
fn box_round(places: [Vec2], width: Int, height: Int) -> BoundingBox {
  pixels = places.map(place => Lens { width: F64(width), height: F64(height) }.pixel_of(place))
  (xs, ys) = (pixels.map(pixel => pixel.0).sorted(), pixels.map(pixel => pixel.1).sorted())
  BoundingBox {
    x: xs[0],
    y: ys[0],
    width: xs[xs.size - 1] - xs[0],
    height: ys[ys.size - 1] - ys[0],
  }
}

// The ticket's four sizes, and one on each side of every width at which the layout changes.
const windows: List<(Int, Int)> = [
  (1280, 800), (390, 800), (844, 390), (320, 568), (361, 640), (379, 568), (380, 568), (519, 568),
  (520, 900), (600, 600), (660, 390), (661, 390), (701, 501), (900, 600), (901, 390), (901, 1200),
  (1100, 600), (1101, 600), (1920, 1080),
]

// Whether the back gates, and all four gates' signs with their words, are in the window with
// nothing over them.
fn gates_are_in_sight(tab: BrowserTab, width: Int, height: Int) -> Bool {
  signs = tab.bounding_boxes(css(".gate"))
  posts = [Gate.west, :north, :east].map(gate => {
    (across, out) = (gate.side * 27, gate.outward * 14)
    box_round([gate.at - across - out, gate.at + across + out], width, height)
  })

  all = posts + signs + tab.bounding_boxes(css("header, footer button, .zoom button, .tip, .ratio"))
  signs.size == 4
    and tab.bounding_boxes(css(".gate > *")).all(line => signs.any(sign => is_within(line, sign)))
    and (posts + signs).all(box => {
      is_within(box, window_of(width, height)) and all.count(other => other.overlaps(box)) == 1
    })
}

test "the gates and their signs are in sight, open or shut, while the night goes on" {
  set_time_limit(24m)
  tab = open_world()
  tab.click("Marshal")
  choose_from_lanes(tab, each("Four gates", "Fishbone", "River delta"))
  wait(30s)
  tab.click("Pause")
  var hidden = List<(Int, Int)>()
  for (width, height) in windows {
    tab.resize(width, height)
    wait(1s)
    if not gates_are_in_sight(tab, width, height) { hidden.push((width, height)) }
  }

  expect hidden == []
}

// The header is at its fullest at the end of a second night.
fn end_two_nights(tab: BrowserTab) {
  for _ in 0..2 {
    tab.click("New night")
    wait(1s)
    _ = signs_at_end(tab)
  }

  tab.click("Pause")
  expect tab.count(css(".all-cars")) == 2
}

fn windows_with_grounds_covered(tab: BrowserTab) -> List<(Int, Int)> {
  var covered = List<(Int, Int)>()
  for (width, height) in windows {
    tab.resize(width, height)
    wait(1s)
    expect gates_are_in_sight(tab, width, height)
    land = box_round([grounds.bounds.low, grounds.bounds.high], width, height)
    bars = tab.bounding_boxes(css("header, footer button, .zoom button"))
    if not is_within(land, window_of(width, height))
        or bars.any(bar => bar.overlaps(land))
        or tab.overflows_horizontally(css("header, figcaption")) {
      covered.push((width, height))
    }
  }

  covered
}

test "with all the grounds shown, the header and the buttons cover none of them" {
  set_time_limit(24m)
  tab = open_world(has_touch: each(false, true))
  choose_from_lanes(tab, "Four gates")
  end_two_nights(tab)
  expect windows_with_grounds_covered(tab) == []
}

// Colors from along the bar that shuts a gate, and from the lamps at its ends.
fn bar_and_lamps(tab: BrowserTab, gate: Gate) -> (List<TestColor>, List<TestColor>) {
  lamps = [gate.at + gate.side * 21, gate.at - gate.side * 21].map(place => color_at(tab, place))
  (colors_along(tab, gate.at + gate.side * 9, gate.at - gate.side * 9), lamps)
}

test "a back gate has a striped bar and red lamps until a lane runs to it" {
  set_time_limit(6m)
  tab = open_world()
  tab.click("Pause")
  draw(tab, Gate.north.at, vec2(760, 140))
  draw_frame(tab)
  for gate in [Gate.west, :east] {
    (bar, lamps) = bar_and_lamps(tab, gate)
    expect bar.any(is_red) and bar.any(color => color.b > 140) and lamps.all(is_red)
  }

  (bar, lamps) = bar_and_lamps(tab, :north)
  expect not bar.any(color => is_red(color) or color.b > 140) and lamps.all(is_green)
}

test "the advice says how to open a back gate, and still leaves the grounds clear on a second night" {
  set_time_limit(6m)
  tab = open_world()
  advice = "Drag across a field to draw a lane, or from a gate's striped bar to open it. Press a sign to set a merge."
  expect tab.texts(css("header p")) == [advice] and windows_with_grounds_covered(tab) == []

  _ = signs_at_end(tab)
  for button in ["Pause", "New night"] { tab.click(button) }
  wait(1s)
  expect tab.texts(css("header p")) == [advice] and tab.is_visible(css(".last-night"))
  expect windows_with_grounds_covered(tab) == []
}
