// Whether everything fits, with nothing over it, in windows of every size.
import shading { Vec2, vec2 }
import test_tabs { BoundingBox, BrowserTab, css, role, wait }
import ../colors
import ../gates { Gate }
import ../grounds
import ../lens { Lens }
import ./visitor {
  choose_from_lanes, draw, draw_all_the_lanes, make, open_panel, open_world, signs_at_end,
}

with test_tabs

// A laptop, a phone held each way and a small phone, and then a window on each side of every width
// at which the layout changes.
const windows: List<(Int, Int)> = [
  (1280, 800), (390, 800), (844, 390), (320, 568), (361, 640), (379, 568), (380, 568), (519, 568),
  (520, 900), (600, 600), (660, 390), (661, 390), (701, 501), (900, 600), (901, 390), (901, 1200),
  (1100, 600), (1101, 600), (1920, 1080),
]

fn is_within(inner: BoundingBox, outer: BoundingBox) -> Bool {
  outer.x <= inner.x
    and outer.y <= inner.y
    and inner.x + inner.width <= outer.x + outer.width
    and inner.y + inner.height <= outer.y + outer.height
}

fn window_of(width: Int, height: Int) -> BoundingBox {
  BoundingBox { x: 0.0, y: 0.0, width: F64(width), height: F64(height) }
}

// The box round some places on the ground, in a window of this size.
fn box_round(places: [Vec2], width: Int, height: Int) -> BoundingBox {
  pixels = places.map(place => Lens { width: F64(width), height: F64(height) }.pixel_of(place))
  (xs, ys) = (pixels.map(pixel => pixel.0).sorted(), pixels.map(pixel => pixel.1).sorted())
  BoundingBox {
    x: xs[0],
    y: ys[0],
    width: xs[xs.size - 1] - xs[0],
    height: ys[ys.size - 1] - ys[0],
  }
}

test "the signs and the toolbar's buttons don't cover each other" {
  set_time_limit(6m)
  tab = open_world()
  tab.resize(each(1280, 390), 800)
  wait(1s)
  boxes = tab.bounding_boxes(css(".ratio, footer button, .zoom button"))
  expect boxes.size == 21
  for k, box in boxes { expect not boxes[..k].any(other => other.overlaps(box)) }
}

test "on a small phone, the signs and the header have room to say that a time is to the gate" {
  set_time_limit(6m)
  tab = open_world()
  tab.resize(320, 568)
  tab.click("Fast")
  wait(112s)
  expect tab.texts(css(".tip small")) == List.filled(11, "to the gate")
  (words, signs) = (tab.bounding_boxes(css(".tip > *")), tab.bounding_boxes(css(".tip, .ratio")))
  expect words.all(word => signs.count(sign => sign.overlaps(word)) == 1)
  expect tab.has_text(css("figcaption"), "to the gate") and tab.is_visible(css(".last-night"))
  expect not tab.overflows_horizontally(css("header, figcaption"))
}

test "two lanes that end side by side have signs that can both be read" {
  set_time_limit(6m)
  tab = open_world()
  make(tab, :plan)
  draw(tab, vec2(100, 750), vec2(-40, 700))
  (figures, signs) = (tab.bounding_boxes(css(".tip .figure")), tab.bounding_boxes(css(".tip")))
  expect figures.all(figure => signs.count(sign => sign.overlaps(figure)) == 1)
}

test "with as many lanes as there can be, no sign of any kind covers another's figure" {
  set_time_limit(6m)
  tab = open_world()
  draw_all_the_lanes(tab)
  for (width, height) in [(1280, 800), (960, 600), (390, 800), (800, 360)] {
    tab.resize(width, height)
    wait(1s)
    signs = tab.bounding_boxes(css(".tip, .ratio"))
    figures = tab.bounding_boxes(css(".tip .figure, .ratio .figure"))
    expect tab.count(css(".ratio")) == 23 and figures.size == signs.size
    expect figures.count(figure => signs.count(sign => sign.overlaps(figure)) > 1) == 0
  }
}

test "all of every merge's panel shows, in any window, polite or marshaled" {
  set_time_limit(24m)
  tab = open_world()
  for button in ["Pause", each("Polite", "Marshal"), "New night"] { tab.click(button) }
  var cut_off = List<Text>()
  for (width, height) in [(960, 600), (1366, 650), (844, 390), (320, 568), (568, 320), (600, 600)] {
    tab.resize(width, height)
    wait(1s)
    for track in 1..=10 {
      open_panel(tab, colors.name_of(track))
      panel = tab.bounding_box(role(:dialog))
      expect tab.bounding_boxes(css(".editor :is(h2, input, button)")).size == 5
      if not is_within(panel, window_of(width, height))
          or not tab.bounding_boxes(css(".editor *")).all(part => is_within(part, panel)) {
        cut_off.push("{colors.name_of(track)} at {width}x{height}")
      }

      tab.press("escape")
    }
  }

  expect cut_off == []
}

// The next test only compares the buttons with each other. A press shows that nothing else is over
// this one.
test "Zoom in can be pressed on a small phone" {
  set_time_limit(6m)
  tab = open_world()
  tab.resize(320, 568)
  wait(1s)
  tab.click("Zoom in")
  expect tab.is_enabled("Zoom out")
}

test "at any width, by mouse or touch, each button of the toolbar and the zoom is in reach" {
  set_time_limit(6m)
  tab = open_world(has_touch: each(false, true))
  tab.click("Pause")
  var crowded = List<Int>()
  for width in 320..=1000 by 20 {
    tab.resize(width, 568)
    boxes = tab.bounding_boxes(css("footer button, .zoom button"))
    expect boxes.size == 11
    is_clear = boxes.all(box => {
      is_within(box, window_of(width, 568)) and boxes.count(other => other.overlaps(box)) == 1
    })

    if not is_clear { crowded.push(width) }
  }

  expect crowded == []
}

// Whether the back gates, and all four gates' signs with their words, are in the window with
// nothing over them.
fn gates_are_in_sight(tab: BrowserTab, width: Int, height: Int) -> Bool {
  signs = tab.bounding_boxes(css(".gate"))
  posts = [Gate.west, :north, :east].map(gate => {
    (across, out) = (gate.side * 27, gate.outward * 14)
    box_round([gate.at - across - out, gate.at + across + out], width, height)
  })

  all = posts + signs + tab.bounding_boxes(css("header, footer button, .zoom button, .tip, .ratio"))
  signs.size == 4
    and tab.bounding_boxes(css(".gate > *")).all(line => signs.any(sign => is_within(line, sign)))
    and (posts + signs).all(box => {
      is_within(box, window_of(width, height)) and all.count(other => other.overlaps(box)) == 1
    })
}

test "the gates and their signs are in sight, open or shut, while the night goes on" {
  set_time_limit(24m)
  tab = open_world()
  tab.click("Marshal")
  choose_from_lanes(tab, each("Four gates", "Fishbone", "River delta"))
  wait(30s)
  tab.click("Pause")
  var hidden = List<(Int, Int)>()
  for (width, height) in windows {
    tab.resize(width, height)
    wait(1s)
    if not gates_are_in_sight(tab, width, height) { hidden.push((width, height)) }
  }

  expect hidden == []
}

fn windows_with_grounds_covered(tab: BrowserTab) -> List<(Int, Int)> {
  var covered = List<(Int, Int)>()
  for (width, height) in windows {
    tab.resize(width, height)
    wait(1s)
    expect gates_are_in_sight(tab, width, height)
    land = box_round([grounds.bounds.low, grounds.bounds.high], width, height)
    bars = tab.bounding_boxes(css("header, footer button, .zoom button"))
    if not is_within(land, window_of(width, height))
        or bars.any(bar => bar.overlaps(land))
        or tab.overflows_horizontally(css("header, figcaption")) {
      covered.push((width, height))
    }
  }

  covered
}

// The header is at its fullest at the end of a second night.
fn end_two_nights(tab: BrowserTab) {
  for _ in 0..2 {
    tab.click("New night")
    wait(1s)
    _ = signs_at_end(tab)
  }

  tab.click("Pause")
  expect tab.count(css(".all-cars")) == 2
}

test "with all the grounds shown, the header and the buttons cover none of them" {
  set_time_limit(24m)
  tab = open_world(has_touch: each(false, true))
  choose_from_lanes(tab, "Four gates")
  end_two_nights(tab)
  expect windows_with_grounds_covered(tab) == []
}

test "the advice says how to open a back gate, and still leaves the grounds clear on a second night" {
  set_time_limit(6m)
  tab = open_world()
  advice = "Drag across a field to draw a lane, or from a gate's striped bar to open it. Press a sign to set a merge."
  expect tab.texts(css("header p")) == [advice] and windows_with_grounds_covered(tab) == []

  _ = signs_at_end(tab)
  for button in ["Pause", "New night"] { tab.click(button) }
  wait(1s)
  expect tab.texts(css("header p")) == [advice] and tab.is_visible(css(".last-night"))
  expect windows_with_grounds_covered(tab) == []
}
