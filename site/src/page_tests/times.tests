// How the page gives the cars' two times: in the header, on the signs and the grass, and at a tap.
import shading { Vec2, vec2 }
import test_tabs { BrowserTab, css, role, wait }
import ./pixels { colors_along, draw_frame, is_green, is_violet }
import ./visitor {
  choose_from_lanes, drag_through, draw, is_lit, open_world, set_turns, shares, signs_at_end,
}

with test_tabs

test "a polite night ends with the back fields violet, and the next one has a marshal" {
  set_time_limit(6m)
  tab = open_world()
  expect tab.texts(css(".clock time")) == ["21:57"]
  expect tab.texts(css(".clock small")) == ["50,000 still to leave"]

  tab.click("Fast")
  wait(45s)
  draw_frame(tab)
  expect tab.texts(role(:status))[0]
    == "Everyone's out. The cream cars took 5 h 30 longer than the red ones to get to the gate."
  expect tab.texts(css("figcaption"))
    == ["Mean time to the gate: 1 h 20 to 6 h 50 All cars: 4 h 09, last at 05:07"]
  expect tab.texts(css(".key")) == ["Grass: wait to pull out"]
  signs = tab.texts(css(".tip"))
  expect [signs[1], signs[10], signs[0]]
    == ["1 h 20 to the gate", "6 h 43 to the gate", "6 h 50 to the gate"]
  expect colors_along(tab, vec2(1420, 790), vec2(1480, 800)).all(is_violet)
  expect colors_along(tab, vec2(70, 400), vec2(90, 420)).all(is_green)

  // The red field's dot is 80 minutes along a scale of seven hours.
  (scale, dot) = (tab.bounding_box(css(".scale")), tab.bounding_boxes(css(".dot"))[1])
  expect 79.0 < (dot.x + dot.width / 2.0 - scale.x) / scale.width * 420.0 < 81.0

  wait(20s)
  expect tab.texts(css("figcaption > div"))[1]
    == "Last night, to the gate: 1 h 20 to 6 h 50 All cars: 4 h 09, last at 05:07"
  expect tab.count(css(".all-cars")) == 1
  expect is_lit(tab, "Marshal")
}

test "a mean of over seven hours has its dot in the right place, on a longer scale" {
  set_time_limit(6m)
  tab = open_world()
  set_turns(tab, "lime", "from the side", 16)
  tab.click("New night")
  tab.click("Fast")
  wait(52s)
  expect shares(tab)[0] == "7 h 18" and tab.texts(css(".step:not(:empty)")).last() == "7h"
  (scale, dot) = (tab.bounding_box(css(".scale")), tab.bounding_boxes(css(".dot"))[0])
  expect 437.0 < (dot.x + dot.width / 2.0 - scale.x) / scale.width * 480.0 < 439.0
}

test "a marshal can leave two fields farther apart, and the night no shorter" {
  set_time_limit(10m)
  tab = open_world()
  for button in ["Polite", "Pause"] { tab.click(button) }
  choose_from_lanes(tab, "Just the road")
  draw(tab, vec2(500, 780), vec2(1300, 940))
  tab.click("New night")
  expect signs_at_end(tab) == ["3 h 46", "3 h 47"]
  expect tab.texts(css(".all-cars")) == ["All cars: 3 h 47, last at 04:44"]

  for button in ["Marshal", "New night"] { tab.click(button) }
  wait(1s)
  expect signs_at_end(tab) == ["4 h 12", "3 h 31"]
  expect tab.texts(css(".all-cars")) == List.filled(2, "All cars: 3 h 47, last at 04:44")
}

fn tap(tab: BrowserTab, place: Vec2) {
  drag_through(tab, [place])
  tab.pointer_up()
  wait(500ms)
}

test "a tap on a spot says how long it has waited" {
  set_time_limit(6m)
  tab = open_world()
  tab.click("Pause")
  tap(tab, vec2(1420, 790))
  expect tab.is_visible("This car hasn't moved for 28 min.")
  tap(tab, vec2(235, 300))
  expect tab.is_visible(
    "The car in this spot waited 12 min to pull out, and is still in the lanes to the main gate."
  )
}
