// What the GPU draws.
import shading { Vec2, vec2 }
import test_tabs { BrowserTab, TestColor, css, wait }
import extra/gestures { Motion }
import ../gates { Gate }
import ../grounds { Grounds }
import ../lens { Lens }
import ../marshal
import ../plait
import ../plans { Plan }
import ./pixels {
  brightness, color_at, colors_along, draw_frame, is_blue, is_dark, is_green, is_lime, is_magenta,
  is_red,
}
import ./visitor { drag_through, draw, is_lit, open_world, shares }

with test_tabs

// The places on the last stretch of the road where the first strand passes over another.
fn crossings(land: Grounds) -> List<Vec2> {
  (routes, points) = plait.routes(Plan.bare.tracks(land.road))
  goals = List.filled_by(100, k => routes[0].goal(points, Vec2.zero(), F32(900 + k * 3), 3))
  goals.filter_map(goal => goal).filter(goal => goal.lift > 0.9).map(goal => goal.at)
}

test "cars wait in their fields, weave down the road, and leave the grass colored by their wait" {
  set_time_limit(24m)
  tab = open_world()
  tab.click("New night")
  draw_frame(tab)
  front_field = vec2(70, 400)
  (near_verge, far_verge) = (vec2(1200, 915), vec2(1260, 950))
  expect colors_along(tab, front_field, front_field + 20).count(is_red) >= 6
  expect colors_along(tab, near_verge + 6, far_verge - 6).all(is_dark)

  // The two nearest fields are red and blue, and have most of the road between them.
  wait(20s)
  draw_frame(tab)
  braid = colors_along(tab, near_verge, far_verge)
    + colors_along(tab, near_verge - vec2(50, 0), far_verge - vec2(90, 0))
  expect braid.count(is_red) >= 4 and braid.count(is_blue) >= 2
  on_top = crossings(Grounds()).map(place => color_at(tab, place))
  expect on_top.size > 8 and on_top.all(color => is_red(color) and color.r > 150)

  wait(15s)
  draw_frame(tab)
  expect colors_along(tab, front_field, front_field + 20).all(is_green)
}

test "a stroke shows as a lane while it's drawn, and then gathers the cars around its tip" {
  set_time_limit(6m)
  tab = open_world()
  drag_through(tab, [vec2(1640, 680), vec2(1640, 800), vec2(1640, 880)])
  draw_frame(tab)
  (on_lane, by_tip) = (vec2(1634, 760), vec2(1670, 640))
  expect is_dark(color_at(tab, vec2(1634, 690)))
  expect not colors_along(tab, by_tip, by_tip + 20).any(is_magenta)

  tab.pointer_up()
  wait(3s)
  draw_frame(tab)
  expect colors_along(tab, by_tip, by_tip + 20).count(is_magenta) >= 4
  expect colors_along(tab, on_lane, on_lane + vec2(12, 30)).count(is_magenta) >= 6
}

test "the marshal's buggy goes round the merges, and leaves each field a fair share" {
  set_time_limit(6m)
  tab = open_world()
  tab.click("New night")
  draw_frame(tab)
  (nose, tail) = (marshal.post + vec2(12, 0), marshal.post - vec2(12, 0))
  expect colors_along(tab, nose, tail).any(is_lime)

  tab.click("Marshal")
  wait(2s)
  draw_frame(tab)
  expect not colors_along(tab, nose, tail).any(is_lime)

  wait(10s)
  expect shares(tab).all(share => share is "8%" | "9%" | "10%" | "11%")
  expect is_lit(tab, "Marshal")
}

test "the festival has a striped big top, and the woods have sunny sides and shadows" {
  set_time_limit(6m)
  tab = open_world()
  draw_frame(tab)
  big_top = colors_along(tab, vec2(1630, 90), vec2(1674, 90))
  expect big_top.count(is_red) >= 2 and big_top.count(color => color.g > 140) >= 2

  woods = colors_along(tab, vec2(500, 1030), vec2(1100, 1030)).map(brightness).sorted()
  expect woods[11] - woods[0] > 50
}

test "from close by, an empty spot is a paler patch than the aisle behind it" {
  set_time_limit(6m)
  tab = open_world()
  tab.click("Fast")
  wait(40s)
  var close = Lens { width: 960.0, height: 600.0 }
  for _ in 0..3 {
    tab.click("Zoom in")
    close.follow(Motion { x: 480.0, y: 300.0, scale: 2.0 })
  }

  draw_frame(tab)
  spots = Grounds().spots.filter(spot => (spot.at - vec2(860, 535)).length() < 10)
  paler = spots.count(spot => {
    (patch, aisle) = (close.pixel_of(spot.at), close.pixel_of(spot.at - spot.facing * 4.5))
    brightness(tab.color_at(css("canvas"), patch.0, patch.1))
      > brightness(tab.color_at(css("canvas"), aisle.0, aisle.1)) + 10
  })

  // A contour line or a change of color may run between a few of the pairs.
  expect spots.size >= 10 and paler * 4 >= spots.size * 3
}

// Colors from along the bar that shuts a gate, and from the lamps at its ends.
fn bar_and_lamps(tab: BrowserTab, gate: Gate) -> (List<TestColor>, List<TestColor>) {
  lamps = [gate.at + gate.side * 21, gate.at - gate.side * 21].map(place => color_at(tab, place))
  (colors_along(tab, gate.at + gate.side * 9, gate.at - gate.side * 9), lamps)
}

test "a back gate has a striped bar and red lamps until a lane runs to it" {
  set_time_limit(6m)
  tab = open_world()
  tab.click("Pause")
  draw(tab, Gate.north.at, vec2(760, 140))
  draw_frame(tab)
  for gate in [Gate.west, :east] {
    (bar, lamps) = bar_and_lamps(tab, gate)
    expect bar.any(is_red) and bar.any(color => color.b > 140) and lamps.all(is_red)
  }

  (bar, lamps) = bar_and_lamps(tab, :north)
  expect not bar.any(color => is_red(color) or color.b > 140) and lamps.all(is_green)
}
