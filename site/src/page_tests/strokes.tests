// What becomes of a stroke: the cars that its lane takes, or the reason that it makes none.
import shading { vec2 }
import test_tabs { css, wait }
import ../gates { Gate }
import ./visitor {
  choose_from_lanes, drag_through, draw, draw_all_the_lanes, make, open_world, press_each, to_come,
}

with test_tabs

test "a hedge keeps some of the nearest cars from a new lane's tip" {
  set_time_limit(6m)
  tab = open_world()
  for button in ["Polite", "Pause"] { tab.click(button) }
  draw(tab, vec2(600, 200), vec2(600, 390))
  press_each(tab, "n")
  expect to_come(tab, "magenta") == "31,056 and 1,175"
}

test "a stroke that stays by the road is refused, with a reason" {
  set_time_limit(6m)
  tab = open_world()
  draw(tab, vec2(800, 940), vec2(900, 940))
  expect tab.is_visible("Draw a longer lane, out into the parked cars.")
}

test "a stroke from a shut gate is refused if it's too short, or one too many" {
  set_time_limit(6m)
  tab = open_world()
  draw(tab, Gate.west.at, vec2(-10, 250))
  expect tab.is_visible("Draw a longer lane, out into the parked cars.")

  draw_all_the_lanes(tab)
  draw(tab, Gate.west.at, vec2(60, 250))
  expect tab.is_visible("That's as many lanes as the farmer will allow.")
  expect tab.count(css(".gate.shut")) == 3
}

test "a stroke from a gate that a lane cuts short is told to try another direction" {
  set_time_limit(6m)
  tab = open_world()
  make(tab, :plan)
  draw(tab, Gate.north.at, vec2(760, 300))
  expect tab.is_visible("A lane or the road is in the way. Try another direction.")
  expect tab.count(css(".gate.shut")) == 3
  draw(tab, Gate.north.at, vec2(700, 300))
  expect tab.texts(css(".gate.shut b")) == ["West gate", "East gate"]

  choose_from_lanes(tab, "Just the road")
  draw(tab, Gate.north.at, vec2(760, 75))
  expect tab.is_visible("Draw a longer lane, out into the parked cars.")
}

test "Escape gives up a lane that's being drawn" {
  set_time_limit(6m)
  tab = open_world()
  drag_through(tab, [vec2(1640, 680), vec2(1640, 880)])
  tab.press("escape")
  tab.pointer_up()
  wait(1s)
  expect tab.count(css(".ratio")) == 10
}
