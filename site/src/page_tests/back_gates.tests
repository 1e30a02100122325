// Opening and shutting the back gates, and what the signs then say.
import shading { vec2 }
import test_tabs { css, wait }
import ../gates { Gate }
import ./visitor { choose_from_lanes, draw, make, open_world, press_each, reload, signs_at_end }

with test_tabs

test "the gates' signs count their cars, and the fields' signs name their gates" {
  set_time_limit(6m)
  tab = open_world()
  for button in ["Polite", "Pause"] { tab.click(button) }
  choose_from_lanes(tab, "Just the road")
  wait(1s)
  expect tab.texts(css(".tip")) == ["all of the road"]
  expect tab.texts(css(".gate"))
    == ["Main gate 0 passed 50,000 to come", "West gate shut", "North gate shut", "East gate shut"]

  draw(tab, Gate.west.at, vec2(150, 250))
  expect tab.count(css(".ratio")) == 0
  expect tab.texts(css(".gate"))[..3]
    == ["Main gate 0 passed 23,454 to come", "West gate 0 passed 26,546 to come", "North gate shut"]

  _ = signs_at_end(tab)
  expect tab.texts(css(".gate"))[..2]
    == ["Main gate 23,454 passed last at 01:53", "West gate 26,546 passed last at 04:53"]
  expect tab.texts(css(".tip")) == ["2 h 46 to the main gate", "3 h 42 to the west gate"]
  expect tab.texts(css(".all-cars")) == ["All cars: 3 h 16, last at 04:53"]

  draw(tab, vec2(450, 200), vec2(150, 250))
  for button in ["Pause", "New night"] { tab.click(button) }
  wait(1s)
  expect tab.texts(css(".tip"))
    == ["all of the main gate", "1/2 of the west gate", "1/2 of the west gate"]
  tab.resize(320, 568)
  wait(1s)
  expect tab.texts(css(".tip")) == ["all of main gate", "1/2 of west gate", "1/2 of west gate"]
}

test "a gate shuts when its lane is undone or removed, and stays open through a reload" {
  set_time_limit(6m)
  tab = open_world()
  choose_from_lanes(tab, "Just the road")
  draw(tab, Gate.west.at, Gate.north.at)
  expect tab.texts(css(".gate.shut b")) == ["North gate", "East gate"]
  press_each(tab, "ctrl+z")
  expect tab.count(css(".gate.shut")) == 3

  draw(tab, vec2(1600, 720), Gate.east.at)
  reload(tab)
  expect tab.texts(css(".gate.shut b")) == ["West gate", "North gate"]
  make(tab, :removal)
  expect tab.count(css(".gate.shut")) == 3
}

test "a stroke that runs on through a gate only opens it if it ends within 60 m" {
  set_time_limit(6m)
  tab = open_world()
  draw(tab, vec2(760, 140), vec2(760, -20))
  expect tab.texts(css(".gate.shut b")) == ["West gate", "East gate"]
  expect tab.count(css(".ratio")) == 10

  press_each(tab, "ctrl+z")
  draw(tab, vec2(760, 140), vec2(760, -35))
  expect tab.count(css(".ratio")) == 11 and tab.count(css(".gate.shut")) == 3
  draw(tab, Gate.north.at, vec2(680, 140))
  expect tab.is_visible("A lane or the road is in the way. Try another direction.")
}
