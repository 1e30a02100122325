// What a merge's sign and its panel say, polite, marshaled or set by hand.
import shading { vec2 }
import test_tabs { css, wait }
import ../gates { Gate }
import ./visitor {
  choose_from_lanes, draw, open_panel, open_world, ratio_at, says_counted, shares, slide,
}

with test_tabs

test "each polite merge halves the share of the fields behind it, until its ratio is changed" {
  set_time_limit(6m)
  tab = open_world()
  expect tab.texts(css(".ratio")) == List.filled(10, "1:1")
  expect shares(tab)[..4] == ["1/1024", "1/2", "1/4", "1/8"]

  open_panel(tab, "red")
  slide(tab, "from behind", 3)
  expect tab.texts(css(".ratio"))[..2] == ["3:1", "1:1"]
  expect shares(tab)[1..4] == ["1/4", "38%", "19%"]
  expect tab.count(css(".teeth .side")) == 6

  tab.click("One for one")
  wait(1s)
  expect shares(tab)[1..4] == ["1/2", "1/4", "1/8"]
}

test "a new night's signs have the marshal's counts at once" {
  set_time_limit(6m)
  tab = open_world()
  for button in ["Marshal", "Pause", "New night"] { tab.click(button) }
  wait(500ms)
  expect tab.texts(css(".clock time")) == ["21:30"]
  expect ratio_at(tab, "red") == "≈9.5:1" and ratio_at(tab, "lime") == "≈1:1.1"
  for (color, counts) in [("red", "45,257 to 4,743"), ("lime", "4,076 to 4,683")] {
    open_panel(tab, color)
    expect tab.texts(css(".branch output")).join(" to ") == counts and says_counted(tab)
    tab.press("escape")
  }
}

test "a panel says that its ratio is the marshal's count just while that's so" {
  set_time_limit(6m)
  tab = open_world()
  wait(25s)
  tab.click("Pause")
  open_panel(tab, "lime")
  var said = List<Bool>()
  for way_out in ["One for one", "Turns from behind", "Undo"] {
    tab.click("Call the marshal")
    wait(1s)
    said.push(says_counted(tab))
    wait(7s)
    said.push(says_counted(tab))
    match way_out {
      "One for one" => tab.click(way_out)
      "Undo" => tab.press("ctrl+z")
      else => tab.type(way_out, "3")
    }

    wait(7s)
    said.push(says_counted(tab))
  }

  // It isn't while the marshal is on the way, or once the ratio has been set in another way.
  expect said == [false, true, false, false, true, false, false, true, false]
}

test "behind a back gate, the marshal's ratio is marked as rounded, and one set by hand isn't" {
  set_time_limit(6m)
  tab = open_world()
  choose_from_lanes(tab, "Just the road")
  draw(tab, Gate.west.at, vec2(150, 250))
  draw(tab, vec2(450, 200), vec2(150, 250))
  for button in ["Marshal", "Pause", "New night"] { tab.click(button) }
  wait(1s)
  expect ratio_at(tab, "sky blue").starts_with("≈")

  open_panel(tab, "sky blue")
  slide(tab, "from behind", 5)
  slide(tab, "from the side", 1)
  expect tab.texts(css(".ratio")) == ["5:1"]
}
