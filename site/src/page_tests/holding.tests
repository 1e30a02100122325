// Holding a branch back, by setting its slider to 0.
import test_tabs { BrowserTab, css, wait }
import ./visitor {
  choose_from_lanes, make, open_panel, open_world, press_each, ratio_at, reload, says_counted,
  set_turns, shares, slide, to_come,
}

with test_tabs

// Begins a polite night with these lanes, and pauses it at the first tick of 22:00.
fn paused_at_ten(plan: Str) -> BrowserTab {
  tab = open_world()
  for button in ["Polite", "Pause"] { tab.click(button) }
  choose_from_lanes(tab, plan)
  wait(1s)
  play_minutes(tab, 30)
  expect tab.texts(css(".clock time")) == ["22:00"]
  tab
}

// At the steady pace, two seconds are five minutes of the night.
fn play_minutes(tab: BrowserTab, minutes: Int) {
  tab.click("Steady")
  wait(2s * (minutes / 5))
  tab.click("Pause")
  wait(1s)
}

test "a slider at 0 holds its branch back, until it's slid up again" {
  set_time_limit(6m)
  tab = paused_at_ten("Fishbone")
  expect to_come(tab, "red") == "43,483 and 2,920"
  open_panel(tab, "red")
  slide(tab, "from the side", 0)
  expect ratio_at(tab, "red") == "1:0"
  expect tab.count(css(".teeth span")) == 26 and tab.count(css(".teeth .side")) == 0
  expect tab.texts(css(".tip"))[..3] == ["1/512 of the road", "none of the road", "1/2 of the road"]
  tab.press("escape")
  play_minutes(tab, 60)
  expect to_come(tab, "red") == "36,283 and 2,920"

  open_panel(tab, "red")
  slide(tab, "from the side", 1)
  expect shares(tab)[1] == "1/2"
  tab.press("escape")
  play_minutes(tab, 10)
  expect to_come(tab, "red") == "35,683 and 2,320"
}

test "a field that's held back has none for its share, even while its cars go as the road fills" {
  set_time_limit(6m)
  tab = open_world()
  tab.click("Pause")
  set_turns(tab, "red", "from the side", 0)
  press_each(tab, "n")
  expect to_come(tab, "red") == "45,257 and 4,743" and shares(tab)[1] == "none"
  play_minutes(tab, 30)
  expect tab.texts(css(".clock time")) == ["22:00"]
  expect to_come(tab, "red") == "41,958 and 4,445" and shares(tab)[1] == "none"
}

test "a field whose last cars are held back at a later merge shows its time to the gate" {
  set_time_limit(6m)
  tab = open_world()
  tab.click("Pause")
  set_turns(tab, "red", "from the side", 0)
  set_turns(tab, "sky blue", "from behind", 0)
  press_each(tab, "n")
  play_minutes(tab, 45)
  set_turns(tab, "red", "from behind", 0)
  expect tab.texts(css(".clock time")) == ["22:15"] and ratio_at(tab, "red") == "0:1"
  expect tab.texts(css(".tip"))[2] == "45 min to the gate"
  play_minutes(tab, 15)
  expect tab.texts(css(".tip"))[2] == "56 min to the gate"
}

test "behind a back gate, a field that's held back has none of that gate" {
  set_time_limit(6m)
  tab = paused_at_ten("Four gates")
  open_panel(tab, "violet")
  slide(tab, "from the side", 5)
  slide(tab, "from behind", 0)
  expect ratio_at(tab, "violet") == "0:5" and tab.count(css(".teeth .side")) == 26
  expect tab.texts(css(".tip"))[3..6]
    == ["none of the north gate", "1/2 of the north gate", "1/2 of the north gate"]
  tab.press("escape")
  play_minutes(tab, 30)
  expect to_come(tab, "violet") == "3,490 and 6,269"
}

test "sliding the second branch to 0 holds that one back, and moves the first up to 1" {
  set_time_limit(6m)
  tab = open_world()
  open_panel(tab, "red")
  slide(tab, "from the side", 0)
  slide(tab, "from behind", 0)
  expect ratio_at(tab, "red") == "0:1"
  expect (tab.value("Turns from behind"), tab.value("Turns from the side")) == ("0", "1")

  tab.press_in("Turns from the side", "left")
  wait(1s)
  expect ratio_at(tab, "red") == "1:0"
  expect (tab.value("Turns from behind"), tab.value("Turns from the side")) == ("1", "0")
}

test "a 0 replaces the marshal's count, and the marshal replaces it" {
  set_time_limit(6m)
  tab = open_world()
  for button in ["Marshal", "Pause", "New night"] { tab.click(button) }
  wait(1s)
  expect ratio_at(tab, "red") == "≈9.5:1"
  open_panel(tab, "red")
  slide(tab, "from the side", 0)
  expect ratio_at(tab, "red") == "10:0" and not tab.has_text(css(".editor"), "marshal's count")

  tab.click("Call the marshal")
  wait(5s)
  expect tab.texts(css(".branch output")) == ["45,257", "4,743"] and says_counted(tab)
}

test "a 0 is undone, kept and replaced as any other ratio is" {
  set_time_limit(6m)
  tab = open_world()
  tab.click("Polite")
  open_panel(tab, "red")
  slide(tab, "from behind", 3)
  slide(tab, "from the side", 0)
  press_each(tab, "escape ctrl+z")
  expect ratio_at(tab, "red") == "3:1"

  set_turns(tab, "red", "from the side", 0)
  make(tab, :lane)
  expect ratio_at(tab, "red") == "3:0" and tab.count(css(".ratio")) == 11
  press_each(tab, "n")
  expect ratio_at(tab, "red") == "3:0"
  reload(tab)
  expect ratio_at(tab, "red") == "3:0"

  open_panel(tab, "red")
  tab.click("One for one")
  wait(1s)
  expect ratio_at(tab, "red") == "1:1"
  press_each(tab, "escape ctrl+z")
  expect ratio_at(tab, "red") == "3:0"
  make(tab, :polite_everywhere)
  expect ratio_at(tab, "red") == "1:1"
}
