// The page as a whole. page_tests/ has the other tests that open it, with a file for each subject.
import shading { vec2 }
import test_tabs { BrowserTab, css, open_tab, wait }
import ./page_tests/pixels { colors_along, draw_frame, is_red }
import ./page_tests/visitor { choose_from_lanes, open_world, signs_at_end }

with test_tabs

// Red's sign, cream's sign and the header's figures for all the cars, once the night is over.
fn ending(tab: BrowserTab) -> (Text, Text, Text) {
  wait(1s)
  signs = signs_at_end(tab)
  (signs[1], signs[0], tab.texts(css(".all-cars"))[0])
}

test "the three nights in README.md end as it says" {
  set_time_limit(10m)
  tab = open_world()
  tab.click("Polite")
  choose_from_lanes(tab, "Fishbone")
  expect ending(tab) == ("1 h 20", "6 h 50", "All cars: 4 h 09, last at 05:07")
  for button in ["Marshal", "New night"] { tab.click(button) }
  expect ending(tab) == ("3 h 57", "4 h 38", "All cars: 4 h 09, last at 05:07")
  choose_from_lanes(tab, "Four gates")
  expect ending(tab) == ("1 h 17", "2 h 35", "All cars: 1 h 46, last at 01:13")
}

test "a browser without WebGPU is told so" {
  expect open_tab("/").is_visible("This page needs WebGPU.")
}

test "the night goes on from where it was when a lost GPU comes back" {
  set_time_limit(6m)
  tab = open_world()
  tab.click("Pause")
  wait(500ms)

  // A hidden tab has no frames in which to notice that its GPU has gone.
  tab.hide()
  tab.lose_gpu(missing_for: 3s)
  wait(8s)
  tab.show()
  wait(2s)
  draw_frame(tab)
  expect tab.texts(css(".clock time")) == ["21:57"]
  expect colors_along(tab, vec2(500, 925), vec2(600, 960), count: 60).count(is_red) >= 8
}
