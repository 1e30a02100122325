// The page as a whole. page_tests/ has the other tests that open it, with a file for each subject.
import shading { vec2 }
import test_tabs { css, open_tab, wait }
import ./page_tests/pixels { colors_along, draw_frame, is_red }
import ./page_tests/visitor { open_world }

with test_tabs

test "a browser without WebGPU is told so" {
  expect open_tab("/").is_visible("This page needs WebGPU.")
}

test "the night goes on from where it was when a lost GPU comes back" {
  set_time_limit(6m)
  tab = open_world()
  tab.click("Pause")
  wait(500ms)

  // A hidden tab has no frames in which to notice that its GPU has gone.
  tab.hide()
  tab.lose_gpu(missing_for: 3s)
  wait(8s)
  tab.show()
  wait(2s)
  draw_frame(tab)
  expect tab.texts(css(".clock time")) == ["21:57"]
  expect colors_along(tab, vec2(500, 925), vec2(600, 960), count: 60).count(is_red) >= 8
}
