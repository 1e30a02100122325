import test_tabs { css, open_blank_tab, open_tab, wait }

with test_tabs

test "a browser without WebGPU is told so" {
  expect open_tab("/").is_visible("This page needs WebGPU.")
}

test "the fields are full of cars, with grass around them" {
  set_time_limit(2m)
  tab = open_blank_tab()
  tab.add_gpu()
  tab.resize(640, 400)
  tab.visit("/")
  wait(50ms)
  (field, meadow) =
    (tab.color_at(css("canvas"), 170.0, 100.0), tab.color_at(css("canvas"), 320.0, 15.0))
  expect field.r > field.g + 30 and meadow.g > meadow.r
}
