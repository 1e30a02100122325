import shading { Vec2, vec2 }
import test_tabs { BrowserTab, TestColor, css, open_blank_tab, open_tab, wait }
import ./lens { Lens }

with test_tabs

test "a browser without WebGPU is told so" {
  expect open_tab("/").is_visible("This page needs WebGPU.")
}

// The page draws few frames, and none unless a test is looking, since its GPU is slow.
fn open_world() -> BrowserTab {
  tab = open_blank_tab()
  tab.add_gpu()
  tab.resize(960, 600)
  tab.set_frame_rate(2)
  tab.visit("/")
  tab.set_gpu_drawing(false)
  wait(1s)
  tab
}

fn draw_frame(tab: BrowserTab) {
  tab.set_gpu_drawing(true)
  wait(500ms)
  tab.set_gpu_drawing(false)
}

fn pixel_of(place: Vec2) -> (F64, F64) { Lens { width: 960.0, height: 600.0 }.pixel_of(place) }

fn color_at(tab: BrowserTab, place: Vec2) -> TestColor {
  (x, y) = pixel_of(place)
  tab.color_at(css("canvas"), x, y)
}

// Colors from along a line on the ground.
fn colors_along(tab: BrowserTab, from: Vec2, to: Vec2) -> List<TestColor> {
  List.filled_by(12, k => color_at(tab, from.mix(to, F32(k) / 11)))
}

fn is_red(color: TestColor) -> Bool { color.r > color.g + 40 and color.r > color.b + 30 }

fn is_green(color: TestColor) -> Bool { color.g > color.r + 30 and color.g > color.b }

fn is_blue(color: TestColor) -> Bool { color.b > color.r + 40 and color.b > color.g }

fn is_dark(color: TestColor) -> Bool { max(color.r, max(color.g, color.b)) < 75 }

test "cars wait in their fields, weave down the road, and leave the grass colored by their wait" {
  set_time_limit(3m)
  tab = open_world()
  draw_frame(tab)
  front_field = vec2(70, 400)
  (near_verge, far_verge) = (vec2(1200, 915), vec2(1260, 950))
  expect colors_along(tab, front_field, front_field + 20).count(is_red) >= 6
  expect colors_along(tab, near_verge + 6, far_verge - 6).all(is_dark)

  // The two nearest fields are red and blue, and have most of the road between them.
  wait(20s)
  draw_frame(tab)
  braid = colors_along(tab, near_verge, far_verge)
    + colors_along(tab, near_verge - vec2(50, 0), far_verge - vec2(90, 0))
  expect braid.count(is_red) >= 4 and braid.count(is_blue) >= 2

  wait(15s)
  draw_frame(tab)
  expect colors_along(tab, front_field, front_field + 20).all(is_green)
}
