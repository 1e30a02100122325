// Reading colors from the picture, for the page tests that look at it.
import shading { Vec2 }
import test_tabs { BrowserTab, TestColor, css, wait }
import ./visitor { pixel_of }

pub fn draw_frame(tab: BrowserTab) {
  tab.set_gpu_drawing(true)
  wait(500ms)
  tab.set_gpu_drawing(false)
}

pub fn color_at(tab: BrowserTab, place: Vec2) -> TestColor {
  (x, y) = pixel_of(place)
  tab.color_at(css("canvas"), x, y)
}

// Colors from along a line on the ground.
pub fn colors_along(tab: BrowserTab, from: Vec2, to: Vec2, count: Size = 12) -> List<TestColor> {
  List.filled_by(count, k => color_at(tab, from.mix(to, F32(k) / F32(count - 1))))
}

pub fn brightness(color: TestColor) -> Int { color.r + color.g + color.b }

pub fn is_red(color: TestColor) -> Bool { color.r > color.g + 40 and color.r > color.b + 30 }

pub fn is_green(color: TestColor) -> Bool { color.g > color.r + 30 and color.g > color.b }

pub fn is_blue(color: TestColor) -> Bool { color.b > color.r + 40 and color.b > color.g }

pub fn is_violet(color: TestColor) -> Bool { color.g + 40 < min(color.r, color.b) }

pub fn is_magenta(color: TestColor) -> Bool { min(color.r, color.b) > color.g + 30 }

pub fn is_lime(color: TestColor) -> Bool { color.g > 220 and color.r > 180 and color.b < 120 }

pub fn is_dark(color: TestColor) -> Bool { max(color.r, max(color.g, color.b)) < 75 }
