// What a visitor does on the page, and reads there. All the page tests share these.
import shading { Vec2, vec2 }
import test_tabs { BrowserTab, becomes_true, css, open_blank_tab, wait }
import ../lens { Lens }

// The page draws few frames, and none unless a test is looking, since its GPU is slow.
pub fn open_world(has_touch: Bool = false) -> BrowserTab {
  tab = open_blank_tab()
  if has_touch { tab.add_touch_screen() }
  tab.add_gpu()
  tab.resize(960, 600)
  tab.set_frame_rate(2)
  tab.visit("/")
  tab.set_gpu_drawing(false)
  wait(1s)
  tab
}

pub fn reload(tab: BrowserTab) {
  tab.reload()
  tab.set_gpu_drawing(false)
  wait(2s)
}

pub fn press_each(tab: BrowserTab, keys: Str) {
  for key in keys.split(' ') { tab.press(key) }
  wait(1s)
}

pub fn choose_from_lanes(tab: BrowserTab, item: Str) {
  tab.click("Lanes")
  tab.click(item)
}

pub fn is_lit(tab: BrowserTab, button: Str) -> Bool {
  tab.attribute(button, "aria-pressed") == "true"
}

pub fn can_undo(tab: BrowserTab) -> Bool {
  tab.click("Lanes")
  is_offered = tab.is_enabled("Undo the last change to a lane or a ratio")
  tab.press("escape")
  is_offered
}

pub fn pixel_of(place: Vec2) -> (F64, F64) { Lens { width: 960.0, height: 600.0 }.pixel_of(place) }

fn point_at(tab: BrowserTab, place: Vec2) {
  (x, y) = pixel_of(place)
  tab.point_at(css("canvas"), x, y)
}

// Presses at the first place and drags through the others, without letting go.
pub fn drag_through(tab: BrowserTab, places: [Vec2]) {
  point_at(tab, places[0])
  tab.pointer_down()
  for place in places[1..] { point_at(tab, place) }
}

pub fn draw(tab: BrowserTab, from: Vec2, to: Vec2) {
  drag_through(tab, [from, to])
  tab.pointer_up()
  wait(1s)
}

pub fn draw_all_the_lanes(tab: BrowserTab) {
  make(tab, :plan)
  for x in [200, 560, 900, 1240, 1440] {
    for y in [50, 840] { draw(tab, vec2(F32(x), F32(y)), vec2(F32(x + 20), F32(y))) }
  }
}

pub fn open_panel(tab: BrowserTab, color: Str) { tab.click("Where the {color} lane joins") }

pub fn slide(tab: BrowserTab, slider: Str, turns: Int) {
  tab.type("Turns {slider}", "{turns}")
  wait(1s)
}

// Opens a merge's panel, sets one of its sliders, and closes it again.
pub fn set_turns(tab: BrowserTab, color: Str, slider: Str, turns: Int) {
  open_panel(tab, color)
  slide(tab, slider, turns)
  tab.press("escape")
}

pub fn ratio_at(tab: BrowserTab, color: Str) -> Text {
  tab.texts("Where the {color} lane joins")[0]
}

// What a merge's panel says is to come, from behind and from the side.
pub fn to_come(tab: BrowserTab, color: Str) -> Text {
  open_panel(tab, color)
  counts = tab.texts(css(".branch > :first-child small")).join(" and ")
  tab.press("escape")
  counts.replace(" cars to come", "")
}

pub fn says_counted(tab: BrowserTab) -> Bool {
  tab.count(css(".branch"), showing: "marshal's count") == 2
}

pub fn shares(tab: BrowserTab) -> List<Text> { tab.texts(css(".tip .figure")) }

pub fn signs_at_end(tab: BrowserTab) -> List<Text> {
  tab.click("Fast")
  expect becomes_true(60s, () => tab.has_text(css(".clock"), "Next night"))
  shares(tab)
}

pub fn await_next_night(tab: BrowserTab) {
  _ = signs_at_end(tab)
  expect becomes_true(25s, () => not tab.has_text(css(".clock"), "Next night"))
}

// Every way in which a person changes the lanes or their ratios.
pub type Change =
  | plan
  | lane
  | marshal_everywhere
  | ratio
  | polite_here
  | removal
  | polite_everywhere

pub fn make(tab: BrowserTab, change: Change) {
  match change {
    :plan => choose_from_lanes(tab, "River delta")
    :lane => draw(tab, vec2(1640, 680), vec2(1640, 880))
    :marshal_everywhere => tab.click("Marshal")
    :ratio => set_turns(tab, "red", "from behind", 13)
    :polite_here => {
      open_panel(tab, "pink")
      tab.click("One for one")
      tab.press("escape")
    }
    :removal => choose_from_lanes(tab, "Start again without the last lane")
    :polite_everywhere => tab.click("Polite")
  }

  wait(1s)
}

// Where each merge's sign stands, and the ratios that aren't the marshal's, which follow the
// counts.
pub fn layout_shown(tab: BrowserTab) -> (List<(F64, F64)>, List<Text>) {
  centers = tab.bounding_boxes(css(".pin:has(.ratio)"))
    .map(box => ((box.x + box.width / 2.0).round(), (box.y + box.height / 2.0).round()))
  (centers, tab.texts(css(".ratio:not(.marshaled)")))
}
