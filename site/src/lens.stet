// Which part of the grounds the window shows.
import shading { Camera2d, Vec2, vec2 }
import extra/gestures { Motion }
import extra/zoomable/zoom { Extent, Zoom }
import ./grounds
import ./path { Bounds }

pub const most_zoom = 12.0

// This many meters of country show beyond the grounds.
const margin: F32 = 10

// The window's size is in CSS pixels.
pub data Lens { width: F64 = 1280.0, height: F64 = 800.0, zoom: Zoom = Zoom.new() }

// The grounds are long, so a tall window shows them with x and y swapped.
pub fn Lens.is_upright(self) -> Bool { @height > @width }

pub fn Lens.turn(self, pair: Vec2) -> Vec2 {
  if @is_upright() { vec2(pair.y, pair.x) } else { pair }
}

fn Lens.across(self) -> Extent { Extent.new(@width, @width) }

fn Lens.down(self) -> Extent { Extent.new(@height, @height) }

fn Lens.size(self) -> Vec2 { vec2(F32(@width), F32(@height)) }

// The most pixels that the header takes at each width, as header.css lays it out.
table header_height(width: Int) -> F32 {
  0..=379   => 136
  380..=660 => 122
  else      => 82
}

// The pixels that the header and the buttons leave clear, even at their sizes for a touch screen.
// In a narrow window the toolbar has two rows, and the zoom's buttons stand up the side.
fn Lens.room(self) -> Bounds {
  top = header_height(@width.to_int_clamped())
  (right, bottom): (F32, F32) =
    (if @width <= 900.0 { 42 } else { 0 }, if @width < 520.0 { 106 } else { 56 })

  // A window that's too small for all of that still has to show something.
  Bounds {
    low: vec2(0, top).min(@size() * 0.4),
    high: (@size() - vec2(right, bottom)).max(@size() * 0.7),
  }
}

// How many meters the window covers each way, when it isn't zoomed in.
fn Lens.reach(self) -> Vec2 {
  needed = @turn(grounds.bounds.size() + margin * 2) / @room().size()
  @size() * max(needed.x, needed.y)
}

// Where the middle of the grounds is then, as shares of the window's width and height.
fn Lens.middle(self) -> Vec2 { @room().center() / @size() }

// The place on the ground that's at this pixel of the window.
pub fn Lens.place_at(self, x: F64, y: F64) -> Vec2 {
  share = vec2(
    F32(zoom.point_at(x, @zoom.x, @zoom.scale, @across())),
    F32(zoom.point_at(y, @zoom.y, @zoom.scale, @down())),
  )
  grounds.bounds.center() + @turn((share - @middle()) * @reach())
}

pub fn Lens.pixel_of(self, place: Vec2) -> (F64, F64) {
  share = @turn(place - grounds.bounds.center()) / @reach() + @middle()
  (
    zoom.drawn_at(share.x, @zoom.x, @zoom.scale, @across()),
    zoom.drawn_at(share.y, @zoom.y, @zoom.scale, @down()),
  )
}

// The same, for sums with sizes.
pub fn Lens.point_of(self, place: Vec2) -> Vec2 {
  (x, y) = @pixel_of(place)
  vec2(F32(x), F32(y))
}

// The pixels where a sign may stand. That's the clear room until the window is zoomed in, and then
// it grows and moves with the grounds.
pub fn Lens.room_for_signs(self) -> Bounds {
  (room, whole) = (@room().grown(vec2(-4, 0)), Lens { ..self, zoom: Zoom.new() })
  Bounds {
    low: @point_of(whole.place_at(room.low.x, room.low.y)),
    high: @point_of(whole.place_at(room.high.x, room.high.y)),
  }
}

// What the window shows, before x and y are swapped.
pub fn Lens.camera(self) -> Camera2d {
  top_left = @place_at(0.0, 0.0)
  Camera2d { top_left, size: @place_at(@width, @height) - top_left }
}

pub fn Lens.follow(edit self, motion: Motion) {
  @zoom.follow(motion, @across(), @down(), most_zoom)
}
