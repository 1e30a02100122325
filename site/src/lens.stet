// Which part of the grounds the window shows.
import shading { Camera2d, Vec2, vec2 }
import extra/gestures { Motion }
import extra/zoomable/zoom { Extent, Zoom }
import ./grounds

pub const most_zoom = 12.0

// This many meters of country show beyond the grounds.
const margin: F32 = 10

// The window's size is in CSS pixels.
pub data Lens { width: F64 = 1280.0, height: F64 = 800.0, zoom: Zoom = Zoom.new() }

// The grounds are long, so a tall window shows them with x and y swapped.
pub fn Lens.is_upright(self) -> Bool { @height > @width }

pub fn Lens.turn(self, pair: Vec2) -> Vec2 {
  if @is_upright() { vec2(pair.y, pair.x) } else { pair }
}

fn Lens.across(self) -> Extent { Extent.new(@width, @width) }

fn Lens.down(self) -> Extent { Extent.new(@height, @height) }

fn Lens.size(self) -> Vec2 { vec2(F32(@width), F32(@height)) }

// How many pixels the bars along the top and the bottom take. They wrap in a narrow window.
fn Lens.bars_height(self) -> F64 {
  if @width <= 900.0 { 210.0 } else { 130.0 }
}

// How many meters the window covers each way, when it isn't zoomed in.
fn Lens.reach(self) -> Vec2 {
  room = vec2(F32(@width), F32(max(@height - @bars_height(), @height * 0.7)))
  needed = @turn(grounds.bounds.size() + margin * 2) / room
  @size() * max(needed.x, needed.y)
}

// The place on the ground that's at this pixel of the window.
pub fn Lens.place_at(self, x: F64, y: F64) -> Vec2 {
  share = vec2(
    F32(zoom.point_at(x, @zoom.x, @zoom.scale, @across())),
    F32(zoom.point_at(y, @zoom.y, @zoom.scale, @down())),
  )
  grounds.bounds.center() + @turn((share - 0.5) * @reach())
}

pub fn Lens.pixel_of(self, place: Vec2) -> (F64, F64) {
  share = @turn(place - grounds.bounds.center()) / @reach() + 0.5
  (
    zoom.drawn_at(share.x, @zoom.x, @zoom.scale, @across()),
    zoom.drawn_at(share.y, @zoom.y, @zoom.scale, @down()),
  )
}

// What the window shows, before x and y are swapped.
pub fn Lens.camera(self) -> Camera2d {
  top_left = @place_at(0.0, 0.0)
  Camera2d { top_left, size: @place_at(@width, @height) - top_left }
}

pub fn Lens.follow(edit self, motion: Motion) {
  @zoom.follow(motion, @across(), @down(), most_zoom)
}
