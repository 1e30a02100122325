// Drawing tens of thousands of small shapes.
import graphics { Blend, RenderPass }
import shading { Quad, Rgba, Vec2, vec2 }

// Draws shapes 0 to `count`, leaving out any for which `shape` gives none. Unlike draw_quads, this
// works out what a shape looks like at its corners and not at each pixel, and it sends them all as
// one instance, which is much quicker on a GPU that's slow to start each.
pub inline fn draw<Look: Plain>(
  edit pass: RenderPass,
  count: Size,
  blend: Blend,
  shape: pure fn(Size) -> (Quad, Look)?,
  color: pure fn(Vec2, Look) -> Rgba,
) {
  camera = pass.camera
  pass.draw(
    :triangles,
    count * 6,
    1,
    blend,
    (vertex, _) => {
      (quad, look) = try shape(vertex / 6)
      place = corner(quad, vertex % 6)
      (camera.project(place), (place, look))
    },
    (_, (place, look), _) => color(place, look),
  )
}

// The corners of the two triangles that make a quad.
fn corner(quad: Quad, number: Int) -> Vec2 {
  across = if number is 1 | 4 | 5 { quad.across } else { -quad.across }
  down = if number is 2 | 3 | 5 { quad.down } else { -quad.down }
  quad.center + across + down
}
