// Everything that never moves, and that has no part in the rules.
import gpu
import graphics { RenderPass }
import ./crowd
import ./festival { Tent }
import ./grounds { Grounds }
import ./light { Light }
import ./trees { Tree }

pub type Scenery { plants: gpu.Buffer<Tree>, tunnel: gpu.Buffer<Tree>, tents: gpu.Buffer<Tent> }

pub fn Scenery.new(land: Grounds) -> Scenery {
  Scenery {
    plants: gpu.Buffer.of(trees.hedges(land) + trees.woods(land)),
    tunnel: gpu.Buffer.of(trees.tunnel(land)),
    tents: gpu.Buffer.of(festival.tents()),
  }
}

// A lane that's drawn through any of this is laid over it.
pub fn Scenery.draw_below(self, edit pass: RenderPass, light: Light) {
  draw_trees(edit pass, @plants, light)
  pass.draw_quads(
    @tents,
    :premultiplied,
    tent => tent.quad(light),
    (pixel, tent) => tent.color_at(pixel.position_2d(), light),
  )
}

pub fn Scenery.draw_above(self, edit pass: RenderPass, light: Light) {
  draw_trees(edit pass, @tunnel, light)
  pass.draw_quads(
    gpu.Buffer.of([festival.lights_quad()]),
    :add,
    quad => quad,
    (pixel, _) => festival.lights_at(pixel.position_2d(), light).opaque(),
  )
}

fn draw_trees(edit pass: RenderPass, plants: gpu.Buffer<Tree>, light: Light) {
  crowd.draw(
    edit pass,
    plants.size,
    :premultiplied,
    k => plants.items().get(k).map(tree => (tree.quad(light), tree)),
    (place, tree) => tree.color_at(place, light),
  )
}
