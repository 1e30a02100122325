// Draws the world. A Scene holds what stays on the GPU, so it's made again if the GPU is lost.
import browser
import gpu
import graphics { Frame, RenderPass }
import shading { Vec2, black, mix, smoothstep, transparent, vec2 }
import ./braid { Rider }
import ./buggy { Buggy }
import ./cars { Body }
import ./colors
import ./crowd
import ./gateposts
import ./grass
import ./grounds { Grounds, Spot }
import ./lens { Lens }
import ./light { Light }
import ./night { still_parked }
import ./roads
import ./scenery { Scenery }
import ./world { World }

// `night_number` says which night the riders belong to.
pub type Scene {
  spots: gpu.Buffer<Spot>,
  riders: gpu.Buffer<Rider>,
  scenery: Scenery,
  night_number: Int? = none,
}

pub fn Scene.new(land: Grounds) -> Scene {
  Scene {
    spots: gpu.Buffer.of(land.spots),
    riders: braid.parked_riders(land.spots),
    scenery: Scenery(land),
  }
}

// In a night's first frame, the cars go straight to their places.
pub fn Scene.follow(edit self, world: World, ticks: F32) {
  is_first = replace(edit @night_number, world.night_number) != world.night_number
  braid.follow(
    edit @riders,
    @spots,
    world.roster,
    world.night.tracks,
    if is_first { 1000 } else { ticks },
  )
}

pub fn Scene.draw(self, canvas: HTMLCanvasElement, world: World, lens: Lens, stroke: [Vec2]) {
  var frame = Frame.new(canvas)
  is_upright = lens.is_upright()
  (width, height) = if is_upright {
    (frame.height, frame.width)
  } else {
    (frame.width, frame.height)
  }

  light = Light(world.night.hours(), lens.camera().size.x / F32(width), world.seconds)
  (homes, waits) = (gpu.Buffer.of(world.night.homes), gpu.Buffer.of(world.night.waits))

  map = grass.map_waits(edit frame, @spots, waits)
  picture = frame.render_to_texture(width, height, transparent, (edit pass) => {
    pass.camera = lens.camera()
    pass.fill(pixel => grass.color_at(pixel, map, light))
    grass.draw_patches(edit pass, @spots, waits, light)
    @scenery.draw_below(edit pass, light)
    draw_roads(edit pass, roads.patches(world.night.tracks), light)
    @draw_parked(edit pass, homes, waits, light)
    @draw_moving(edit pass, homes, light)
    @scenery.draw_above(edit pass, light)
    pass.draw_quads(
      gpu.Buffer.of(gateposts.all(world.night.tracks)),
      :premultiplied,
      posts => posts.quad(),
      (pixel, posts) => posts.color_at(pixel.position_2d(), light),
    )
    pass.draw_quads(
      gpu.Buffer.of([Buggy.of(world.marshal)]),
      :premultiplied,
      cart => cart.quad(),
      (pixel, cart) => cart.color_at(pixel.position_2d(), light),
    )
    draw_roads(edit pass, roads.sketch_patches(stroke, world.night.tracks), light)
  })

  frame.render_to_screen(black, (edit pass) => pass.fill(pixel => {
    uv = if is_upright { vec2(pixel.uv.y, pixel.uv.x) } else { pixel.uv }
    pixel.sample(picture, uv).rgb() * (1 - (uv - 0.5).length_squared().powi(2) * 2)
  }))
}

fn draw_roads(edit pass: RenderPass, patches: [roads.Patch], light: Light) {
  pass.draw_quads(
    gpu.Buffer.of(patches),
    :alpha,
    patch => patch.quad(light),
    (pixel, patch) => patch.color_at(pixel.position_2d(), light),
  )
}

fn Scene.draw_parked(
  self,
  edit pass: RenderPass,
  homes: gpu.Buffer<i32>,
  waits: gpu.Buffer<i32>,
  light: Light,
) {
  crowd.draw(
    edit pass,
    @spots.size,
    :premultiplied,
    car => {
      if try waits.items().get(car) != still_parked { return none }
      body =
        cars.parked(try @spots.items().get(car), car, colors.of_track(try homes.items().get(car)))
      (body.quad(light), body)
    },
    (place, body) => body.color_at(place, light, light.sky * 0.42),
  )
}

// The strands that pass under are drawn first, and are shaded where they dip.
fn Scene.draw_moving(self, edit pass: RenderPass, homes: gpu.Buffer<i32>, light: Light) {
  for is_over in [false, true] {
    crowd.draw(
      edit pass,
      @riders.size,
      :premultiplied,
      car => {
        rider = try @riders.items().get(car)
        if not rider.is_moving() or (rider.lift > 0) != is_over { return none }
        paint = cars.shade(colors.of_track(try homes.items().get(car)), car)
          * mix(0.22, 1.05, smoothstep(-1.1, 0.5, rider.lift))
        body = Body { at: rider.at, facing: rider.facing, paint }
        (body.moving_quad(light), body)
      },
      (place, body) => body.moving_color_at(place, light),
    )
  }
}
