// Draws the world. A Scene holds what stays on the GPU, so it's made again if the GPU is lost.
import browser
import gpu
import graphics { Frame, RenderPass }
import shading { black, transparent, vec2, white }
import ./braid { Pose }
import ./cars { Body }
import ./colors
import ./crowd
import ./grass
import ./grounds { Grounds, Spot }
import ./lens { Lens }
import ./light { Light }
import ./night { still_parked }
import ./roads
import ./world { World }

pub type Scene { spots: gpu.Buffer<Spot> }

pub fn Scene.new(land: Grounds) -> Scene { Scene { spots: gpu.Buffer.of(land.spots) } }

pub fn Scene.draw(self, canvas: HTMLCanvasElement, world: World, lens: Lens) {
  var frame = Frame.new(canvas)
  is_upright = lens.is_upright()
  (width, height) = if is_upright {
    (frame.height, frame.width)
  } else {
    (frame.width, frame.height)
  }

  light = Light(world.night.hours(), lens.camera().size.x / F32(width), world.seconds)
  (homes, waits) = (gpu.Buffer.of(world.night.homes), gpu.Buffer.of(world.night.waits))

  picture = frame.render_to_texture(width, height, transparent, (edit pass) => {
    pass.camera = lens.camera()
    pass.fill(pixel => grass.color_at(pixel.position_2d(), light))
    pass.draw_quads(
      gpu.Buffer.of(roads.patches(world.night.tracks)),
      :alpha,
      patch => patch.quad(light),
      (pixel, patch) => patch.color_at(pixel.position_2d(), light),
    )
    @draw_parked(edit pass, homes, waits, light)
    draw_moving(edit pass, gpu.Buffer.of(world.braid.moving), homes, light)
  })

  frame.render_to_screen(black, (edit pass) => pass.fill(pixel => {
    uv = if is_upright { vec2(pixel.uv.y, pixel.uv.x) } else { pixel.uv }
    pixel.sample(picture, uv).rgb() * (1 - (uv - 0.5).length_squared().powi(2) * 2)
  }))
}

fn Scene.draw_parked(
  self,
  edit pass: RenderPass,
  homes: gpu.Buffer<i32>,
  waits: gpu.Buffer<i32>,
  light: Light,
) {
  crowd.draw(
    edit pass,
    @spots.size,
    :premultiplied,
    car => {
      if try waits.items().get(car) != still_parked { return none }
      body =
        cars.parked(try @spots.items().get(car), car, colors.of_track(try homes.items().get(car)))
      (body.quad(light), body)
    },
    (place, body) => body.color_at(place, light, light.sky * 0.5),
  )
}

fn moving_body(poses: [Pose], homes: [i32], k: Int) -> Body? {
  pose = try poses.get(k)
  paint = cars.shade(colors.of_track(try homes.get(pose.car)), pose.car)
  Body { at: pose.at, facing: pose.facing, paint }
}

// Moving cars are lit by each other's lamps, so they stay bright all night.
fn draw_moving(
  edit pass: RenderPass,
  poses: gpu.Buffer<Pose>,
  homes: gpu.Buffer<i32>,
  light: Light,
) {
  crowd.draw(
    edit pass,
    poses.size,
    :add,
    k => moving_body(poses.items(), homes.items(), k).map(body => (body.glow_quad(), body)),
    (place, body) => body.glow_at(place, light).opaque(),
  )
  crowd.draw(
    edit pass,
    poses.size,
    :premultiplied,
    k => moving_body(poses.items(), homes.items(), k).map(body => (body.quad(light), body)),
    (place, body) => body.color_at(place, light, white),
  )
}
