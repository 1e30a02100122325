// Draws the grounds. A Scene holds what stays on the GPU, so it's made again if the GPU is lost.
import browser
import gpu
import graphics { Frame, RenderPass }
import shading { Rgb, black, transparent, vec2 }
import ./cars
import ./colors
import ./crowd
import ./grass
import ./grounds { Grounds, Spot }
import ./lens { Lens }
import ./light { Light }

pub type Scene { spots: gpu.Buffer<Spot> }

pub fn Scene.new(land: Grounds) -> Scene { Scene { spots: gpu.Buffer.of(land.spots) } }

pub fn Scene.draw(self, canvas: HTMLCanvasElement, lens: Lens) {
  var frame = Frame.new(canvas)
  is_upright = lens.is_upright()
  (width, height) = if is_upright {
    (frame.height, frame.width)
  } else {
    (frame.width, frame.height)
  }

  light = Light(0, lens.camera().size.x / F32(width), 0)
  picture = frame.render_to_texture(width, height, transparent, (edit pass) => {
    pass.camera = lens.camera()
    pass.fill(pixel => grass.color_at(pixel.position_2d(), light))
    @draw_parked(edit pass, light)
  })

  frame.render_to_screen(black, (edit pass) => pass.fill(pixel => {
    uv = if is_upright { vec2(pixel.uv.y, pixel.uv.x) } else { pixel.uv }
    pixel.sample(picture, uv).rgb() * (1 - (uv - 0.5).length_squared().powi(2) * 2)
  }))
}

fn Scene.draw_parked(self, edit pass: RenderPass, light: Light) {
  crowd.draw(
    edit pass,
    @spots.size,
    :premultiplied,
    car => {
      spot = try @spots.items().get(car)
      body = cars.parked(spot, car, colors.of_track(spot.field))
      (body.quad(light), body)
    },
    (place, body) => body.color_at(place, light, light.sky * 0.6),
  )
}
