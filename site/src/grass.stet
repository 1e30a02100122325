// The grass that everything stands on.
import shading { Rgb, Vec2, noise, rgb, vec2 }
import ./light { Light }

// Noise at three scales. Rotating by a long vector also scales, and hides the noise's grid.
fn tufts(at: Vec2, light: Light) -> F32 {
  fine = (noise(at.rotate(vec2(1.3, 0.8))) - 0.5) * light.shows(0.8)
  noise(at * 0.008) * 0.6 + noise(at.rotate(vec2(0.04, 0.03))) * 0.3 + fine * 0.25
}

pub fn color_at(at: Vec2, light: Light) -> Rgb {
  rgb(0.014, 0.04, 0.026).mix(rgb(0.05, 0.085, 0.03), tufts(at, light)) * light.sky
}
