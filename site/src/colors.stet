// The colors that mean something, for both the picture and the text around it.
import shading { Rgb, saturate, srgb }

// The cars of each track have their own color.
const track_codes: [u32; 24] = [
  0xfff3dc, 0xff4f4f, 0x35c4ff, 0xffc933, 0xa876ff, 0x3fe08f, 0xff7fc4, 0x4a7bff,
  0xff8a2b, 0x2fe6dc, 0xc4f03c, 0xe04bff, 0xffb59a, 0x9fd0ff, 0xd42a6b, 0x1fae5a,
  0xfff27a, 0x7458f0, 0xc9772f, 0xa8ffd0, 0xe2c2ff, 0x149bb0, 0x9aa82a, 0xa9b4c4,
]

const track_colors: List<Rgb> = track_codes.map(code => srgb(code))

pub fn of_track(track: Int) -> Rgb { track_colors[track.floor_mod(24)] }

// The scale of waits ends here.
pub const longest_hours: F32 = 7

const wait_codes: [u32; 8] = [
  0x128a7c, 0x4cb85c, 0xc3d545, 0xfbc241, 0xf58233, 0xdf3b4c, 0xa31f7c, 0x4f2196,
]

const wait_colors: List<Rgb> = wait_codes.map(code => srgb(code))

// A wait's color goes from green through gold and red to violet, with a stop at each hour.
pub fn of_wait(hours: F32) -> Rgb {
  stop = hours.to_int_clamped(0, 6)
  wait_colors[stop].mix(wait_colors[stop + 1], saturate(hours - F32(stop)))
}
