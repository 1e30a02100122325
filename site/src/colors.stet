// The colors that mean something, for both the picture and the text around it.
import math { tau }
import shading { Rgb, modulo, saturate, srgb }
import ./sketch { most_tracks }

// The cars of each track have their own color, which is also its name.
const paints: [(Str, u32); most_tracks] = [
  ("cream", 0xfff3dc), ("red", 0xff4f4f), ("sky blue", 0x35c4ff), ("yellow", 0xffc933),
  ("violet", 0xa876ff), ("green", 0x3fe08f), ("pink", 0xff7fc4), ("blue", 0x4a7bff),
  ("orange", 0xff8a2b), ("turquoise", 0x2fe6dc), ("lime", 0xc4f03c), ("magenta", 0xe04bff),
  ("peach", 0xffb59a), ("ice blue", 0x9fd0ff), ("cherry", 0xe83a7a), ("emerald", 0x1fae5a),
  ("lemon", 0xfff27a), ("indigo", 0x8468ff), ("copper", 0xc9772f), ("mint", 0xa8ffd0),
  ("lilac", 0xe2c2ff), ("teal", 0x149bb0), ("olive", 0x9aa82a), ("silver", 0xa9b4c4),
]

const track_colors: List<Rgb> = paints.map(((_, code)) => srgb(code))

pub fn of_track(track: Int) -> Rgb { track_colors[track.floor_mod(most_tracks)] }

// Sorting tracks by this puts their colors in the order of a rainbow, from red.
pub fn hue_of(track: Int) -> F32 { hues[track] }

const hues: List<F32> = track_colors.map(color => {
  modulo((1.732 * (color.g - color.b)).atan2(2 * color.r - color.g - color.b), F32(tau))
})

pub fn name_of(track: Int) -> Str { paints[track].0 }

// A color's red, green and blue as CSS counts them.
pub fn bytes_of(color: Rgb) -> (u8, u8, u8) {
  packed = color.opaque().to_packed()
  (u8.wrap(packed), u8.wrap(packed >> 8), u8.wrap(packed >> 16))
}

// The scale of waits ends here.
pub const longest_hours: F32 = 7

const wait_codes: [u32; 8] = [
  0x128a7c, 0x4cb85c, 0xc3d545, 0xfbc241, 0xf58233, 0xdf3b4c, 0xa31f7c, 0x4f2196,
]

const wait_colors: List<Rgb> = wait_codes.map(code => srgb(code))

// A wait's color goes from green through gold and red to violet, with a stop at each hour.
pub fn of_wait(hours: F32) -> Rgb {
  stop = hours.to_int_clamped(0, 6)
  wait_colors[stop].mix(wait_colors[stop + 1], saturate(hours - F32(stop)))
}
