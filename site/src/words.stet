// How the page writes its numbers.
import ./settings
import ./zipper { Ratio }

// The two sides of a ratio. Numbers that are too long for a sign are scaled, so that one is 1. If
// that rounds the other, the first begins with "≈".
pub fn short_ratio(ratio: Ratio) -> (Text, Text) {
  if settings.fits_sliders(ratio) { return ("{ratio.main}", "{ratio.side}") }
  (most, fewest) = (max(ratio.main, ratio.side), min(ratio.main, ratio.side))
  times = F64(most) / F64(fewest)
  (decimals, scale) = if times < 9.95 { (1, 10) } else { (0, 1) }
  more = times.to_fixed(decimals).replace(".0", "")
  about = if most * scale % fewest == 0 { "" } else { "≈" }
  if ratio.main > ratio.side { ("{about}{more}", "1") } else { ("{about}1", more) }
}

// This is enough for the last field behind as many polite merges as there can be.
const most_parts = 9_999_999.0

// A share is written as a fraction if that's exact and fits on a sign, as in "1/8".
pub fn share(part: F64) -> Text {
  if part == 0.0 { return "none" }
  parts = 1.0 / part
  if parts > most_parts or (parts - parts.round()).abs() > parts * 1e-13 {
    return if part < 0.001 {
      "<0.1%"
    } else {
      "{(part * 100.0).to_fixed(if part < 0.0095 { 1 } else { 0 })}%"
    }
  }

  if parts < 1.5 { "all" } else { "1/{parts.to_fixed(0)}" }
}

pub fn duration(hours: F32) -> Text {
  minutes = (hours * 60).round().to_int_clamped()
  if minutes < 60 { "{minutes} min" } else { "{minutes / 60} h {(minutes % 60).zero_pad(2)}" }
}

// From the shortest of some times to the longest.
pub fn range(times: [F32]) -> Text {
  (least, most) = (duration(times.min() else 0), duration(times.max() else 0))
  if least == most { least } else { "{least} to {most}" }
}

// The show ends at half past nine.
pub fn time_of_night(hours: F32) -> Text {
  minutes = 21 * 60 + 30 + (hours * 60).to_int_clamped()
  "{(minutes / 60 % 24).zero_pad(2)}:{(minutes % 60).zero_pad(2)}"
}

expect short_ratio(Ratio { main: 6, side: 4 }) == ("6", "4")
expect short_ratio(Ratio { main: 0, side: 5 }) == ("0", "5")
expect short_ratio(Ratio { main: 45_297, side: 4703 }) == ("≈9.6", "1")
expect short_ratio(Ratio { main: 10, side: 4703 }) == ("≈1", "470")
expect short_ratio(Ratio { main: 4700, side: 4703 }) == ("≈1", "1")
expect short_ratio(Ratio { main: 5001, side: 1000 }) == ("≈5", "1")
expect short_ratio(Ratio { main: 5000, side: 1000 }) == ("5", "1")
expect short_ratio(Ratio { main: 10, side: 25 }) == ("1", "2.5")
expect short_ratio(Ratio { main: 21, side: 2 }).0.starts_with("≈")
expect [1.0, 0.125, 0.75, 0.0042, 0.0003].map(share) == ["all", "1/8", "75%", "0.4%", "<0.1%"]
expect share(0.0) == "none" and share(1e-200) == "<0.1%"
expect duration(0.5) == "30 min" and duration(2.1) == "2 h 06"
expect range([2.5, 0.25, 1]) == "15 min to 2 h 30" and range([1]) == "1 h 00"
expect time_of_night(0) == "21:30" and time_of_night(3.25) == "00:45"
