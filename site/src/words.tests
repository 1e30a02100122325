import ./helpers { Few }

type Merges = List<(Few, Few)> where it.size <= 23

test "behind any merges, a share fits on a sign, and a fraction is exact" (merges: Merges) {
  var part = 1.0, turns: i128 = 1, out_of: i128 = 1
  for (mine, theirs) in merges {
    part = part / F64(mine + theirs) * F64(mine)
    (turns, out_of) = (turns * i128(mine), out_of * i128(mine + theirs))
    text = share(part)
    expect text.size <= 9
    if text.strip_prefix("1/") is some(parts) {
      expect i128(parts.to_int() else 0) * turns == out_of
    }
  }
}

test "a tiny share isn't written as a fraction that's wrong, or too long for a sign" {
  // These are the last field's, behind ten and fourteen merges that are set to 1:16.
  expect share((1.0 / 17.0).powi(14)) == "<0.1%"
  expect share(1.0 / 2_015_993_900_449.0) == "<0.1%"
}

expect share((0.5).powi(23)) == "1/8388608" and share(1.0 / 3.0 / 7.0 / 11.0) == "1/231"

type Count = Int where 1 <= it <= 400

test "a sign's ratio is exact unless it says otherwise" (main: Count, side: Count, times: Few) {
  (left, right) = short_ratio(Ratio { main: main * times, side: side * times })
  tenths = [left.replace("≈", ""), right].map(text => ((text.to_float() else 0.0) * 10.0).round())
  expect (tenths[0] * F64(side) != tenths[1] * F64(main)) == left.starts_with("≈")
  expect not left.ends_with(".0") and not right.ends_with(".0")
}
