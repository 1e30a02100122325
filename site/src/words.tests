test "a tiny share isn't written as a fraction that's wrong, or too long for a sign" {
  // These are the last field's, behind ten and fourteen merges that are set to 1:16.
  expect share((1.0 / 17.0).powi(14)) == "<0.1%"
  expect share(1.0 / 2_015_993_900_449.0) == "<0.1%"
}
