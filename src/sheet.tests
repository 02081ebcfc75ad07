test "a hint's walls are listed as in a sentence" {
  expect one_of([:top]) == "top"
  expect one_of([:top, :left]) == "top or left"
  expect one_of([:top, :right, :left]) == "top, right or left"
}
