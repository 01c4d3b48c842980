test bounds {
  0, 10, 3  => [0]
  1, 10, 3  => [0, 1]
  30, 10, 3 => [0, 10, 20, 30]
  31, 10, 3 => [0, 20, 31]
}

test "the most campaigns that can be asked for are split too" {
  expect bounds(1 << 56, 512, 256).size == 257
}
