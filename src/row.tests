expect Row(2.0).polynomial([1.0, 10.0, 100.0]) == Row(421.0)
expect (Row(-3.0) + Row(rounder)).whole_power_of_two() == Row(0.125)
expect Row(F32.nan()).at_most(1.0) == Row(1.0)

test "a mask picks out each lane by itself" (at: Lane) {
  is_at = zeros.is_below(Row.by(lane => if lane == at { 1.0 } else { F32.nan() }))
  expect is_at.has_any()
  expect not is_at.both(Mask.by(lane => lane != at)).has_any()
  expect is_at.choose(Row(2.0), Row(3.0)) == Row.by(lane => if lane == at { 2.0 } else { 3.0 })
}
