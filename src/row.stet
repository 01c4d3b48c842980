// Arithmetic on an F32 in each SIMD lane.
//
// A row is several vectors, and each operation is done on all of them before the next begins. That
// keeps a core busy through a long chain of operations, where a loop over the lanes would have each
// one wait for the last.

pub const lanes = 48
pub type Lane = Int where 0 <= it < lanes

pub data Row { at: [F32; lanes] }
pub Row is vector

pub data Mask { at: [Bool; lanes] }

pub const zeros = Row { at: [0.0; lanes] }

pub inline fn Row.new(value: F32) -> Row { Row.by(_ => value) }

pub inline fn Row.by(value: fn(Lane) -> F32) -> Row {
  var at = [F32(0); lanes]
  for lane in 0..lanes { at[lane] = value(lane) }
  Row { at }
}

pub inline fn Row.times(self, other: Row) -> Row { Row.by(lane => @at[lane] * other.at[lane]) }
pub inline fn Row.over(self, other: Row) -> Row { Row.by(lane => @at[lane] / other.at[lane]) }
pub inline fn Row.inverse(self) -> Row { Row.by(lane => 1.0 / @at[lane]) }
pub inline fn Row.sqrt(self) -> Row { Row.by(lane => @at[lane].sqrt()) }
pub inline fn Row.abs(self) -> Row { Row.by(lane => @at[lane].abs()) }

pub inline fn Row.mul_add(self, by: Row, plus: Row) -> Row {
  Row.by(lane => @at[lane].mul_add(by.at[lane], plus.at[lane]))
}

pub inline fn Row.scale_add(self, by: F32, plus: Row) -> Row { @mul_add(Row(by), plus) }

// The coefficients begin with the constant.
pub inline fn Row.polynomial<n>(self, coefficients: [F32; n]) -> Row {
  var sum = Row(coefficients[n - 1])
  for power in reverse 0..n - 1 { sum = sum.mul_add(self, Row(coefficients[power])) }
  sum
}

// These are quicker than `min` and `max`, and turn a NaN into the limit.
pub inline fn Row.at_most(self, limit: F32) -> Row {
  Row.by(lane => if @at[lane] < limit { @at[lane] } else { limit })
}

pub inline fn Row.at_least(self, limit: F32) -> Row {
  Row.by(lane => if @at[lane] > limit { @at[lane] } else { limit })
}

// Adding this, which is 1.5 × 2^23 + 127, rounds a number and leaves it in the low bits as a biased
// exponent.
pub const rounder: F32 = 12_583_039.0

// Returns 2^n, given n + rounder, for an n that's within 126 of 0.
pub inline fn Row.whole_power_of_two(self) -> Row {
  Row.by(lane => F32.from_bits(@at[lane].bits() <<% 23))
}

pub inline fn Row.is_below(self, other: Row) -> Mask { Mask.by(lane => @at[lane] < other.at[lane]) }

// This is quicker than a mask's `has_any`, which has to turn the mask into bytes.
pub inline fn Row.is_any_below(self, other: Row) -> Bool {
  var found: u64 = 0
  for lane in 0..lanes {
    found |= if @at[lane] < other.at[lane] { u64(1) << lane } else { 0 }
  }

  found != 0
}

pub inline fn Mask.by(is_set: fn(Lane) -> Bool) -> Mask {
  var at = [false; lanes]
  for lane in 0..lanes { at[lane] = is_set(lane) }
  Mask { at }
}

pub inline fn Mask.both(self, other: Mask) -> Mask { Mask.by(lane => @at[lane] & other.at[lane]) }

pub inline fn Mask.choose(self, if_set: Row, otherwise: Row) -> Row {
  Row.by(lane => if @at[lane] { if_set.at[lane] } else { otherwise.at[lane] })
}

pub inline fn Mask.has_any(self) -> Bool {
  var found: u32 = 0
  for lane in 0..lanes {
    found |= if @at[lane] { 1 } else { 0 }
  }

  found != 0
}
