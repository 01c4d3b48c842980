// How the report prints its numbers.

// A small craft burns grams, so a number under 1 gets more places.
pub fn amount(number: F64) -> Text {
  number.to_fixed(if number < 1.0 { 3 } else { 1 })
}

// Rounding never hides a failure, by showing a few campaigns as none or nearly all as all.
pub fn share(count: Int, of: Int) -> Text {
  if count == 0 { return "0" }
  if count == of { return "100%" }
  percent = 100.0 * F64(count) / F64(of)
  if percent < 0.01 {
    "<0.01%"
  } else if percent > 99.99 {
    ">99.99%"
  } else {
    "{percent.to_fixed(2)}%"
  }
}
