// How the report prints its numbers.
import ./choice { Percent }

// A small craft burns grams, so a number under 1 gets more places.
pub fn amount(number: F64) -> Text {
  number.to_fixed(if number < 1.0 { 3 } else { 1 })
}

pub fn percent(allowed: Percent) -> Text { "{allowed.text().without_trailing_zeros()}%" }

// Rounding never hides a failure, by showing a few campaigns as none or nearly all as all.
pub fn share(count: Int, of: Int) -> Text {
  if count == 0 { return "0" }
  if count == of { return "100%" }
  percentage = 100.0 * F64(count) / F64(of)
  if percentage < 0.01 {
    "<0.01%"
  } else if percentage > 99.99 {
    ">99.99%"
  } else {
    "{percentage.to_fixed(2)}%"
  }
}
