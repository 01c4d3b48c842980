// Heating bands.

// The peak heating that each pass aims for, in W/cm².
pub data Band { low: F32, high: F32 } where 0.0 < low < high

// The air's uncertainty is a factor, so this is the geometric mean.
pub inline fn Band.middle(self) -> F32 { @low.sqrt() * @high.sqrt() }

// A band as a lane steers by it. It has no rule to test, since a guard would stop a vector loop.
pub data Aim { low: F32, middle: F32, high: F32 }

pub fn Band.aim(self) -> Aim { Aim { low: @low, middle: @middle(), high: @high } }

pub inline fn Aim.has(self, heating: F32) -> Bool { (@low <= heating) & (heating <= @high) }

pub Band is Shown {
  fn text(self) -> Text { "{@low}:{@high}" }
}

pub Band is FromText {
  misfit = "must be LOW:HIGH in W/cm², with 0 < LOW < HIGH"

  fn read(text: Str) -> Band? {
    (before, some(after)) = text.cut(':') else return none
    (low, high) = (try before.to_f32(), try after.to_f32())
    if 0.0 < low < high and high.is_finite() { Band { low, high } } else { none }
  }
}

// The bands to compare if none are given. Their tops run from 20% to 80% of the heating limit, and
// each has a wide band below it, which saves fuel, and a narrow one, which saves time.
pub fn spread_below(limit: F32) -> List<Band> {
  var all = List<Band>()
  for tenths in 2..=8 {
    high = F64(limit) * F64(tenths) / 10.0
    for low in [high / 4.0, high / 2.0] { all.push(Band { low: tidy(low), high: tidy(high) }) }
  }

  all
}

// Returns the position of the first band that's the same as this one, which goes last if none is.
pub fn find_or_add(edit all: List<Band>, band: Band) -> Size {
  claim all == if (old all).has(band) { old all } else { old all + [band] }
  claim result < all.size and all[result] == band and not all[..result].has(band)

  if all.find(band) is some(at) { return at }
  all.push(band)
  all.size - 1
}

// Rounds to three digits, so that a band is easy to read and to type in again.
fn tidy(heating: F64) -> F32 {
  scale = 10.0.pow(2.0 - heating.log10().floor())
  F32((heating * scale).round() / scale)
}
