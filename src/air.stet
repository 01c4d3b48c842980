// The uncertain atmosphere. Its density falls exponentially with altitude, and is off by a
// lognormal factor, part of which lasts for a whole campaign and part of which changes at each
// pass.
import json { Json }
import math { tau }
import random
import cpu/simd512
import ./row { Row, lanes, zeros }

pub type Altitude = F32 where 0.0 <= it <= 500_000.0, "must be 0 to 500,000 km"
type Density = F32 where 1e-20 <= it <= 1.0, "must be 1e-20 to 1 kg/m³"
type ScaleHeight = F32 where 1.0 <= it <= 50.0, "must be 1 to 50 km"
type Top = F32 where 50.0 <= it <= 1000.0, "must be 50 to 1,000 km"
type Scatter = F32 where 0.0 <= it <= 5.0, "must be 0 to 5"
type Correlation = F32 where 0.0 <= it <= 1.0, "must be 0 to 1"

pub data Air {
  density_kg_m3: Density,  // the median, at the altitude below
  at_altitude_km: Altitude,
  scale_height_km: ScaleHeight,
  top_km: Top = 200.0,

  // These are standard deviations of ln(density).
  pass_scatter: Scatter,
  campaign_scatter: Scatter = 0.0,

  persistence: Correlation = 0.0,  // between one pass's scatter and the next one's
}

pub Air is Json

// Returns ln of the median density at an altitude.
pub inline fn Air.log_density(self, altitude: F32) -> F32 {
  @density_kg_m3.ln() + (@at_altitude_km - altitude) / @scale_height_km
}

// Returns the part of a pass's scatter that doesn't follow from the last one's.
pub inline fn Air.fresh_scatter(self) -> F32 {
  @pass_scatter * (1.0 - @persistence * @persistence).sqrt()
}

// One campaign's atmosphere, as its next pass will find it. Its random numbers are a keyed hash of
// a counter, in 32 bits, so that they take a lane as wide as an F32's.
pub data Weather { key: u32, counter: u32, bias: F32, scatter: F32 }

// It depends only on the seed and the campaign's number, so every band meets the same atmospheres.
pub fn Weather.new(air: Air, seed: Int, campaign: Int) -> Weather {
  var rng = random.stream(seed, campaign)
  (bias, scatter) = rng.normal32_pair()
  Weather {
    key: u32.wrap(rng.next()),
    counter: u32.wrap(rng.next()),
    bias: bias * air.campaign_scatter,
    scatter: scatter * air.pass_scatter,
  }
}

// Returns ln of the density over the median.
pub inline fn Weather.log_factor(self) -> F32 { @bias + @scatter }

// Returns the weather one pass later.
pub inline fn Weather.next(self, air: Air) -> Weather {
  counter = advance(@counter)
  surprise = normal(size_draw(@key, counter), angle_draw(@key, counter))
  Weather { ..self, counter, scatter: air.persistence * @scatter + air.fresh_scatter() * surprise }
}

inline fn advance(counter: u32) -> u32 { counter +% 0x9e37_79b9 }
inline fn size_draw(key: u32, counter: u32) -> u32 { mix(mix(counter) ^ key) }
inline fn angle_draw(key: u32, counter: u32) -> u32 { mix(mix(counter) +% mix(key)) }

// MurmurHash3's finalizer.
inline fn mix(bits: u32) -> u32 {
  first = (bits ^ (bits >> 16)) *% 0x85eb_ca6b
  second = (first ^ (first >> 13)) *% 0xc2b2_ae35
  second ^ (second >> 16)
}

// The Box-Muller transform. Its tails reach 6.6 standard deviations.
inline fn normal(size_bits: u32, angle_bits: u32) -> F32 {
  (-2.0 * fraction(size_bits).ln()).sqrt() * (F32(tau) * fraction(angle_bits)).cos()
}

// Returns a number that's more than 0 and at most 1.
inline fn fraction(bits: u32) -> F32 { (F32(i32(bits >> 1)) + 0.5) / 2147483648.0 }

// A Weather in each lane. Its logarithm and cosine are quicker than the library's, so its draws
// from the normal distribution can be up to 3e-6 from a Weather's.
pub type Skies { key: [u32; lanes], counter: [u32; lanes], bias: Row, scatter: Row }

// The lanes have the campaigns that are numbered from `first`.
pub simd fn Skies.new(air: Air, seed: Int, first: Size) -> Skies {
  var skies = Skies { key: [0; lanes], counter: [0; lanes], bias: zeros, scatter: zeros }
  for lane in 0..lanes {
    weather = Weather.new(air, seed, first + lane)
    (skies.key[lane], skies.counter[lane]) = (weather.key, weather.counter)
    (skies.bias.at[lane], skies.scatter.at[lane]) = (weather.bias, weather.scatter)
  }

  skies
}

pub inline fn Skies.log_factors(self) -> Row { @bias + @scatter }

pub simd fn Skies.move_on(edit self, air: Air) {
  simd512.enable()
  for lane in 0..lanes { @counter[lane] = advance(@counter[lane]) }
  size = Row.by(lane => fraction(size_draw(@key[lane], @counter[lane])))
  angle = Row.by(lane => fraction(angle_draw(@key[lane], @counter[lane])))

  // The size is 2^power × (1 + rest), where that last factor is from √½ to √2.
  root_half: u32 = 0x3f35_04f3
  power = Row.by(lane => F32(i32.wrap(size.at[lane].bits() -% root_half) >> 23))
  rest = Row.by(
    lane => F32.from_bits(((size.at[lane].bits() -% root_half) & 0x7f_ffff) + root_half)
  ) - 1.0
  squared = rest.mul_add(
    rest.polynomial([
      -1.9999999, 1.0000075, -0.66669208, 0.49937767, -0.39826839, 0.34557258, -0.32251433,
      0.19786137,
    ]),
    -1.3862944 * power,
  )

  // The cosine is the sine of this many turns.
  turns = (angle - 0.5).abs() - 0.25
  cosine =
    turns * (turns * turns).polynomial([6.2831853, -41.341681, 81.602476, -76.581173, 39.759827])
  @scatter = (air.fresh_scatter() * cosine).mul_add(squared.sqrt(), air.persistence * @scatter)
}
