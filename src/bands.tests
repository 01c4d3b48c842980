test "a band is read from its two ends" {
  expect Band.read("0.1:3e-1") == Band { low: 0.1, high: 0.3 }
  expect Band.read(each("", "0.1", "0.1:", "1:2:3")) is none
}

test "a band's ends are positive, finite and in order" {
  expect Band.read(each("0:1", "-1:1", "0.3:0.1", "1:1", "1:inf", "nan:1", "1:1e99")) is none
}

test "the usual bands are tidy, below the limit, and read back as they're printed" {
  expect spread_below(0.6).first_items(3).map(band => "{band}").join(" ")
    == "0.03:0.12 0.06:0.12 0.045:0.18"
  limit = F32(each(1e-4, 0.6, 0.777, 1000.0))
  for band in spread_below(limit) { expect band.high < limit and Band.read("{band}") == band }
}
