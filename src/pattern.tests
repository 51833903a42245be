import ./helpers { is_near }

test "a dipole has the textbook pattern, all around" {
  azimuth = each(0.0, 90.0, -180.0)
  expect is_near(Pattern.dipole.gain_dbi(40.0, azimuth, 0.0), 2.15)
  expect is_near(Pattern.dipole.gain_dbi(40.0, azimuth, 30.0), 0.39)
  expect is_near(Pattern.dipole.gain_dbi(40.0, azimuth, -60.0), -5.43)
}

test "each beam is 3 dB down at half its width" {
  pattern = each(Pattern.all)
  expect is_near(pattern.gain_dbi(40.0, 0.0, 0.0), pattern.peak_dbi)
  expect is_near(pattern.gain_dbi(40.0, 0.0, pattern.vertical_deg / 2.0), pattern.peak_dbi - 3.0)
  expect is_near(Pattern.panel.gain_dbi(40.0, -32.5, 0.0), 13.0)
  expect is_near(Pattern.yagi.gain_dbi(40.0, 27.5, 0.0), 9.0)
}

test "the back and the sidelobes level off" {
  expect is_near(Pattern.panel.gain_dbi(40.0, 180.0, 0.0), -9.0)
  expect is_near(Pattern.yagi.gain_dbi(40.0, 180.0, 0.0), -8.0)
  expect is_near(Pattern.collinear.gain_dbi(40.0, 180.0, 45.0), -6.85)
}

test "on the axis, the gain is the null depth below the peak" {
  pattern = each(Pattern.all)
  depth = each(33.0, 1000.0)
  gain = pattern.gain_dbi(depth, each(0.0, 120.0), each(90.0, -90.0, 89.999_999_999_999_9))
  expect gain == pattern.peak_dbi - depth
}

type Depth = F64 where 0.0 <= it <= 1000.0
type Azimuth = F64 where -180.0 <= it <= 180.0
type Elevation = F64 where -90.0 <= it <= 90.0

test "the gain is between the null and the peak" (
  pattern: Pattern,
  depth: Depth,
  azimuth: Azimuth,
  elevation: Elevation,
) {
  expect pattern.peak_dbi - depth <= pattern.gain_dbi(depth, azimuth, elevation) <= pattern.peak_dbi
}

test "the null reaches 10 degrees from each end of the axis" {
  expect is_in_null(each(90.0, 80.0, -80.0, -90.0))
  expect not is_in_null(each(79.999, 0.0, -79.999))
}
