import ./samples { sketch }

test "a curve can't hold a temperature or a yield that isn't finite" {
  broken = each(F64.nan(), F64.infinity())
  point = each((broken, 600.0, 1.0), (500.0, broken, 1.0), (500.0, 600.0, broken))
  expect sketch([(470.0, 480.0, 1.0), point]) fails Untraceable.overflow
}
