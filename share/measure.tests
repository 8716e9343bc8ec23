import ./suggestions { typed_occupancy }

test "a figure fits the stated range from end to end, at its measure's precision" {
  expect typed_occupancy.fits_stated_range(each(0, 78.5, 100))
  expect not typed_occupancy.fits_stated_range(each(-0.1, 100.1, 78.55))
}
