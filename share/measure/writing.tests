import ../suggestions { typed_complaints, typed_occupancy }

test "a figure is written to its measure's precision, with its unit" {
  expect typed_occupancy.show(78) == "78.0%" and typed_complaints.show(0.4) == "0.4"
  profit = Definition {
    name: "Profit",
    unit: "£",
    precision: :hundredths,
    lowest: -5000,
    highest: 5000,
  }

  expect profit.show(1234.5) == "£1,234.50" and profit.show(-3) == "-£3.00"
  expect profit.show_gap(2) == "£2.00" and typed_occupancy.show_gap(1) == "1.0 percentage points"
  expect Definition { ..typed_occupancy, precision: :whole }.show_gap(1) == "1 percentage point"
  expect profit.limits() == "-5000 to 5000, two decimal places"
  expect Definition { name: "Wait", unit: "min", precision: :whole }.show(30) == "30 min"
}
