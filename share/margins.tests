import ./suggestions { complaints, occupancy, typed_complaints, typed_occupancy }

expect target(typed_occupancy, 70, [90, 70.4, 60, none]) == 70.5
expect target(typed_complaints, 3, [1, 2.5, 4]) == 2.4
expect target(typed_occupancy, 70, [90, 70]) == 70.1
expect target(typed_occupancy, 95, [90, none]) is none and target(typed_occupancy, none, []) is none

// Nobody can pass a rival that has no complaints.
expect target(typed_complaints, 0.3, [0]) == 0 and target(typed_complaints, 0, [0]) is none

expect target(typed_occupancy, none, [60, 70]) == 60.1
expect target(typed_complaints, none, [2, none]) == 100

test "advice on a worked-out measure stops at zero, and threats go on to the stated limit" {
  refunds = Definition { ..complaints, lowest: -100 }
  expect target(refunds, none, [0]) == 0 and target(refunds, 0, [0]) is none
  expect target(Definition { ..refunds, highest: -1 }, none, [none]) is none
  expect nearest_chaser(refunds, 0, [0, 3]) == 0
}

expect nearest_chaser(typed_occupancy, 70, [90, 69, 60]) == 69
expect nearest_chaser(typed_complaints, 2, [1, 2, 3]) == 2
expect nearest_chaser(typed_complaints, 0, [0, 3, 4]) == 3
expect nearest_chaser(typed_occupancy, 70, [90]) is none

fn advised_top(definition: Definition, top: Top, bottom: counts.Bottom, rivals: [Figure?]) -> Top? {
  sent = Counts { top, bottom }
  count_target(
    definition,
    sent,
    figure_of(definition, sent) else panic("it doesn't fit"),
    rivals,
  )?.to
}

test "a count that passes is preferred to a smaller change that only draws level" {
  expect advised_top(complaints, 31, 1000, [2.9]) == 28
  expect advised_top(occupancy, 8, 10, [90]) == 10
  expect advised_top(Definition { ..occupancy, highest: 95 }, 8, 10, [90]) == 9
}

test "no count is advised that's out of range before rounding, or over a billion" {
  expect advised_top(Definition { ..occupancy, highest: 95 }, 9, 10, [93]) is none
  expect advised_top(Definition { ..occupancy, highest: 66.7 }, 1, 3, [66.6]) == 2
  expect advised_top(Definition { ..occupancy, highest: 33.3 }, 0, 3, [33.2]) is none

  wide = Definition { ..occupancy, highest: 1_000_000_000 }
  expect advised_top(wide, 0, 1_000_000_000, [100]) == 999_500_000
  expect advised_top(wide, 0, 1_000_000_000, [999_999_999]) is none
}

test "at the limit, a slip costs points to a rival that's level, and none to one that's missing" {
  sent = Counts { top: 0, bottom: 4000 }
  expect costly_slip(complaints, sent, 0, [0, 3])?.to == 2
  expect costly_slip(complaints, sent, 0, [3])?.to == 118
  expect costly_slip(complaints, sent, 0, [none]) is none
}
