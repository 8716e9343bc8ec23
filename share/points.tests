expect award(:higher, []).is_empty() and award(:higher, [none]) == [2]
expect award(:higher, [70, 99.9, 70.1]) == [2, 6, 4]
expect award(:lower, [70, 99.9, 70.1]) == [6, 2, 4]

// Two hotels split 4 + 3 points.
expect award(:higher, [80, 60, 80, 70]) == [7, 2, 7, 4]

// A missing figure isn't zero, which would win here.
expect award(:lower, [none, 100, none, 0]) == [3, 6, 3, 8]
