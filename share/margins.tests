import ./measure { complaints, occupancy }

expect target(occupancy, 70, [90, 70.4, 60, none]) == 70.5
expect target(complaints, 3, [1, 2.5, 4]) == 2.4
expect target(occupancy, 70, [90, 70]) == 70.1
expect target(occupancy, 95, [90, none]) is none and target(occupancy, none, []) is none

// Nobody can pass a rival that has no complaints.
expect target(complaints, 0.3, [0]) == 0 and target(complaints, 0, [0]) is none

expect target(occupancy, none, [60, 70]) == 60.1
expect target(complaints, none, [2, none]) == 100

expect nearest_chaser(occupancy, 70, [90, 69, 60]) == 69
expect nearest_chaser(complaints, 2, [1, 2, 3]) == 2
expect nearest_chaser(complaints, 0, [0, 3, 4]) == 3
expect nearest_chaser(occupancy, 70, [90]) is none
