expect apportion(100, [60, 30, 10]) == [60, 30, 10]
expect apportion(0, [1, 2]) == [0, 0]
expect apportion(7, [0, 5, 0]) == [0, 7, 0]

// A lone symbol goes to the main material, wherever that's listed.
expect apportion(1, [9, 1]) == [1, 0] and apportion(1, [1, 9]) == [0, 1]

// Rounding each of these ties by itself would give four symbols, or none.
expect apportion(2, [1, 1, 1, 1]) == [1, 0, 1, 0]

expect apportion(1_000_000_000, [0xffff_ffff, 0xffff_ffff]) == [500_000_000, 500_000_000]
