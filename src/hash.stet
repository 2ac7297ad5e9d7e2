// Fibonacci hashing, which spreads evenly spaced keys, such as a strided read's, over the buckets.

// 2^64 divided by the golden ratio.
pub const factor: u64 = 0x9e37_79b9_7f4a_7c15

// Returns one of 2^bits buckets, from the product's high bits, which are the best mixed.
pub inline fn bucket(key: Int, bits: Int) -> Int { Int((u64(key) *% factor) >> (64 - bits)) }
