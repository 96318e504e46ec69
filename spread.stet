// Spreads choices out, so that the dots of layers that lie together don't fall in one place.

// One over the golden ratio, in thousandths. Any few steps of this around a circle are well apart.
const golden_step = 618

// Returns one of `count` positions. Numbers that are close together give positions that are far
// apart.
pub fn spread(number: Int, count: Int) -> Int { count * (number * golden_step % 1000) / 1000 }
