// How large the package's numbers can get, and the numbers that stand for "no limit". Each follows
// from the size of an Int and the length of the longest list, and they all fit in an i128.

// A proof's lists have no limit, so a lemma that hands one to code has to state this one.
pub const max_items = Size.max_items()

// A count whose type is Size can be this large, although no list is.
pub const max_count = Size.largest()

// No two Ints are this far apart, so it stands for the most of a gap that has none.
pub const beyond_any_gap: i128 = 1 << 64

// One Int for each item, such as a gap's least or a trust's level, adds up to no more than this.
pub const max_total: i128 = max_items * (beyond_any_gap / 2)

// This is what max_count gaps add up to if none has a most. It's far more than max_total, and a few
// numbers of this size can still be added without overflow.
pub const beyond_any_total: i128 = max_count * beyond_any_gap

// What it costs to set aside a certain range, which is more than any way out costs. No price or
// budget is higher.
pub const priceless: i128 = beyond_any_total

// Judging lets dates go beyond the ends of Int. No range and gaps lead as far as these two, so they
// stand for a range's open sides. Each has to be the other's mirror, which is -1 - date.
pub const dawn: i128 = -beyond_any_total
pub const dusk: i128 = -1 - dawn

// No two dates from dawn to dusk are this far apart. So for those dates, it takes the place of
// beyond_any_gap.
pub const eternity: i128 = dusk - dawn + 1
