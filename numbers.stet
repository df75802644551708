// The numbers that settings and counts are made of.

pub type Positive = Size where it >= 1

// A count stops at the largest Size, since a full statistic is no reason to refuse a read.
internal const full_count = 1 << 56

internal inline fn tally(count: Size, more: Size = 1) -> Size { min(count + more, full_count) }
