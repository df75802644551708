// Numbered slots, each with a range of blocks. It finds those that overlap another range,
// without a branch for each slot.
import masks

// The slots are compared a group at a time, as one or two vectors.
const group_size = 8

// A slot that hasn't been set overlaps nothing.
data Group {
  lows: [Int; group_size] = [Int.max_value(); group_size],
  highs: [Int; group_size] = [Int.min_value(); group_size],
}

internal type Ranges { groups: List<Group> = [] }

internal fn Ranges.new() -> Ranges { Ranges {} }

// Both ends are included.
internal fn Ranges.set(edit self, slot: Size, low: Int, high: Int) {
  if slot / group_size >= @groups.size { @groups.grow_to(slot / group_size + 1, Group {}) }
  edit group = @groups[slot / group_size]
  group.lows[slot % group_size] = low
  group.highs[slot % group_size] = high
}

// Widens a slot's range to take in one more block.
internal fn Ranges.extend(edit self, slot: Size, to: Int) {
  edit group = @groups[slot / group_size]
  group.lows[slot % group_size] = min(group.lows[slot % group_size], to)
  group.highs[slot % group_size] = max(group.highs[slot % group_size], to)
}

// Visits the slots in order.
internal fn Ranges.each_overlapping(self, low: Int, high: Int, visit: fn(Size)) {
  for number, group in @groups {
    var found: u64 = 0
    for k in 0..group_size {
      found |= if (group.lows[k] <= high) & (low <= group.highs[k]) { u64(1) << k } else { 0 }
    }

    while found != 0 {
      visit(number * group_size + masks.first_set_bit(found))
      found = masks.clear_first_set_bit(found)
    }
  }
}
