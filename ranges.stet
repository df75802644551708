// Numbered slots, each with a range of blocks. It finds those that overlap another range,
// without a branch for each slot.
import masks

// The slots are compared a group at a time, as one or two vectors.
const group_size = 8

// A slot that hasn't been set overlaps nothing.
data Group {
  lows: [Int; group_size] = [Int.max_value(); group_size],
  highs: [Int; group_size] = [Int.min_value(); group_size],
}

internal type Ranges { groups: List<Group> = [] }

internal spec fn Ranges.low_of(self, slot: Int) -> Int {
  if 0 <= slot < group_size * @groups.size {
    @groups[slot / group_size].lows[slot % group_size]
  } else {
    Int.max_value()
  }
}

internal spec fn Ranges.high_of(self, slot: Int) -> Int {
  if 0 <= slot < group_size * @groups.size {
    @groups[slot / group_size].highs[slot % group_size]
  } else {
    Int.min_value()
  }
}

internal spec fn Ranges.is_set(self, slot: Int) -> Bool { @low_of(slot) < Int.max_value() }

internal spec fn Ranges.overlaps(self, slot: Int, low: Int, high: Int) -> Bool {
  @low_of(slot) <= high and low <= @high_of(slot)
}

internal spec fn Ranges.differs_only_at(self, before: Ranges, changed: Int) -> Bool {
  every slot: Size {
    slot == changed
      or (@low_of(slot) == before.low_of(slot) and @high_of(slot) == before.high_of(slot))
  }
}

internal fn Ranges.new() -> Ranges {
  claim every slot: Size { not result.is_set(slot) }

  Ranges {}
}

// Both ends are included.
internal fn Ranges.set(edit self, slot: Size, low: Int, high: Int) {
  claim @low_of(slot) == low and @high_of(slot) == high and @differs_only_at(old self, slot)

  if slot / group_size >= @groups.size { @groups.grow_to(slot / group_size + 1, Group {}) }
  edit group = @groups[slot / group_size]
  group.lows[slot % group_size] = low
  group.highs[slot % group_size] = high
}

// Widens a slot's range to take in one more block.
internal fn Ranges.extend(edit self, slot: Size, to: Int) {
  proved require @is_set(slot)
  claim @low_of(slot) == min((old self).low_of(slot), to)
  claim @high_of(slot) == max((old self).high_of(slot), to) and @differs_only_at(old self, slot)

  edit group = @groups[slot / group_size]
  group.lows[slot % group_size] = min(group.lows[slot % group_size], to)
  group.highs[slot % group_size] = max(group.highs[slot % group_size], to)
}

// Yields the slots in order.
internal inline fn Ranges.overlapping(self, low: Int, high: Int) -> Overlaps {
  proved require high < Int.max_value()
  claim every slot: Size { result.has(slot) == @overlaps(slot, low, high) }

  Overlaps { ranges: self, low, high }
}

internal type Overlaps {
  ranges: read Ranges,
  low: Int,
  high: Int,
  groups_done: Size = 0,

  // A bit for each slot of the last of those groups that's still to come.
  found: u64 = 0,
}
  claim @high < Int.max_value() and @groups_done <= @ranges.groups.size
  claim @found < 1 << group_size and (@found == 0 or @groups_done > 0)

// Whether the slot is still to come.
internal spec fn Overlaps.has(self, slot: Int) -> Bool {
  if slot >= group_size * @groups_done {
    @ranges.overlaps(slot, @low, @high)
  } else {
    has_bit(@found, slot - group_size * (@groups_done - 1))
  }
}

// Each slot that's yielded lowers this, which is why a loop over them ends. `stet add` only sees
// that, and spares users a warning, if this is ordinary code and the loop is a `while`.
internal fn Overlaps.work_left(self) -> i128 {
  i128((1 << 56) - @groups_done) * (1 << 64) + i128(@found)
}

pub Overlaps is Iterator {
  inline fn next(edit self) -> Size? {
    claim result is none or 0 <= @work_left() < (old self).work_left()
    claim if result is some(slot) { (old self).has(slot) }
    claim every slot: Size { (old self).has(slot) == (@has(slot) or result == slot) }
    claim if result is none {
      every slot: Size { not @has(slot) }
    }

    while @found == 0 {
      if @groups_done >= @ranges.groups.size { return none }
      @found = @ranges.groups[@groups_done].overlaps(@low, @high)
      @groups_done += 1
    }

    slot = (@groups_done - 1) * group_size + masks.first_set_bit(@found)
    @found = masks.clear_first_set_bit(@found)
    slot
  }
}

// Returns a bit for each slot.
inline fn Group.overlaps(self, low: Int, high: Int) -> u64 {
  claim result < 1 << group_size
  claim every k in 0..group_size {
    has_bit(result, k) == (@lows[k] <= high and low <= @highs[k])
  }

  var found: u64 = 0
  for k in 0..group_size {
    found |= if (@lows[k] <= high) & (low <= @highs[k]) { u64(1) << k } else { 0 }
  }

  found
}
