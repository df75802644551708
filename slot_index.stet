// A fixed number of slots that each hold a value, with a hash table that finds which has a key. Its
// chains run through the slots themselves, so it never allocates once it's made.

const no_slot = -1

data Slot<T: Plain> { key: Int = 0, next: Int = no_slot, value: T }

internal type SlotIndex<T: Plain> { heads: List<Int>, slots: List<Slot<T>>, shift: Int }
  where 1 <= shift <= 63

// No slot is in the index at first. It has at least `chains` chains.
internal fn SlotIndex.new(slots: Size, chains: Size, value_at: fn(Size) -> T) -> SlotIndex<T> {
  bits = max(chains - 1, 1).bit_width()
  SlotIndex {
    heads: List.filled(1 << bits, no_slot),
    slots: List.filled_by(slots, slot => Slot { value: value_at(slot) }),
    shift: 64 - bits,
  }
}

internal fn SlotIndex.size(self) -> Size { @slots.size }

internal fn SlotIndex.at(self, slot: Int) -> edit T { @slots[slot].value }

// The key that the slot was last added with.
internal fn SlotIndex.key_of(self, slot: Int) -> Int { @slots[slot].key }

// If several slots have the key, this finds the one that was added last.
internal fn SlotIndex.find(self, key: Int) -> Size? {
  var slot = @heads[@chain_of(key)]
  while slot != no_slot {
    if @slots[slot].key == key { return slot }
    slot = @slots[slot].next
  }

  none
}

// If this is false, no slot has the key.
internal fn SlotIndex.may_have(self, key: Int) -> Bool { @heads[@chain_of(key)] != no_slot }

// The slot must not be in the index already.
internal fn SlotIndex.add(edit self, slot: Size, key: Int) {
  chain = @chain_of(key)
  @slots[slot].key = key
  @slots[slot].next = replace(edit @heads[chain], slot)
}

// The slot must be in the index.
internal fn SlotIndex.remove(edit self, slot: Size) {
  next = @slots[slot].next
  chain = @chain_of(@slots[slot].key)
  var before = @heads[chain]
  if before == slot {
    @heads[chain] = next
    return
  }

  while @slots[before].next != slot { before = @slots[before].next }
  @slots[before].next = next
}

// Multiplying by the golden ratio spreads out keys that are evenly spaced, as a stride's are.
fn SlotIndex.chain_of(self, key: Int) -> Int {
  Int((u64.wrap(key) *% 0x9e37_79b9_7f4a_7c15) >> @shift)
}
