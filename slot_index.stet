// A hash table that finds which of a fixed number of slots has a key. Its chains run through the
// slots themselves, so it never allocates once it's made.

const no_slot = -1

data Link { key: Int, next: Int }

internal type SlotIndex { heads: List<Int>, links: List<Link>, shift: Int }

internal fn SlotIndex.new(slots: Size) -> SlotIndex {
  // At most a quarter of the chains are in use, so a search for an absent key usually ends at once.
  bits = slots.bit_width() + 2
  SlotIndex {
    heads: List.filled(1 << bits, no_slot),
    links: List.filled(slots, Link { key: 0, next: no_slot }),
    shift: 64 - bits,
  }
}

// If several slots have the key, this finds the one that was added last.
internal fn SlotIndex.find(self, key: Int) -> Size? {
  var slot = @heads[@chain_of(key)]
  while slot != no_slot {
    link = @links[slot]
    if link.key == key { return slot }
    slot = link.next
  }

  none
}

// The slot must not be in the index already.
internal fn SlotIndex.add(edit self, slot: Size, key: Int) {
  chain = @chain_of(key)
  @links[slot] = Link { key, next: @heads[chain] }
  @heads[chain] = slot
}

// The slot must be in the index.
internal fn SlotIndex.remove(edit self, slot: Size) {
  link = @links[slot]
  chain = @chain_of(link.key)
  var before = @heads[chain]
  if before == slot {
    @heads[chain] = link.next
    return
  }

  while @links[before].next != slot { before = @links[before].next }
  @links[before].next = link.next
}

// Multiplying by the golden ratio spreads out keys that are evenly spaced, as a stride's are.
fn SlotIndex.chain_of(self, key: Int) -> Int {
  Int((u64.wrap(key) *% 0x9e37_79b9_7f4a_7c15) >> @shift)
}
