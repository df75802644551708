// A fixed number of slots that each hold a value, with a hash table that finds which has a key. Its
// chains run through the slots themselves, so it never allocates once it's made.

const no_slot = -1

data Slot<T: Plain> { key: Int = 0, next: Int = no_slot, value: T }

// For proofs, when each slot was added. It's 0 for one that isn't in the index.
spec data Ages { added_at: List<Int>, latest: Int }

internal type SlotIndex<T: Plain> {
  heads: List<Int>,
  slots: List<Slot<T>>,
  shift: Int,
  ages: ProofOnly<Ages>,
} where 1 <= shift <= 63
  claim @heads.size == 1 << (64 - @shift) and @ages.added_at.size == @slots.size
  claim @ages.latest >= 0 and every age in @ages.added_at { 0 <= age <= @ages.latest }

  // A chain has just the slots whose keys belong there, from the newest to the oldest.
  claim every chain in 0..@heads.size {
    @leads_on(chain, from_age: @ages.latest + 1, to: @heads[chain])
  }
  claim every slot in 0..@slots.size {
    if @has(slot) {
      @leads_on(@chain_at(slot), @ages.added_at[slot], to: @slots[slot].next)
    }
  }
  claim every a in 0..@slots.size {
    every b in 0..@slots.size {
      a == b or not @has(a) or @ages.added_at[a] != @ages.added_at[b]
    }
  }

// Whether the slot is in the index.
internal spec fn SlotIndex.has(self, slot: Int) -> Bool {
  0 <= slot < @slots.size and slot < @ages.added_at.size and @ages.added_at[slot] > 0
}

spec fn SlotIndex.chain_at(self, slot: Int) -> Int {
  require 0 <= slot < @slots.size

  chain_of(@slots[slot].key, @shift)
}

// Whether a link goes to the newest of a chain's slots that's older than from_age, if there is one.
spec fn SlotIndex.leads_on(self, chain: Int, from_age: Int, to: Int) -> Bool {
  (to == no_slot or (@has(to) and @chain_at(to) == chain and @ages.added_at[to] < from_age))
    and every slot in 0..@slots.size {
      if @has(slot) and @chain_at(slot) == chain and @ages.added_at[slot] < from_age {
        to != no_slot and @ages.added_at[slot] <= @ages.added_at[to]
      }
    }
}

// No slot is in the index at first. It has at least `chains` chains.
internal fn SlotIndex.new(slots: Int, chains: Int, value_at: fn(Size) -> T) -> SlotIndex<T> {
  require slots >= 0, 0 <= chains <= 1 << 62
  claim result.size() == slots
  claim every slot in 0..slots {
    not result.has(slot) and identical(result.at(slot), value_at(slot))
  }

  bits = max(chains - 1, 1).bit_width()
  SlotIndex {
    heads: List.filled(1 << bits, no_slot),
    slots: List.filled_by(slots, slot => Slot { value: value_at(slot) }),
    shift: 64 - bits,
    ages: proof_only(Ages { added_at: range_list(0, slots).map(_ => 0), latest: 0 }),
  }
}

internal fn SlotIndex.size(self) -> Size { @slots.size }

internal fn SlotIndex.at(self, slot: Int) -> edit T {
  require 0 <= slot < @slots.size

  @slots[slot].value
}

// The key that the slot was last added with.
internal fn SlotIndex.key_of(self, slot: Int) -> Int {
  proved require 0 <= slot < @size()

  @slots[slot].key
}

// If several slots have the key, this finds the one that was added last.
internal fn SlotIndex.find(self, key: Int) -> Size? {
  claim if result is some(slot) {
    @has(slot) and @key_of(slot) == key
  } else {
    every slot in 0..@size() { not @has(slot) or @key_of(slot) != key }
  }

  var slot = @heads[chain_of(key, @shift)]
  while slot != no_slot {
    invariant slot == no_slot or (@has(slot) and @chain_at(slot) == chain_of(key, @shift))
    invariant every other in 0..@size() {
      if @has(other) and @key_of(other) == key {
        slot != no_slot and @ages.added_at[other] <= @ages.added_at[slot]
      }
    }

    decreases @age_of(slot)

    if @slots[slot].key == key { return slot }
    slot = @slots[slot].next
  }

  none
}

spec fn SlotIndex.age_of(self, slot: Int) -> Int {
  if @has(slot) { @ages.added_at[slot] } else { 0 }
}

// If this is false, no slot has the key.
internal fn SlotIndex.may_have(self, key: Int) -> Bool { @heads[chain_of(key, @shift)] != no_slot }

// Whether the two have the same values, and differ only in how one slot is indexed.
internal spec fn SlotIndex.differs_only_at(self, before: SlotIndex<T>, changed: Int) -> Bool {
  @size() == before.size() and every slot in 0..@size() {
    identical(@at(slot), before.at(slot))
      and (slot == changed
        or (@has(slot) == before.has(slot) and @key_of(slot) == before.key_of(slot)))
  }
}

internal fn SlotIndex.add(edit self, slot: Size, key: Int) {
  proved require slot < @size() and not @has(slot)
  claim @has(slot) and @key_of(slot) == key and @differs_only_at(old self, slot)

  chain = chain_of(key, @shift)
  @slots[slot].key = key
  @slots[slot].next = replace(edit @heads[chain], slot)
  @ages = proof_only(
    Ages { added_at: @ages.added_at.with_item_at(slot, @ages.latest + 1), latest: @ages.latest + 1 }
  )
}

internal fn SlotIndex.remove(edit self, slot: Size) {
  proved require @has(slot)
  claim not @has(slot) and @differs_only_at(old self, slot)

  next = @slots[slot].next
  chain = chain_of(@slots[slot].key, @shift)
  var before = @heads[chain]
  if before == slot {
    @heads[chain] = next
  } else {
    while @slots[before].next != slot {
      invariant @has(before) and @chain_at(before) == chain and @age_of(before) > @age_of(slot)
      decreases @age_of(before)

      before = @slots[before].next
    }

    @slots[before].next = next
  }

  @ages = proof_only(Ages { ..@ages, added_at: @ages.added_at.with_item_at(slot, 0) })
}

// Multiplying by the golden ratio spreads out keys that are evenly spaced, as a stride's are.
fn chain_of(key: Int, shift: Int) -> Int {
  require 1 <= shift <= 63
  claim 0 <= result < 1 << (64 - shift)

  Int((u64.wrap(key) *% 0x9e37_79b9_7f4a_7c15) >> shift)
}
