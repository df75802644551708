type Number = Int where 0 <= it < 6

test "the index finds what a search of the slots finds" (steps: List<(Number, i8)>) {
  var index = SlotIndex.new(6, chains: 8, slot => slot), newest_last = List<(Int, Int)>()
  for (slot, key) in steps {
    if newest_last.find_where(entry => entry.0 == slot) is some(at) {
      index.remove(slot)
      _ = newest_last.remove(at)
    } else {
      index.add(slot, key)
      newest_last.push((slot, key))
    }

    for (_, sought) in steps {
      expected = newest_last.last_where(entry => entry.1 == sought).map(entry => entry.0)
      expect index.find(sought).map(found => Int(found)) == expected
    }
  }
}

test "a slot can be removed from anywhere in a chain" {
  var index = SlotIndex.new(3, chains: 16, slot => slot)
  keys = List.filled_by(500, key => key).filter(key => chain_of(key, index.shift) == 0)
  for slot in 0..3 { index.add(slot, keys[slot]) }
  removed = each(0..3)
  index.remove(removed)
  for slot in 0..3 {
    expect index.find(keys[slot]) == if slot == removed { none } else { slot }
  }
}
