type Slot = Int where 0 <= it < 20

test "the overlapping slots are those that a search finds" (
  sets: List<(Slot, i8, u8)>,
  low: u8,
  length: u8,
) {
  var ranges = Ranges.new(), plain = Map<Int, (Int, Int)>(), found = List<Int>()
  for (slot, start, size) in sets {
    ranges.set(slot, start, Int(start) + size)
    plain[slot] = (start, Int(start) + size)
  }

  high = Int(low) + length
  for slot in ranges.overlapping(low, high) { found.push(slot) }
  expect found == plain.filter((_, ends) => ends.0 <= high and low <= ends.1).keys().sorted()
}

test "extending a range keeps what it had" {
  var ranges = Ranges.new(), found = List<Int>()
  ranges.set(9, 10, 12)
  ranges.extend(9, to: 15)
  ranges.extend(9, to: 8)
  for block in 0..20 {
    for _ in ranges.overlapping(block, block) { found.push(block) }
  }

  expect found == [8, 9, 10, 11, 12, 13, 14, 15]
}
