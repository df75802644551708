type Score = Size where it < 4

test "the winner is the first slot with the lowest score" (size: u8, sets: List<(u8, Score?)>) {
  slots = size % 20 + 1
  var tournament = Tournament.new(slots), scores = List.filled(slots, 99)
  expect tournament.winner() is none
  for (slot, score) in sets {
    tournament.set(slot % slots, score.map(number => Size(number)))
    scores[slot % slots] = score else 99
    lowest = scores.min() else 99
    expect tournament.winner() == if lowest == 99 { none } else { scores.find(lowest) }
  }
}
