test "the hints go through each block a piece at a time" {
  var hints = CacheHints.new(4 * piece_size), reached = List<(Int, Int)>()
  for _ in 0..2 { hints.add(from: 0, to: 0) }
  for _ in 0..9 {
    hints.step([], [])
    reached.push((hints.current, hints.position / piece_size))
  }

  expect reached == [(0, 1), (0, 2), (0, 3), (1, 0), (1, 1), (1, 2), (1, 3), (2, 0), (2, 0)]
}

test "the hints give up on a transfer that has ended" {
  var hints = CacheHints.new(4 * piece_size)
  for _ in 0..2 { hints.add(from: 0, to: 0) }
  hints.step([], [])
  hints.end_one()
  expect hints.current == 1 and hints.position == 0
}

test "small blocks get no hints" {
  var hints = CacheHints.new(16)
  hints.add(from: 0, to: 0)
  hints.step([], [])
  hints.end_one()
  expect hints.current == 0 and hints.added == 0
}
