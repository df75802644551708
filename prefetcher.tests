test "it works through each block a piece at a time" {
  var prefetcher = Prefetcher.new(4 * piece_size), places = List<(Int, Int)>()
  for _ in 0..2 { prefetcher.add(from: 0, to: 0) }
  for _ in 0..9 {
    prefetcher.step([], [])
    places.push((prefetcher.current, prefetcher.position / piece_size))
  }

  expect places == [(0, 1), (0, 2), (0, 3), (1, 0), (1, 1), (1, 2), (1, 3), (2, 0), (2, 0)]
}

test "it gives up on a transfer that has ended" {
  var prefetcher = Prefetcher.new(4 * piece_size)
  for _ in 0..2 { prefetcher.add(from: 0, to: 0) }
  prefetcher.step([], [])
  prefetcher.end_one()
  expect prefetcher.current == 1 and prefetcher.position == 0
}

test "it leaves small blocks alone" {
  var prefetcher = Prefetcher.new(16)
  prefetcher.add(from: 0, to: 0)
  prefetcher.step([], [])
  prefetcher.end_one()
  expect prefetcher.current == 0 and prefetcher.added == 0
}
