// Streams that change their jump.
import ./helpers { large_reader, run_of, waits_for }

test "a stride that shortens is followed, though seven scans have the other places" {
  (start, old_jump, new_jump) =
    each((0, 16_384, 8192), (0, 81_920, 8192), (0, 24_576, 16_384), (32 << 20, -16_384, -8192))

  var reader = large_reader(), waits = List<Int>()
  strided = run_of(start, old_jump, 100) + run_of(start + 100 * old_jump, new_jump, 2000)
  for round, at in strided {
    scans = run_of((40 << 20) + round * 1024, 3 << 20, 7)
    waits.push(waits_for(edit reader, [at], 64) + waits_for(edit reader, scans, 1024))
  }

  expect waits[100..].sum() <= 20 and waits[1100..].sum() == 0
  patterns = reader.streams().map(stream => stream.pattern)
  expect patterns.count(pattern => pattern is :forward) == 7 and patterns.has(:strided(new_jump))
}

test "a stride that shortens is still one stream" {
  var reader = large_reader()
  _ = waits_for(edit reader, run_of(0, 24_576, 100) + run_of(2_457_600, 8192, 2000), 64)
  open = reader.streams().filter(stream => stream.window > 0)
  expect open.map(stream => stream.pattern) == [:strided(8192)]
}
