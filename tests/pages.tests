// Reads that are evenly spaced in blocks, but not in bytes.
import ./helpers { large_reader, waits_for }

test "a record from every tenth block is fetched ahead, whatever its offset" {
  var reader = large_reader(), starts = List.filled_by(1000, i => i * 40_960 + 37 * i * i % 4000)
  jump = each(40_960, -40_960)
  if jump < 0 { starts.reverse() }
  expect waits_for(edit reader, starts, 64) <= 8
  expect reader.streams().any(stream => stream.pattern == :strided(jump))
}
