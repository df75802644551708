// The numbers that README.md gives for its example.
import readahead { Reader, SimulatedDisk }
import ./helpers { run_of, waits_for }

test "README.md's example, whose jump is regular only in bytes, prints what it says" {
  var reader = Reader.new(SimulatedDisk.new(List.filled_by(1 << 20, i => u8.wrap(i))))
  _ = waits_for(edit reader, run_of(0, 10_000, 105), 512)
  counts = reader.close()
  expect (counts.waits, counts.waits_avoided, counts.bytes_in_vain) == (3, 102, 0)
}
