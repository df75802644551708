import readahead { Reader, Settings, SimulatedDisk }
import ./helpers { block, file_of, read_slowly, reader_of, run_of }

test "on one pass, the waits avoided are the waits that a reader with no guesses has more" {
  (jump, size) = each((block, block), (-5, 5), (40, 40), (3 * block, 2))
  starts = run_of(500 * block, jump, 100)
  var reader = reader_of(1000)
  var plain = reader_of(1000, Settings { block_size: block, max_window: 0 })
  read_slowly(edit reader, starts, size)
  read_slowly(edit plain, starts, size)
  expect reader.counts.waits <= 3
  expect reader.counts.waits + reader.counts.waits_avoided == plain.counts.waits
}

test "a guess is pending until its buffer is reused, or the reader is closed" {
  var reader = reader_of(100, Settings { block_size: block, buffers: 8 })
  read_slowly(edit reader, run_of(0, block, 3))
  expect reader.counts.bytes_guessed == 4 * block and reader.counts.bytes_used == block
  expect reader.counts.bytes_pending() == 3 * block and reader.counts.bytes_in_vain == 0

  // This skips block 3, and goes on until its buffer is needed.
  read_slowly(edit reader, run_of(4 * block, block, 20))
  expect reader.counts.bytes_in_vain == block and reader.counts.bytes_pending() == 4 * block

  counts = reader.close()
  expect counts.bytes_in_vain == 5 * block and counts.bytes_pending() == 0
}

test "a short last block counts for what it holds" {
  var reader = Reader.new(SimulatedDisk.new(file_of(2 * block + 5)), Settings { block_size: block })
  read_slowly(edit reader, [0, block])
  expect reader.close().bytes_in_vain == 5
}
