test "a reader whose counts are full goes on reading, and its counts still add up" {
  file = List.filled_by(400, i => u8.wrap(i))
  var reader = Reader.new(SimulatedDisk.new(file), Settings { block_size: 4 }), into = [u8(0); 4]
  nearly = full_count - 6
  reader.counts = Counts {
    reads: nearly,
    bytes_read: nearly,
    waits: full_count - 1,
    bytes_fetched: nearly,
    bytes_guessed: nearly,
    bytes_used: nearly,
    requests: nearly,
  }

  for at in 0..400 by 4 {
    expect reader.read(at, edit into) == 4 and into == file[at..at + 4]
    expect 0 <= reader.counts.bytes_pending() <= 6
    reader.pass_time(1s)
  }

  // It still guesses, so only the first two reads waited.
  expect reader.counts.time_waited == 2 * 1001us
  expect reader.counts.requests == full_count
  Counts { reads, bytes_read, waits, bytes_fetched, bytes_guessed, bytes_used, .. } = reader.close()
  expect [reads, bytes_read, waits, bytes_fetched, bytes_guessed, bytes_used] == [full_count; 6]
}
