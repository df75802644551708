// Records at a jump that's regular in bytes, whose lengths differ.
import readahead { Positive, Reader, Settings }
import ./helpers { large_reader, run_of, scattered, waits_for }

data Record { at: Int, size: Size }

// With a negative jump, they're in order from the last in the file to the first.
fn records_of(jump: Int, sizes: [Size]) -> List<Record> {
  starts = run_of(max((1 - sizes.size) * jump, 0), jump, sizes.size)
  List.filled_by(sizes.size, n => Record { at: starts[n], size: sizes[n] })
}

fn reader_with(max_request: Positive) -> Reader {
  large_reader(Settings { max_request }, size: 128 << 20)
}

// Pauses for 2 ms after each read, and returns how many had to wait.
fn read_records(edit reader: Reader, records: [Record]) -> Int {
  var waits = 0
  for Record { at, size } in records { waits += waits_for(edit reader, [at], size) }
  waits
}

test "records that differ in length seldom wait" {
  (jump, limit) = each((65_536, 16_000), (10_000, 4000), (-65_536, 16_000))
  records = records_of(jump, scattered(2000).map(x => Size(1 + x % limit)))
  var reader = reader_with(each(1, 16))
  _ = read_records(edit reader, records[..1000])
  expect read_records(edit reader, records[1000..]) <= 50
}

test "records of two lengths in turn stop waiting" {
  records = records_of(65_536, List.filled_by(2000, n => Size(if n % 2 == 0 { 100 } else { 5000 })))
  var reader = reader_with(each(1, 16))
  _ = read_records(edit reader, records[..100])
  expect read_records(edit reader, records[100..]) == 0
}

test "one long record among short ones costs little" {
  sizes = List.filled_by(2000, n => Size(if n == 200 { 16_000 } else { 100 }))
  var reader = reader_with(each(1, 16))
  expect read_records(edit reader, records_of(65_536, sizes)) <= 10
  expect reader.close().bytes_in_vain <= 1 << 20
}

test "long records that are rare wait, and the others aren't guessed to be as long" {
  sizes = List.filled_by(2000, n => Size(if n % 16 == 15 { 32_768 } else { 100 }))
  var reader = reader_with(each(1, 16))
  expect read_records(edit reader, records_of(65_536, sizes)) <= 200
  counts = reader.close()
  expect counts.bytes_in_vain <= counts.bytes_used
}
