// Requests that cover several blocks.
import readahead { DiskSettings, Reader, Settings, SimulatedDisk }
import ./helpers { file_of, read }

const file_size = 16 << 20
const unguessed = Settings { max_request: 16, max_window: 0 }

fn logging_reader(settings: Settings, depth: Size = 8, size: Size = file_size) -> Reader {
  Reader.new(SimulatedDisk.new(file_of(size), DiskSettings { depth, keeps_log: true }), settings)
}

// The size and offset of each request so far, all of which have to be real.
fn real_requests(reader: Reader) -> List<(Int, Int)> {
  expect reader.counts.requests == reader.disk.log.size
  expect reader.disk.log.all(request => request.purpose is :real)
  reader.disk.log.map(request => (Int(request.size), Int(request.offset)))
}

test "a long read is sent in requests as large as the setting allows" {
  var reader = logging_reader(unguessed, depth: 1)
  read(edit reader, 0, 163_840)
  expect real_requests(reader) == [(65_536, 0), (65_536, 65_536), (32_768, 131_072)]
  expect reader.counts.waits == 1 and reader.counts.time_waited == 3820us
}

test "by default it's sent a block at a time" {
  var reader = logging_reader(Settings { max_window: 0 }, depth: 1)
  read(edit reader, 0, 163_840)
  expect real_requests(reader).size == 40 and reader.counts.time_waited == 40_840us
}

test "a real request stops at a block that's in a buffer" {
  var reader = logging_reader(unguessed)
  read(edit reader, 20_480, 1)
  waited = reader.counts.time_waited
  read(edit reader, 0, 49_152)
  expect real_requests(reader) == [(4096, 20_480), (20_480, 0), (24_576, 24_576)]
  expect reader.disk.log[1].sent_at == reader.disk.log[2].sent_at
  expect reader.counts.time_waited - waited == 1123us and reader.counts.bytes_fetched == 49_152
}

test "the buffers that one arrival frees all go to the next request" {
  var reader = logging_reader(Settings { ..unguessed, buffers: 4 }, size: 38_000)
  var into = List.filled(40_000, u8(0))
  expect reader.read(100, edit into) == 37_900 and into[..37_900] == reader.disk.contents[100..]
  expect real_requests(reader) == [(16_384, 0), (16_384, 16_384), (5232, 32_768)]
  log = reader.disk.log
  expect log[1].sent_at == log[0].done_at and log[2].sent_at == log[1].done_at
  expect reader.counts.time_waited == 3191us
}
