// Gives the same calls to the reader and to its plain version, and compares all that a caller sees.
import random
import readahead { DiskSettings, Reader, Settings, SimulatedDisk }
import ./helpers { file_of, read }
import ./plain { PlainReader }

type Pair { reader: Reader, plain: PlainReader, requests_seen: Size = 0 }

fn Pair.new(file_size: Size, settings: Settings, timing: DiskSettings) -> Pair {
  disk = SimulatedDisk.new(file_of(file_size), DiskSettings { ..timing, keeps_log: true })
  Pair { reader: Reader.new(disk, settings), plain: PlainReader.new(file_size, settings, timing) }
}

// The read has to start inside the file.
fn Pair.step(edit self, at: Size, size: Size, pause: Duration) {
  got = @plain.read(at, size)
  read(edit @reader, at, got)
  @reader.pass_time(pause)
  @plain.pass_time(pause)
  @compare()
}

fn Pair.will_read(edit self, at: Size, size: Size) {
  expect @reader.will_read(at, size) == @plain.will_read(at, size)
  @compare()
}

fn Pair.compare(edit self) {
  expect @reader.disk.log[@requests_seen..] == @plain.log[@requests_seen..]
  expect @reader.disk.now == @plain.now and @reader.counts == @plain.counts
  expect @reader.streams() == @plain.streams()
  @requests_seen = @plain.log.size
}

data Cursor { at: Int, jump: Int, size: Size, is_paged: Bool, varies: Bool, header: Size }

fn new_cursor(edit rng: random.Rng, file_size: Size, block_size: Size) -> Cursor {
  size = 1 + rng.below(if rng.chance(0.15) { 5 * block_size } else { block_size.ceil_div(2) })
  is_paged = rng.chance(0.25)
  distance = if is_paged {
    rng.between(2, 6) * block_size
  } else if rng.chance(0.6) {
    size
  } else {
    1 + rng.below(4 * block_size)
  }

  Cursor {
    at: rng.below(file_size),
    jump: if rng.chance(0.5) { distance } else { -distance },
    size,
    is_paged,
    varies: rng.chance(0.3),
    header: if rng.chance(0.3) { rng.between(1, size) } else { 0 },
  }
}

// The start and size of each read that a record takes.
fn pieces_of(edit rng: random.Rng, at: Int, size: Int, header: Int) -> List<(Int, Int)> {
  if header == 0 { return [(at, size)] }
  if size <= header or size % 2 == 0 { return [(at, header), (at, size)] }
  if size <= 2 * header or rng.chance(0.5) { return [(at, header), (at + header, size - header)] }
  [(at, header), (at + header, header), (at + 2 * header, size - 2 * header)]
}

// Cursors take turns at random. In a small file they often cross, and share blocks.
test "any workload gets the plain version's answers" (seed: u32) {
  var rng = random.new(seed)
  settings = Settings {
    block_size: 1 << rng.below(11),
    buffers: 1 + rng.below(if rng.chance(0.3) { 8 } else { 48 }),
    max_streams: 1 + rng.below(if rng.chance(0.7) { 4 } else { 20 }),
    max_window: rng.below(12),
    max_request: each(1, rng.between(2, 14)),
  }

  timing = DiskSettings { jitter: rng.below(2) * 3ms, depth: 1 + rng.below(10), seed }
  block_size = settings.block_size
  file_size = 1 + rng.below(block_size * if rng.chance(0.5) { 40 } else { 400 })
  var pair = Pair.new(file_size, settings, timing)
  var cursors = List.filled_by(
    1 + rng.below(settings.max_streams + 2),
    _ => new_cursor(edit rng, file_size, block_size),
  )

  var unread = List<(Int, Int)>()
  announces = each(false, true)
  longest_pause = 1 + rng.below(if rng.chance(0.5) { 200 } else { 4000 })
  for _ in 0..200 {
    edit cursor = cursors[rng.below(cursors.size)]
    cursor.at += cursor.jump * if rng.chance(0.1) { rng.below(4) } else { 1 }
    if rng.chance(0.01) { cursor.jump *= 2 }
    if rng.chance(0.03) and cursor.jump.abs() >= 3 { cursor.jump /= rng.between(2, 3) }
    if not 0 <= cursor.at < file_size or rng.chance(0.02) {
      cursor = new_cursor(edit rng, file_size, block_size)
    }

    if cursor.is_paged and rng.chance(0.5) {
      cursor.at = min(cursor.at - cursor.at % block_size + rng.below(block_size), file_size - 1)
    }

    // A range is either a few steps ahead of a cursor, or anywhere.
    while announces and rng.chance(0.3) {
      ahead = max(cursor.at + rng.below(4) * cursor.jump, 0)
      size = if rng.chance(0.7) { cursor.size } else { rng.below(60 * block_size) }
      pair.will_read(if rng.chance(0.7) { ahead } else { rng.below(file_size + 4) }, size)
    }

    at = if rng.chance(0.05) { rng.below(file_size) } else { cursor.at }
    size = if cursor.varies {
      rng.between(1, 1 + (cursor.size >> rng.below(3)))
    } else {
      cursor.size
    }

    // Now and then another cursor's read comes between a header and its rest.
    pieces = pieces_of(edit rng, at, size, cursor.header)
    unread.insert(0, pieces[0])
    unread.extend(pieces[1..])
    left = Int(pieces.size > 1 and rng.chance(0.2))
    while unread.size > left {
      (start, length) = unread.remove(0)
      if start < file_size { pair.step(start, length, rng.below(longest_pause) * 1us) }
    }
  }
}

// The columns are often evenly spaced in blocks, or neighbors. Now and then a read strays, or the
// offsets wrap.
test "any table gets the plain version's answers" (seed: u32) {
  var rng = random.new(seed)
  block_size = 1 << rng.between(2, 8)
  settings = Settings {
    block_size,
    buffers: rng.between(1, 64),
    max_streams: rng.between(2, 10),
    max_window: rng.between(1, 8),
    max_request: each(1, rng.between(2, 10)),
  }

  (columns, hop, spread) = (rng.between(2, 1 + rng.between(1, 8)), rng.between(1, 4), rng.below(4))
  starts =
    List.filled_by(columns, i => i * hop * block_size + rng.below(1 + spread * block_size / 2))
  sizes = List.filled_by(columns, _ => rng.between(1, 1 + (block_size >> rng.below(6))))
  blocks = columns * hop + rng.below(2) * rng.below(4 * columns)
  (drift, wraps_at) = (rng.below(3), rng.between(1, 4 * block_size))
  var rows = List.filled_by(400 / columns, i => i * blocks * block_size + i * drift % wraps_at)
  file_size = rows[rows.size - 1] + (blocks + 8) * block_size
  if rng.chance(0.3) { rows.reverse() }

  var pair = Pair.new(file_size, settings, DiskSettings {})
  for row in rows {
    for i, start in starts { pair.step(row + start, sizes[i], rng.below(3000) * 1us) }
    if rng.chance(0.005) { pair.step(rng.below(file_size), 1, 1ms) }
  }
}

test "a merge of more runs than fit in one word of bits gets the plain version's answers" {
  settings = Settings { block_size: 16, buffers: 200, max_streams: 70, max_request: each(1, 4) }
  var pair = Pair.new(70 * 1000, settings, DiskSettings {}), rng = random.new(1)
  var positions = List.filled_by(70, run => run * 1000)
  for _ in 0..800 {
    edit at = positions[rng.below(positions.size)]
    size = rng.between(1, 12)
    pair.step(at, size, rng.between(1, 200) * 1us)
    at += size
  }

  expect pair.reader.streams().size > 64
}

test "short runs and lookups get the plain version's answers, with the default buffers and windows" {
  settings = Settings { max_request: each(1, 16) }
  var pair = Pair.new(16 << 20, settings, DiskSettings {}), rng = random.new(1)
  for _ in 0..80 {
    start = rng.below(15 << 20)
    length = if rng.chance(0.5) { 1 } else { rng.between(2, 32) * 4096 }
    for at in start..start + length by 2000 { pair.step(at, 2000, rng.between(1, 800) * 1us) }
  }

  expect pair.reader.counts.bytes_in_vain > 0
}
