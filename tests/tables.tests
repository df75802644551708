// Tables that are read row by row, on the default disk, and the default settings apart from
// max_request.
import random
import readahead { Pattern, Positive, Reader, Settings, SimulatedDisk }
import ./helpers {
  Read, interleaved, large_reader, late_waits_for, late_waits_for_reads, request_limit, run_of,
  waits_for, waits_for_reads,
}

const page = 4096

// One of a row's reads, and how far into the row it starts.
data Cell { offset: Int, size: Size }

// With a negative jump, the rows are read from the bottom up.
data Table { jump: Int, cells: List<Cell>, rows: Size = 400 }

fn table_of(jump: Int, offsets: [Int], size: Size) -> Table {
  Table { jump, cells: offsets.map(offset => Cell { offset, size }) }
}

// Its columns are evenly spaced, from one row to the next too.
fn steady_table(first: Int, gap: Int, sizes: [Size]) -> Table {
  cells = List.filled_by(sizes.size, i => Cell { offset: first + i * gap, size: sizes[i] })
  Table { jump: sizes.size * gap, cells }
}

fn reader_for_table(table: Table, max_request: Positive) -> Reader {
  file = List.filled((table.rows + 1) * table.jump.abs(), u8(0))
  Reader.new(SimulatedDisk.new(file), Settings { max_request })
}

fn Table.read_of(self, row: Size, cell: Cell) -> Read {
  top = if @jump > 0 { 0 } else { (1 - @rows) * @jump }
  Read { at: top + row * @jump + cell.offset, size: cell.size }
}

fn Table.first_rows(self, count: Size) -> List<Read> {
  run_of(0, 1, count).flat_map(row => @cells.map(cell => @read_of(row, cell)))
}

// Reads the whole table, and returns how many reads waited after the first 100 rows.
fn late_waits_for_table(edit reader: Reader, table: Table) -> Int {
  late_waits_for_reads(edit reader, table.first_rows(table.rows), warm_up: 100 * table.cells.size)
}

// Returns the bytes that were fetched in vain.
fn expect_waits_to_stop(table: Table, max_request: Positive) -> Int {
  var reader = reader_for_table(table, max_request)
  expect late_waits_for_table(edit reader, table) == 0
  reader.close().bytes_in_vain
}

test "a window of a wide image stops waiting" {
  table = each(
    table_of(102_400, run_of(0, 512, 64), 512),
    table_of(100_000, run_of(0, 4096, 7), 4096),
    table_of(-107_680, run_of(2080, 4096, 8), 1568),
  )

  expect expect_waits_to_stop(table, each(1, 16)) <= 3 << 20
}

test "columns that are far apart stop waiting" {
  table = each(
    table_of(102_400, run_of(2880, 20_672, 5), 1280),
    table_of(49_152, [2848, 24_704], 2656),
    table_of(155_520, [0, 27_424, 42_400, 69_280, 86_304, 104_928], 128),
  )

  expect expect_waits_to_stop(table, each(1, 16)) <= 3 << 20
}

// In some rows, the first column runs over into the block that has all of the second.
test "a narrow column one block after a wide one stops waiting" {
  (jump, first) = each((100_000, 0), (-100_000, 0), (25 * page + 5, 3000))
  cells: List<Cell> = [Cell { offset: first, size: 2000 }, Cell { offset: first + page, size: 64 }]
  expect expect_waits_to_stop(Table { jump, cells }, each(1, 16)) <= 128 * page
}

test "columns that are almost evenly spaced stop waiting" {
  table = each(
    table_of(102_410, [4032, 24_514, 44_996, 65_479, 85_961], 16),
    table_of(81_940, [4034, 20_422, 36_809, 53_196, 69_586], 67),
    table_of(65_568, [4032, 20_425, 36_816, 53_208], 67),
  )

  expect expect_waits_to_stop(Table { ..table, rows: 600 }, each(1, 16)) <= 128 * page
}

// How a table's columns lie. The first four have three or more blocks between their starts.
type Layout = scattered | on_a_grid | even_in_bytes | even_in_blocks | neighbors | whole_blocks

fn any_size(edit rng: random.Rng) -> Size {
  [1, page, rng.between(1, 200), rng.between(1, page), rng.between(1, page)][rng.below(5)]
}

// How far a jump is from a whole number of blocks. If it's only a few bytes, the reads may not
// start or stop running over until late.
fn any_drift(edit rng: random.Rng) -> Int {
  [0, rng.between(-8, 8), rng.between(-8, 8), rng.below(page)][rng.below(4)]
}

// Where each column starts, and then where the first starts in the next row.
fn any_starts(edit rng: random.Rng, layout: Layout, columns: Size) -> List<Int> {
  (first, hop, drift) = (rng.below(page), rng.between(4, 6) * page, any_drift(edit rng))
  var starts = match layout {
    :scattered => run_of(0, 1, columns + 1).map(i => i * (hop + page) + rng.below(hop - 2 * page))
    :on_a_grid => {
      skipped = rng.between(1, columns)
      run_of(0, 1, columns + 1).map(i => first + (i + 2 * Int(i >= skipped)) * (hop + drift))
    }
    :even_in_bytes => run_of(first, hop + drift, columns + 1)
    :even_in_blocks => run_of(0, hop, columns + 1).map(at => at + rng.below(first + 1))
    :neighbors => run_of(first, page, columns + 1)
    :whole_blocks => run_of(0, page, columns + 1)
  }

  gap = (2 * columns + rng.below(1 + rng.below(12))) * page
  match layout {
    :even_in_blocks => starts[columns] = starts[0] + columns * hop + drift
    :neighbors => starts[columns] += gap + drift.floor_mod(page)
    :whole_blocks => starts[columns] += gap
    else => {}
  }

  starts
}

fn any_table(edit rng: random.Rng, rows: Size) -> Table {
  (layout, columns) = (Layout.all[rng.below(6)], rng.between(2, 8))
  starts = any_starts(edit rng, layout, columns)
  (size, has_one_size) = (any_size(edit rng), rng.chance(0.4))
  var cells = List<Cell>()
  for offset in starts[..columns] {
    if layout is :whole_blocks {
      cut = rng.between(1, page - 1)
      cells.extend([Cell { offset, size: cut }, Cell { offset: offset + cut, size: page - cut }])
    } else {
      cells.push(Cell { offset, size: if has_one_size { size } else { any_size(edit rng) } })
    }
  }

  jump = starts[columns] - starts[0]
  Table { jump: if rng.chance(0.5) { jump } else { -jump }, cells, rows }
}

// A row's gaps have at least four blocks, so fetching them would waste far more than is allowed.
test "any table that fits the rule stops waiting, and its gaps aren't fetched" (seed: u32) {
  var rng = random.new(seed)
  expect expect_waits_to_stop(any_table(edit rng, rows: 300), request_limit(seed)) <= 128 * page
}

// Parts of a row look like a stride in bytes, and the whole table like one in blocks, except where
// its offsets drift over the edge of a block. That happens while it's being learned, or long after.
fn any_almost_even_table(edit rng: random.Rng) -> Table {
  (columns, drift) = (rng.between(2, 8), rng.between(1, 8) * if rng.chance(0.5) { 1 } else { -1 })
  (gap, edge) = (rng.between(4, 6) * page + drift, if rng.chance(0.8) { 32 } else { 400 })
  offsets = run_of(page - drift * rng.below(edge), gap, columns)
    .map(at => at + if rng.chance(0.4) { rng.between(-3, 3) } else { 0 })
  Table { ..table_of(columns * gap, offsets, rng.between(1, 100)), rows: 200 }
}

test "any table whose columns are within a few bytes of evenly spaced stops waiting" (seed: u32) {
  var rng = random.new(seed)
  expect expect_waits_to_stop(any_almost_even_table(edit rng), request_limit(seed)) <= 128 * page
}

test "any table that follows another in the same file stops waiting" (seed: u32) {
  var rng = random.new(seed)
  (first, table) = (any_table(edit rng, rows: 150), any_table(edit rng, rows: 150))
  var reader = reader_for_table(
    if first.jump.abs() > table.jump.abs() { first } else { table },
    request_limit(seed),
  )
  _ = waits_for_reads(edit reader, first.first_rows(rng.below(first.rows)))
  expect late_waits_for_table(edit reader, table) == 0
}

// The ranges are either the table's own, two rows on, or anywhere.
fn expect_waits_to_stop_with_will_read(seed: u32) {
  var rng = random.new(seed)
  table = any_table(edit rng, rows: 150)
  var reader = reader_for_table(table, request_limit(seed))
  strays = rng.chance(0.5)
  for row in 0..table.rows - 2 {
    for cell in table.cells {
      if strays {
        _ = reader.will_read(rng.below(reader.size()), rng.below(300 * page))
      } else {
        _ = reader.will_read(table.read_of(row + 2, cell).at, cell.size)
      }

      expect waits_for_reads(edit reader, [table.read_of(row, cell)]) == 0 or row < 100
    }
  }
}

test "any table with calls of will_read among its rows stops waiting" (seed: u32) {
  expect_waits_to_stop_with_will_read(seed)
}

test "a table stops waiting, though a large range is announced between two pieces of one block" {
  expect_waits_to_stop_with_will_read(644_893_679)
}

// Each of these is one stride in blocks or in bytes until a read runs over, or starts in a new
// block.
test "a table doesn't start waiting again when its offsets have drifted" {
  table = each(
    table_of(10 * page + 1, [3500, 5 * page + 3000], 300),
    table_of(10 * page - 1, [350, 5 * page + 3000], 1),
    table_of(-(12 * page + 2), [3500, 4 * page + 700, 8 * page + 900], 64),
    steady_table(354, 12_289, sizes: [717, 9, 1, 35, 512, 1025, 1025, 882]),
  )

  expect expect_waits_to_stop(table, each(1, 16)) <= 128 * page
}

// The table is one stream until row 294, when it's split into columns.
test "a table doesn't start waiting again where an old stream stopped" {
  table = table_of(24 * page + 1, run_of(3500, 3 * page, 8), 300)
  stop = each(200, 294, 295, 296, 297) * table.jump + table.cells[each(0..8)].offset
  var reader = reader_for_table(table, each(1, 16))
  _ = waits_for(edit reader, run_of(stop + 500_000, -100_000, 6), 1)
  expect late_waits_for_table(edit reader, table) == 0
}

// The scan is on trial, and its window has shut by the time that it takes a read of the table.
test "a table doesn't start waiting again where an old scan takes over a column" {
  table = table_of(122_888, [2308, 25_890, 50_865, 76_036, 100_612], 732)
  var reader = reader_for_table(table, each(1, 16))
  stop = each(130..=132) * table.jump + 100_612 + page
  _ = waits_for(edit reader, [stop + page, stop], 1)
  expect late_waits_for_table(edit reader, table) == 0
}

// Its columns are evenly spaced in blocks, and one starts to run over in a late row. Old streams
// have stopped in the rows around that one.
test "no table that's split late starts waiting again" (seed: u32) {
  var rng = random.new(seed)
  (columns, hop, drift) = (rng.between(2, 8), rng.between(4, 6) * page, rng.between(1, 8))
  (late_row, size) = (rng.between(110, 150), rng.between(1, 1000))
  highest = page - size - late_row * drift
  var offsets = run_of(0, hop, columns).map(at => at + highest - rng.below(2) * rng.below(highest))
  offsets[0] = highest
  table = Table { ..table_of(columns * hop + drift, offsets, size), rows: 200 }

  var reader = reader_for_table(table, request_limit(seed))
  for _ in 0..rng.below(4) {
    stop = (late_row + rng.between(-5, 3)) * table.jump + offsets[rng.below(columns)]
    _ = waits_for(edit reader, run_of(stop + 500_000, -100_000, 6), 1)
  }

  expect late_waits_for_table(edit reader, table) == 0
}

test "a column that's a whole block may be cut differently in each row" {
  var reader = large_reader(), rng = random.new(1), reads = List<Read>()
  for row in 0..200 {
    for start in run_of(row * 25 * page, page, 8) {
      cut = rng.between(1, page - 1)
      reads.extend([Read { at: start, size: cut }, Read { at: start + cut, size: page - cut }])
    }
  }

  expect late_waits_for_reads(edit reader, reads, warm_up: 100 * 16) == 0
}

fn full_window_patterns(reader: Reader) -> List<Pattern> {
  reader.streams().filter(stream => stream.window == 32).map(stream => stream.pattern)
}

// Each looks like a table of four columns, until the offset of one wraps.
test "a jump in blocks whose offsets rise and wrap is still one stream" {
  slope = each(1025, 1026, 1030, 1050, 1022, 1000)
  starts = List.filled_by(3000, i => i * 3 * page + i * slope % page)
  var reader = large_reader()
  expect waits_for(edit reader, starts[..1500], 1) <= 8
  for at in starts[1500..] {
    expect waits_for(edit reader, [at], 1) == 0
    expect full_window_patterns(reader) == [:strided(3 * page)]
  }
}

// Between one wrap and the next, they're the columns of a table.
test "several jumps in blocks whose offsets rise alike stop waiting" (seed: u32) {
  var rng = random.new(seed)
  (streams, slope) =
    (rng.between(2, 4), rng.between(30, 200) * if rng.chance(0.5) { 1 } else { -1 })
  (jump, phase) = (rng.between(12, 16) * page, rng.below(2) * rng.below(page))
  starts = interleaved(
    List.filled_by(
      streams,
      k => List.filled_by(
        600,
        i => k * (k + 3) * 301 * page + i * jump + (k * phase + i * slope).floor_mod(page),
      ),
    )
  )

  var reader = large_reader(Settings { max_request: request_limit(seed) })
  expect late_waits_for(edit reader, starts, 1, warm_up: 300 * streams) == 0
}

test "a stream that's read twice for each read of another isn't split into columns" {
  (even, odd) = (run_of(0, 40_000, 200), run_of(20_000, 40_000, 200))
  var reader = large_reader()
  _ = waits_for(edit reader, interleaved([even, odd, run_of(30 << 20, 40_000, 200)]), 64)
  expect full_window_patterns(reader) == [:strided(20_000), :strided(40_000)]
}
