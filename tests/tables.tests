// Tables that are read row by row, on the default settings and disk.
import readahead { Reader, SimulatedDisk }
import ./helpers { read, run_of }

const page = 4096

// One of a row's reads, and how far into the row it starts.
data Cell { offset: Int, size: Size }

// With a negative jump, the rows are read from the bottom up.
data Table { jump: Int, cells: List<Cell>, rows: Size = 400 }

fn table_of(jump: Int, offsets: [Int], size: Size) -> Table {
  Table { jump, cells: offsets.map(offset => Cell { offset, size }) }
}

fn reader_for(table: Table) -> Reader {
  Reader.new(SimulatedDisk.new(List.filled((table.rows + 1) * table.jump.abs(), u8(0))))
}

// Pauses for 2 ms after each read, and returns how many had to wait.
fn read_rows(edit reader: Reader, table: Table, from: Size, to: Size) -> Int {
  before = reader.counts.waits
  top = if table.jump > 0 { 0 } else { (1 - table.rows) * table.jump }
  for row in from..to {
    for cell in table.cells {
      read(edit reader, top + row * table.jump + cell.offset, cell.size)
      reader.pass_time(2ms)
    }
  }

  reader.counts.waits - before
}

// Returns the bytes that were fetched in vain.
fn expect_waits_to_stop(table: Table) -> Int {
  var reader = reader_for(table)
  _ = read_rows(edit reader, table, 0, 100)
  expect read_rows(edit reader, table, 100, table.rows) == 0
  reader.close().bytes_in_vain
}

test "a window of a wide image stops waiting" {
  table = each(
    table_of(102_400, run_of(0, 512, 64), 512),
    table_of(100_000, run_of(0, 4096, 7), 4096),
    table_of(-107_680, run_of(2080, 4096, 8), 1568),
  )

  expect expect_waits_to_stop(table) <= 3 << 20
}

test "columns that are far apart stop waiting" {
  table = each(
    table_of(102_400, run_of(2880, 20_672, 5), 1280),
    table_of(49_152, [2848, 24_704], 2656),
    table_of(155_520, [0, 27_424, 42_400, 69_280, 86_304, 104_928], 128),
  )

  expect expect_waits_to_stop(table) <= 3 << 20
}
