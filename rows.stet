// Finds out whether the latest moves are the rows of a table. No stream can tell that alone, since
// a row may look like a short scan, and its columns like a stride in bytes or in blocks. A stream
// that goes by those looks keeps guessing wrong, and keeps the columns from getting their own.
import ./history { Sighting }
import ./pattern { stride_in_bytes }
import ./span { Distance, Span }
import ./tally { tally }

const max_columns = 8

// It takes a few of the widest rows, so that a pattern inside one row isn't taken for the table's.
const moves_to_confirm = 4 * max_columns

// Scans that take turns have rows too, but their jump is shorter than this.
const blocks_per_column = 3

// Offsets that rise and then wrap look like a table's for a while, so until this row it's only what
// has happened that counts against a stride in blocks.
const first_row_to_look_ahead = 64

// An old stream may be the one to take a column, and need this many steps to open its window.
const rows_ahead = 3

// A read is in a table with this many columns. The sighting leads to it from the row before.
internal data Column { count: Size, sighting: Sighting }

// The latest of some jumps, and how many in a row have been the same as the one before.
data Streak { jump: Distance = 0, length: Size = 0 }

// Moves of every kind come here, so a branch would often be mispredicted.
inline fn Streak.add(edit self, jump: Distance, counts: Bool = true) {
  @length = tally(@length) * Int(counts & (jump == @jump))
  @jump = jump
}

internal type Rows {
  block_size: Size,
  max_streams: Size,
  moves: [Span; max_columns] = [Span.new(0, 1, 0); max_columns],  // A ring.
  next_slot: Size = 0,

  // Item i has the jumps that a table of i + 1 columns would have.
  streaks: [Streak; max_columns] = [Streak {}; max_columns],
  hops: Streak = Streak {},  // From each move's base to the next's.

  // Whether the table has shown that a stride in blocks wouldn't do for it.
  needs_columns: Bool = false,

  // Where the table's next read starts. Until there is one, it's a block after the latest move.
  column_at: Int = -1,
}

internal fn Rows.new(block_size: Size, max_streams: Size) -> Rows {
  Rows { block_size, max_streams }
}

// Whether a read that starts here could be a table's next. It has to be noted even if a stream is
// in its block already, as when the column before has run over, since in another row none will be.
internal fn Rows.may_be_column(self, start: Size) -> Bool { start == @column_at }

inline fn Rows.move_before(self, count: Size) -> Span {
  @moves[(@next_slot - count) & (max_columns - 1)]
}

// Notes a move. Returns its column, if it's in a table whose columns should each have a stream.
internal fn Rows.add(edit self, read: Span) -> Column? {
  @column_at = read.start + @block_size
  @hops.add(read.base - @move_before(1).base)

  // A table also repeats itself every two or three rows, so the fewest columns win.
  var count: Size = 0
  for i in reverse 0..max_columns {
    earlier = @move_before(i + 1)
    is_alike = (read.size() <= @block_size) & is_as_wide(read, earlier)
    @streaks[i].add(read.start - earlier.start, counts: is_alike)
    if @streaks[i].length >= moves_to_confirm { count = i + 1 }
  }

  above = @move_before(count)
  @moves[@next_slot & (max_columns - 1)] = read
  @next_slot = (@next_slot + 1) % max_columns
  if not 2 <= count <= @max_streams {
    @needs_columns = false
    return none
  }

  Streak { jump, length } = @streaks[count - 1]
  if jump.abs() < blocks_per_column * count * @block_size { return none }

  @column_at = @move_before(count).start + jump

  // Reads that were evenly spaced in blocks well before they were a table are only passing for one.
  is_passing = @hops.length > length + 2 * max_columns
  @needs_columns |= not (is_passing or @may_be_paged(read, count, jump, rows: length / count))
  if not @needs_columns { return none }

  pattern = try stride_in_bytes(above, read)
  Column { count, sighting: Sighting { pattern, steps: length / count, gap: above.gap_to(read) } }
}

// A column that's a whole block may be read in pieces of any size, of which the first is the move.
inline fn is_as_wide(a: Span, b: Span) -> Bool {
  (a.size() == b.size()) | ((a.start == a.base) & (b.start == b.base))
}

// Whether a stride in blocks would have guessed all of this read. Late in a table, that has to hold
// for the next few rows too, so that the columns have their streams before any read waits.
fn Rows.may_be_paged(self, read: Span, count: Size, jump: Distance, rows: Size) -> Bool {
  drift = if rows < first_row_to_look_ahead { 0 } else { jump - count * @hops.jump }
  offset = read.start - read.base + rows_ahead * drift
  @hops.length > 0 and not read.runs_over() and 0 <= offset <= @block_size - read.size()
}
