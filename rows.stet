// Finds out whether the latest moves are the rows of a table. No stream can tell that alone, since
// a row may look like a short scan, and its columns like a stride in bytes or in blocks. A stream
// that goes by those looks keeps guessing wrong, and keeps the columns from getting their own.
import ./numbers { tally }
import ./pattern { Sighting, stride_in_bytes }
import ./span { Distance, Span }

const max_columns = 8

// It takes a few of the widest rows, so that a pattern inside one row isn't taken for the table's.
const moves_to_confirm = 4 * max_columns
const moves_kept = 2 * moves_to_confirm

// Most reading isn't of a table, so it's only searched for once in this many moves.
const moves_to_search = 16

// Scans that take turns have rows too, but their jump is shorter than this.
const blocks_per_column = 3

// Offsets that rise and then wrap look like a table's for a while, so until this row it's only what
// has happened that counts against a stride in blocks.
const first_row_to_look_ahead = 64

// An old stream may be the one to take a column, and need this many steps to open its window.
const rows_ahead = 3

type ColumnCount = Size where it <= max_columns

// A read is in a table with this many columns. The sighting leads to it from the row before.
internal data Column { count: Size, sighting: Sighting }

internal type Rows {
  block_size: Size,
  max_streams: Size,
  moves: [Span; moves_kept] = [Span.new(0, 1, 0); moves_kept],  // A ring.
  latest: Size = 0,

  // How many moves there are in a row, or 0 if they're no table, and how many match the row above.
  count: ColumnCount = 0,
  matches: Size = 0,

  // From the base of the move before the latest to its own, and how many have repeated that.
  hop: Distance = 0,
  even_hops: Size = 0,

  // Whether the table has shown that a stride in blocks wouldn't do for it.
  needs_columns: Bool = false,

  // Where the table's next read starts. Until there is one, it's a block after the latest move.
  column_at: Int = -1,
}

internal fn Rows.new(block_size: Size, max_streams: Size) -> Rows {
  Rows { block_size, max_streams }
}

// Whether a read that starts here could be a table's next. It has to be noted even if a stream is
// in its block already, as when the column before has run over, since in another row none will be.
internal fn Rows.may_be_column(self, start: Size) -> Bool { start == @column_at }

// Notes a move, and whether one stream has taken both that and the move before. Returns its column,
// if it's in a table whose columns should each have a stream.
internal inline fn Rows.add(edit self, read: Span, has_one_stream: Bool = false) -> Column? {
  hop = read.base - @move(0).base
  @even_hops = tally(@even_hops) * Int(hop == @hop)
  @hop = hop
  @column_at = read.start + @block_size
  @latest = (@latest + 1) % moves_kept
  @moves[@latest] = read

  if @count > 0 and @matches_above(0, @count) {
    @matches = tally(@matches)
  } else {
    @count = if @latest % moves_to_search == 0 { @fewest_columns() } else { 0 }
    (@matches, @needs_columns) = (moves_to_confirm, false)
  }

  if @count >= 2 { @latest_column(has_one_stream) } else { none }
}

// The same for a read that's otherwise no move, which counts only if it could be a table's next.
internal fn Rows.add_if_due(edit self, read: Span) -> Column? {
  if @may_be_column(read.start) { @add(read) } else { none }
}

// The move that came this many before the latest.
inline fn Rows.move(self, age: Int) -> Span { @moves[(@latest -% age) & (moves_kept - 1)] }

// Whether a move is like the one a row before, and as far from it as the move before was from its.
fn Rows.matches_above(self, age: Size, count: Size) -> Bool {
  (read, above) = (@move(age), @move(age + count))
  if read.start - above.start != @move(age + 1).start - @move(age + 1 + count).start {
    return false
  }

  // A column that's a whole block may be read in pieces of any size, and the first is the move.
  read.size() <= @block_size
    and (read.size() == above.size() or (read.start == read.base and above.start == above.base))
}

// A table also repeats itself every two or three rows, so it's the fewest that count.
fn Rows.fewest_columns(self) -> ColumnCount {
  for count in 1..=max_columns {
    var age = 0
    while age < moves_to_confirm and @matches_above(age, count) { age += 1 }
    if age == moves_to_confirm { return count }
  }

  0
}

fn Rows.latest_column(edit self, has_one_stream: Bool) -> Column? {
  proved require @count >= 2

  (read, above) = (@move(0), @move(@count))
  gap = above.gap_to(read)
  if @count > @max_streams or gap.starts.abs() < blocks_per_column * @count * @block_size {
    return none
  }

  @column_at = @move(@count - 1).start + gap.starts

  // Reads that were evenly spaced in blocks well before they were a table are only passing for one.
  is_passing = @even_hops > @matches + moves_to_confirm

  // Streams that share a row between them may skip their guesses in every row, and never get ahead.
  is_paged = has_one_stream and @may_be_paged(read, gap.starts)
  @needs_columns |= not (is_passing or is_paged)
  if not @needs_columns { return none }

  pattern = try stride_in_bytes(above, read)
  Column { count: @count, sighting: Sighting { pattern, steps: @matches / @count, gap } }
}

// Whether a stride in blocks would have guessed all of this read. Late in a table, that has to hold
// for the next few rows too, so that the columns have their streams before any read waits.
fn Rows.may_be_paged(self, read: Span, jump: Distance) -> Bool {
  drift = if @matches < first_row_to_look_ahead * @count { 0 } else { jump - @count * @hop }
  offset = read.start - read.base + rows_ahead * drift
  @even_hops > 0 and not read.runs_over() and 0 <= offset <= @block_size - read.size()
}
