// Remembers recent reads, and looks among them for the start of a stream. The reads of a stream
// needn't be next to each other here, which is how interleaved streams are told apart.
import masks
import ./moves { Move, MoveCount }
import ./numbers { Positive, tally }
import ./pattern { Pattern, Sighting, stride_in_blocks, stride_in_bytes }
import ./ranges { Ranges }
import ./span { Span }
import ./trail { Trail }

data Entry { read: Span, made_at: MoveCount, sighting: Sighting?, is_step: Bool, has_stream: Bool }

// The sighting for a read that follows this entry's by the pattern.
fn Entry.followed_by(self, read: Span, pattern: Pattern) -> Sighting {
  steps = if @sighting is some(earlier) and earlier.pattern == pattern {
    tally(earlier.steps)
  } else {
    0
  }

  Sighting { pattern, steps, gap: @read.gap_to(read) }
}

// The sighting for a read that carries on from this entry's, forward or backward.
inline fn Entry.scan_to(self, read: Span) -> Sighting? {
  for pattern in [Pattern.backward, Pattern.forward] {
    if pattern.fit(@read, read) is :next { return @followed_by(read, pattern) }
  }

  none
}

// Whether it showed a pattern that could be of records, but there was no place for its stream.
fn Entry.lacks_stream(self) -> Bool {
  not @has_stream and @sighting?.pattern is some(:backward | :strided(_))
}

// The entries are a ring. The trails go back twice as far, so that a stride can be traced back.
internal type History {
  internal readonly capacity: Positive,
  entries: List<Entry> = [],
  next_slot: Size = 0,
  blocks: Ranges = Ranges.new(),  // Those of each entry's read.
  starts: Trail,
  bases: Trail,
}
  claim @next_slot < @capacity and (@entries.size == @capacity or @entries.size == @next_slot)
  claim every slot: Size {
    if @blocks.is_set(slot) { slot < @entries.size }
  }

internal fn History.new(capacity: Positive) -> History {
  claim result.capacity == capacity

  History { capacity, starts: Trail.new(2 * capacity), bases: Trail.new(2 * capacity) }
}

internal fn History.remember(
  edit self,
  read: Span,
  now: MoveCount,
  sighting: Sighting? = none,
  is_step: Bool = false,
  has_stream: Bool = false,
) {
  claim @capacity == old @capacity

  slot = @next_slot
  entry = Entry { read, made_at: now, sighting, is_step, has_stream }
  if slot == @entries.size { @entries.push(entry) } else { @entries[slot] = entry }
  @blocks.set(slot, read.first_block, read.last_block)
  @next_slot = if slot + 1 < @capacity { slot + 1 } else { 0 }
  @starts.add(read.start, now)
  @bases.add(read.base, now)
}

// Visits the entries that have any of the blocks from `low` to `high`, in no particular order.
inline fn History.each_touching(self, low: Int, high: Int, visit: fn(Entry)) {
  proved require high < Int.max_value()

  var near = @blocks.overlapping(low, high)
  while near.next() is some(index) {
    invariant every slot: Size {
      if near.has(slot) { slot < @entries.size }
    }

    decreases near.work_left()

    visit(@entries[index])
  }
}

// Whether any recent read that shares a block with this one passes the test. An old entry doesn't
// count, or a second pass over blocks that are still buffered would go unnoticed.
internal fn History.any_near(
  self,
  read: Span,
  now: MoveCount,
  test: pure fn(Span) -> Bool,
) -> Bool {
  var found = false
  @each_touching(read.first_block, read.last_block, entry => {
    if test(entry.read) and now - entry.made_at <= @capacity { found = true }
  })

  found
}

// Whether it may have forgotten a read that came after this move.
internal fn History.has_forgotten_since(self, move: MoveCount) -> Bool {
  @next_slot < @entries.size and @entries[@next_slot].made_at > move
}

// The reads that came after a move, and start between it and another read, in no particular order.
// Those that were a stream's steps may be left out.
internal fn History.moves_between(self, from: Move, to: Span, with_steps: Bool) -> List<Move> {
  (a, b) = (from.read.first_block, to.first_block)
  var moves = List<Move>()
  @each_touching(min(a, b), max(a, b), entry => {
    Entry { read, made_at, is_step, .. } = entry
    if is_step and not with_steps { return }
    if made_at > from.made_at and read.is_between(from.read, to) {
      moves.push(Move { read, made_at })
    }
  })

  moves
}

// Returns the pattern that this read would continue. The latest neighbor is better evidence than a
// stride, since evenly spaced streams that take turns look like a stride too. One in bytes says
// more than one in blocks.
internal fn History.spot(self, read: Span) -> Sighting? {
  // Searching is much of the cost of a stray read, so one search serves both questions.
  var isnear = false, neighbor: Sighting? = none, latest = -1
  @each_touching(read.first_block - 1, read.last_block + 1, entry => {
    if entry.lacks_stream() and read.goes_on_from(entry.read) { isnear = true }
    if entry.made_at >= latest and entry.scan_to(read) is some(scan) {
      (neighbor, latest) = (scan, entry.made_at)
    }
  })

  // A header that went without a stream and its rest look like a scan, and a stream for that could
  // take the next free place.
  if isnear { return none }
  neighbor else @stride(read, in_blocks: false) else @stride(read, in_blocks: true)
}

// Looks for earlier reads that are evenly spaced with this one. When several streams have the same
// jump, as a table's columns do, its rows and diagonals are evenly spaced too. But those soon reach
// an edge, so the stride with the most reads wins, and of those the one with the shortest jump.
inline fn History.stride(self, read: Span, in_blocks: Bool) -> Sighting? {
  trail = if in_blocks { @bases } else { @starts }
  var found: Sighting? = none, best_rank = (0, 0)
  for first in 0..@entries.size by 64 {
    var hopefuls = may_have_stride(trail, @entries[first..].first_items(64), read, in_blocks)
    while hopefuls != 0 {
      invariant every k in 0..64 {
        if has_bit(hopefuls, k) { first + k < @entries.size }
      }

      entry = @entries[first + masks.first_set_bit(hopefuls)]
      hopefuls = masks.clear_first_set_bit(hopefuls)
      from = position_of(entry.read, in_blocks)
      jump = position_of(read, in_blocks) - from
      earlier = trail.reads_before(from, entry.made_at, jump)
      rank = (earlier, -jump.abs())
      if earlier == 0 or entry.read.covers(read) or rank <= best_rank { continue }
      stride = if in_blocks {
        stride_in_blocks(entry.read, read)
      } else {
        stride_in_bytes(entry.read, read)
      }

      if stride is some(pattern) {
        (found, best_rank) = (entry.followed_by(read, pattern), rank)
      }
    }
  }

  found
}

inline fn position_of(read: Span, in_blocks: Bool) -> Size {
  if in_blocks { read.base } else { read.start }
}

// Returns a bit for each entry, which is clear if no read on the trail is a jump before it. That
// rules out nearly all of them, without a branch for each.
inline fn may_have_stride(trail: Trail, entries: [Entry], read: Span, in_blocks: Bool) -> u64 {
  require entries.size <= 64
  claim every k in entries.size..64 { not has_bit(result, k) }

  var bits: u64 = 0
  for at, entry in reverse entries {
    invariant every k in entries.size - at..64 { not has_bit(bits, k) }

    before = 2 * position_of(entry.read, in_blocks) - position_of(read, in_blocks)
    bits = (bits <<% 1) | u64(trail.may_have(before))
  }

  bits
}
