// Remembers recent reads, and looks among them for the start of a stream. The reads of a stream
// needn't be next to each other here, which is how interleaved streams are told apart.
import masks
import ./disk { Positive }
import ./pattern { Jump, Pattern }
import ./ranges { Ranges }
import ./slot_index { SlotIndex }
import ./span { Distance, Span }
import ./tally { tally }

// A tick is a read that moved to another block. Ticks are the clock by which things grow old, so
// that a stream of tiny reads doesn't age the others any faster than one of whole blocks.
internal type Tick = Size

// A read seems to continue a pattern, by this jump. So did the `steps` reads before it, though no
// stream took them.
internal data Sighting { pattern: Pattern, steps: Size, jump: Distance }

internal data Move { read: Span, tick: Tick }

data Entry { read: Span, tick: Tick, sighting: Sighting? }

// The sighting for a read that follows this entry's by the pattern.
fn Entry.followed_by(self, read: Span, pattern: Pattern) -> Sighting {
  steps = if @sighting is some(earlier) and earlier.pattern == pattern {
    tally(earlier.steps)
  } else {
    0
  }

  Sighting { pattern, steps, jump: read.start - @read.start }
}

// The entries and the trail are both rings. The trail goes back twice as far, with only where each
// read started and when, so that a stride can be traced back.
internal type History {
  internal readonly capacity: Positive,
  entries: List<Entry> = [],
  blocks: Ranges = Ranges.new(),  // Those of each entry's read.
  trail: SlotIndex<Tick>,
  next_slot: Size = 0,  // In the trail.
  is_trail_full: Bool = false,
}
  claim @trail.size() == 2 * @capacity and @next_slot < @trail.size()
  claim every slot in 0..@trail.size() { @trail.has(slot) == (@is_trail_full or slot < @next_slot) }
  claim every slot in 0..@trail.size() {
    0 <= @trail.key_of(slot) <= 1 << 56 or not @trail.has(slot)
  }
  claim @entries.size == if @is_trail_full { @capacity } else { min(@next_slot, @capacity) }
  claim every slot: Size {
    if @blocks.is_set(slot) { slot < @entries.size }
  }

internal fn History.new(capacity: Positive) -> History {
  claim result.capacity == capacity

  // Each search for a stride looks up as many absent starts as there are entries, so few of the
  // chains may be in use.
  History { capacity, trail: SlotIndex.new(2 * capacity, chains: 16 * capacity, _ => Tick(0)) }
}

internal fn History.remember(edit self, read: Span, now: Tick, sighting: Sighting? = none) {
  claim @capacity == old @capacity

  slot = @next_slot
  index = if slot < @capacity { slot } else { slot - @capacity }
  entry = Entry { read, tick: now, sighting }
  if index == @entries.size { @entries.push(entry) } else { @entries[index] = entry }
  @blocks.set(index, read.first_block, read.last_block)

  if @is_trail_full { @trail.remove(slot) }
  @trail.add(slot, read.start)
  @trail.at(slot) = now
  @next_slot = slot + 1
  if @next_slot == @trail.size() { (@next_slot, @is_trail_full) = (0, true) }
}

// Whether the read stays in the blocks of a recent one. An old entry doesn't count, or a second
// pass over blocks that are still buffered would go unnoticed.
internal fn History.is_repeat(self, read: Span, now: Tick) -> Bool {
  var found = false
  var near = @blocks.overlapping(read.first_block, read.last_block)
  while near.next() is some(index) {
    invariant every slot: Size {
      if near.has(slot) { slot < @entries.size }
    }

    decreases ((1 << 56) - near.groups_done, near.found)

    entry = @entries[index]
    if entry.read.covers(read) and now - entry.tick <= @capacity { found = true }
  }

  found
}

// Whether it may have forgotten a read that came after this tick.
internal fn History.has_forgotten_since(self, tick: Tick) -> Bool {
  oldest = if @next_slot < @capacity { @next_slot } else { @next_slot - @capacity }
  oldest < @entries.size and @entries[oldest].tick > tick
}

// The reads that came after a move, and start between it and another read, in no particular order.
internal fn History.moves_between(self, from: Move, to: Span) -> List<Move> {
  var moves = List<Move>()
  var near = @blocks.overlapping(
    min(from.read.first_block, to.first_block),
    max(from.read.first_block, to.first_block),
  )
  while near.next() is some(index) {
    invariant every slot: Size {
      if near.has(slot) { slot < @entries.size }
    }

    decreases ((1 << 56) - near.groups_done, near.found)

    Entry { read, tick, .. } = @entries[index]
    if tick > from.tick and read.is_between(from.read, to) { moves.push(Move { read, tick }) }
  }

  moves
}

// Returns the pattern that this read would continue. A neighbor is better evidence than a stride,
// since evenly spaced streams that take turns look like a stride too.
internal fn History.spot(self, read: Span) -> Sighting? { @neighbor(read) else @stride(read) }

// Looks for the latest read that this one carries on from.
fn History.neighbor(self, read: Span) -> Sighting? {
  var found: Sighting? = none, latest = -1
  var near = @blocks.overlapping(read.first_block - 1, read.last_block + 1)
  while near.next() is some(index) {
    invariant every slot: Size {
      if near.has(slot) { slot < @entries.size }
    }

    decreases ((1 << 56) - near.groups_done, near.found)

    entry = @entries[index]
    if entry.tick < latest { continue }
    for pattern in [Pattern.forward, Pattern.backward] {
      if pattern.fit(entry.read, read) is :next {
        (found, latest) = (entry.followed_by(read, pattern), entry.tick)
      }
    }
  }

  found
}

// Looks for earlier reads that are evenly spaced with this one. When several streams have the same
// jump, as a table's columns do, its rows and diagonals are evenly spaced too. But those soon reach
// an edge, so the stride with the most reads wins, and of those the one with the shortest jump.
fn History.stride(self, read: Span) -> Sighting? {
  var found: Sighting? = none, best_rank = (0, 0)
  for first in 0..@entries.size by 64 {
    var hopefuls = @may_have_stride(@entries[first..].first_items(64), read)
    while hopefuls != 0 {
      invariant every k in 0..64 {
        if has_bit(hopefuls, k) { first + k < @entries.size }
      }

      entry = @entries[first + masks.first_set_bit(hopefuls)]
      hopefuls = masks.clear_first_set_bit(hopefuls)
      jump = Jump.of(read.start - entry.read.start) else continue
      earlier = @reads_before(entry, jump)
      if earlier == 0 or entry.read.covers(read) { continue }
      rank = (earlier, -jump.abs())
      if rank > best_rank {
        (found, best_rank) = (entry.followed_by(read, :strided(jump)), rank)
      }
    }
  }

  found
}

// Returns a bit for each entry, which is clear if no read on the trail is a jump before it. That
// rules out nearly all of them, without a branch for each.
fn History.may_have_stride(self, entries: [Entry], read: Span) -> u64 {
  require entries.size <= 64
  claim every k in entries.size..64 { not has_bit(result, k) }

  var bits: u64 = 0
  for at, entry in reverse entries {
    invariant every k in entries.size - at..64 { not has_bit(bits, k) }

    bits = (bits <<% 1) | u64(@trail.may_have(2 * entry.read.start - read.start))
  }

  bits
}

// Counts the reads that led up to an entry's by steps of this jump.
fn History.reads_before(self, entry: Entry, jump: Jump) -> Int {
  var count = 0, start: Int = entry.read.start, tick = entry.tick
  while @trail.find(start - jump) is some(slot) and @trail.at(slot) < tick {
    decreases tick

    count += 1
    start -= jump
    tick = @trail.at(slot)
  }

  count
}
