// Remembers recent reads, and looks among them for the start of a stream. The reads of a stream
// needn't be next to each other here, which is how interleaved streams are told apart.
import ./disk { Positive }
import ./pattern { Pattern }
import ./slot_index { SlotIndex }
import ./span { Span }

// A tick is a read that moved to another block. Ticks are the clock by which things grow old, so
// that a stream of tiny reads doesn't age the others any faster than one of whole blocks.
internal type Tick = Size

// A read seems to continue a pattern. So did the `steps` reads before it, though no stream took
// them.
internal data Sighting { pattern: Pattern, steps: Size }

data Entry { read: Span, tick: Tick, sighting: Sighting? }

// The sighting for a read that follows this entry's by the pattern.
fn Entry.followed_by(self, pattern: Pattern) -> Sighting {
  steps = if @sighting is some(earlier) and earlier.pattern == pattern {
    earlier.steps + 1
  } else {
    0
  }

  Sighting { pattern, steps }
}

// Both lists are rings. The trail goes back twice as far as the entries, with only where each read
// started and when, so that a stride can be traced back.
internal type History {
  internal readonly capacity: Positive,
  entries: List<Entry>,
  trail: SlotIndex<Tick>,
  remembered: Size = 0,
}

internal fn History.new(capacity: Positive) -> History {
  var entries = List<Entry>()
  entries.reserve(capacity)
  trail = SlotIndex.new(2 * capacity, chains: 16 * capacity, _ => Tick(0))
  History { capacity, entries, trail }
}

internal fn History.remember(edit self, read: Span, now: Tick, sighting: Sighting? = none) {
  entry = Entry { read, tick: now, sighting }
  if @remembered < @capacity {
    @entries.push(entry)
  } else {
    @entries[@remembered % @capacity] = entry
  }

  slot = @remembered % @trail.size()
  if @remembered >= @trail.size() { @trail.remove(slot) }
  @trail.add(slot, read.start)
  @trail.at(slot) = now
  @remembered += 1
}

// Whether the read stays in the blocks of a recent one, and so shows no movement. An old entry
// doesn't count, or a second pass over the same blocks would go unnoticed.
internal fn History.is_repeat(self, read: Span, now: Tick) -> Bool {
  @entries.any(entry => entry.read.covers(read) and now - entry.tick <= @capacity)
}

// Returns the pattern that this read would continue. A neighbor is better evidence than a stride,
// since evenly spaced streams that take turns look like a stride too.
internal fn History.spot(self, read: Span) -> Sighting? { @neighbor(read) else @stride(read) }

// Looks for the latest read that this one carries on from.
fn History.neighbor(self, read: Span) -> Sighting? {
  var found: Sighting? = none, latest = -1
  for entry in @entries {
    // Most entries are nowhere near.
    if not entry.read.borders(read) or entry.tick < latest { continue }
    for pattern in [Pattern.forward, Pattern.backward] {
      if pattern.fit(entry.read, read) is :next {
        (found, latest) = (entry.followed_by(pattern), entry.tick)
      }
    }
  }

  found
}

// Looks for earlier reads that are evenly spaced with this one. When several streams have the same
// jump, as a table's columns do, its rows and diagonals are evenly spaced too. But those soon reach
// an edge, so the stride with the most reads wins, and of those the one with the shortest jump.
fn History.stride(self, read: Span) -> Sighting? {
  var found: Sighting? = none, best_rank = (0, 0)
  for entry in @entries {
    jump = read.start - entry.read.start
    earlier = @reads_before(entry, jump)
    if earlier == 0 or entry.read.covers(read) { continue }
    rank = (earlier, -jump.abs())
    if rank > best_rank {
      (found, best_rank) = (entry.followed_by(:strided(jump)), rank)
    }
  }

  found
}

// Counts the reads that led up to an entry's by steps of this jump.
fn History.reads_before(self, entry: Entry, jump: Int) -> Int {
  var count = 0, start: Int = entry.read.start, tick = entry.tick
  while @trail.find(start - jump) is some(slot) and @trail.at(slot) < tick {
    count += 1
    start -= jump
    tick = @trail.at(slot)
  }

  count
}
