// Remembers recent reads, and looks among them for the start of a stream. The reads of a stream
// needn't be next to each other here, which is how interleaved streams are told apart.
import ./disk { Positive }
import ./pattern { Pattern }
import ./slot_index { SlotIndex }
import ./span { Span }

// A tick is a read that moved to another block. Ticks are the clock by which things grow old, so
// that a stream of tiny reads doesn't age the others any faster than one of whole blocks.
internal type Tick = Size

// A read seems to continue a pattern. So did the `steps` reads before it, though no stream took
// them.
internal data Sighting { pattern: Pattern, steps: Size }

data Entry { read: Span, tick: Tick, sighting: Sighting? }

// The sighting for a read that follows this entry's by the pattern.
fn Entry.followed_by(self, pattern: Pattern) -> Sighting {
  steps = if @sighting is some(earlier) and earlier.pattern == pattern {
    earlier.steps + 1
  } else {
    0
  }

  Sighting { pattern, steps }
}

// The entries are a ring, in which next_slot is the next to be written.
internal type History {
  internal readonly capacity: Positive,
  entries: List<Entry>,
  next_slot: Size = 0,
  by_start: SlotIndex,
}

internal fn History.new(capacity: Positive) -> History {
  var entries = List<Entry>()
  entries.reserve(capacity)
  History { capacity, entries, by_start: SlotIndex.new(capacity) }
}

internal fn History.remember(edit self, read: Span, now: Tick, sighting: Sighting? = none) {
  entry = Entry { read, tick: now, sighting }
  if @entries.size < @capacity {
    @entries.push(entry)
  } else {
    @by_start.remove(@next_slot)
    @entries[@next_slot] = entry
  }

  @by_start.add(@next_slot, read.start)
  @next_slot = if @next_slot + 1 == @capacity { 0 } else { @next_slot + 1 }
}

// Whether the read stays in the blocks of a recent one, and so shows no movement. An old entry
// doesn't count, or a second pass over the same blocks would go unnoticed.
internal fn History.is_repeat(self, read: Span, now: Tick) -> Bool {
  @entries.any(entry => entry.read.covers(read) and now - entry.tick <= @capacity)
}

// Returns the pattern that this read would continue. A neighbor is better evidence than a stride,
// since evenly spaced streams that take turns look like a stride too.
internal fn History.spot(self, read: Span) -> Sighting? { @neighbor(read) else @stride(read) }

// Looks for the latest read that this one carries on from.
fn History.neighbor(self, read: Span) -> Sighting? {
  var found: Sighting? = none, latest = -1
  for entry in @entries {
    // Most entries are nowhere near.
    if not entry.read.borders(read) or entry.tick < latest { continue }
    for pattern in [Pattern.forward, Pattern.backward] {
      if pattern.fit(entry.read, read) is :next {
        (found, latest) = (entry.followed_by(pattern), entry.tick)
      }
    }
  }

  found
}

// Looks for two earlier reads that are evenly spaced with this one. The shortest jump wins, for the
// same reason that a neighbor does.
fn History.stride(self, read: Span) -> Sighting? {
  var found: Sighting? = none, shortest = Int.max_value()
  for middle in @entries {
    jump = read.start - middle.read.start
    first = @by_start.find(middle.read.start - jump) else continue
    if @entries[first].tick >= middle.tick or middle.read.covers(read) { continue }
    if jump.abs() < shortest {
      (found, shortest) = (middle.followed_by(:strided(jump)), jump.abs())
    }
  }

  found
}
