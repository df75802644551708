// Remembers recent reads, and looks among them for the start of a stream. The reads of a stream
// needn't be next to each other here, which is how interleaved streams are told apart.
import ./disk { Positive }
import ./pattern { Pattern }
import ./slot_index { SlotIndex }
import ./span { Span }

// A tick is a read that moved to another block. Ticks are the clock by which things grow old, so
// that a stream of tiny reads doesn't age the others any faster than one of whole blocks.
internal type Tick = Size

data Entry { read: Span, tick: Tick }

// The entries are a ring, in which next_slot is the next to be written.
internal type History {
  internal readonly capacity: Positive,
  entries: List<Entry>,
  next_slot: Size = 0,
  by_start: SlotIndex,
}

internal fn History.new(capacity: Positive) -> History {
  var entries = List<Entry>()
  entries.reserve(capacity)
  History { capacity, entries, by_start: SlotIndex.new(capacity) }
}

internal fn History.remember(edit self, read: Span, now: Tick) {
  entry = Entry { read, tick: now }
  if @entries.size < @capacity {
    @entries.push(entry)
  } else {
    @by_start.remove(@next_slot)
    @entries[@next_slot] = entry
  }

  @by_start.add(@next_slot, read.start)
  @next_slot = if @next_slot + 1 == @capacity { 0 } else { @next_slot + 1 }
}

// Whether the read stays in the blocks of a recent one, and so shows no movement. An old entry
// doesn't count, or a second pass over the same blocks would go unnoticed.
internal fn History.is_repeat(self, read: Span, now: Tick) -> Bool {
  @entries.any(entry => entry.read.covers(read) and now - entry.tick <= @capacity)
}

// Returns the pattern that this read would continue. A neighbor is better evidence than a stride,
// since evenly spaced streams that take turns look like a stride too.
internal fn History.spot(self, read: Span) -> Pattern? { @neighbor(read) else @stride(read) }

// Looks for the latest read that this one carries on from.
fn History.neighbor(self, read: Span) -> Pattern? {
  var found: Pattern? = none, latest = -1
  for entry in @entries {
    // Most entries are nowhere near.
    if not entry.read.borders(read) or entry.tick < latest { continue }
    for pattern in [Pattern.forward, Pattern.backward] {
      if pattern.fit(entry.read, read) is :next { (found, latest) = (pattern, entry.tick) }
    }
  }

  found
}

// Looks for two earlier reads that are evenly spaced with this one. The shortest jump wins, for the
// same reason that a neighbor does.
fn History.stride(self, read: Span) -> Pattern? {
  var shortest = 0
  for middle in @entries {
    jump = read.start - middle.read.start
    first = @by_start.find(middle.read.start - jump) else continue
    if @entries[first].tick >= middle.tick or middle.read.covers(read) { continue }
    if shortest == 0 or jump.abs() < shortest.abs() { shortest = jump }
  }

  if shortest == 0 { none } else { :strided(shortest) }
}
