// Finds out whether the reads that came between two others lead evenly from one to the other. If
// those two were a stream's steps, its jump is only a multiple of the true one.
import ./moves { Move }
import ./pattern { Pattern, Sighting, stride_in_blocks, stride_in_bytes }
import ./span { Span }

// The moves are in the order they were made, and may include some that have nothing to do with it.
// The sighting's steps are how many were on the way.
internal fn shorter_steps_between(
  from: Span,
  moves: [Move],
  to: Span,
  may_be_paged: Bool,
) -> Sighting? {
  scan: Pattern = if to.start > from.start { :forward } else { :backward }
  if steps_by(scan, from, moves, to) is some(sighting) { return sighting }

  for move in moves {
    pattern = stride_in_bytes(from, move.read) else continue
    if steps_by(pattern, from, moves, to) is some(sighting) { return sighting }
  }

  if not may_be_paged { return none }
  for move in moves {
    pattern = stride_in_blocks(from, move.read) else continue
    if steps_by(pattern, from, moves, to) is some(sighting) { return sighting }
  }

  none
}

fn steps_by(pattern: Pattern, from: Span, moves: [Move], to: Span) -> Sighting? {
  if pattern.fit(from, to) is :same_blocks | :unrelated { return none }

  var last = from, steps: Size = 0
  for move in moves {
    if pattern.fit(last, move.read) is :next { (last, steps) = (move.read, steps + 1) }
  }

  if steps == 0 or pattern.fit(last, to) is :further | :unrelated { return none }
  Sighting { pattern, steps, gap: last.gap_to(to) }
}
