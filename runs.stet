// Finds out whether the reads that came between two others lead evenly from one to the other. If
// those two were a stream's steps, its jump is only a multiple of the true one.
import ./history { Move, Sighting }
import ./pattern { Jump, Pattern }
import ./span { Span }

// The moves are in the order they were made, and may include some that have nothing to do with it.
// The sighting's steps are how many were on the way.
internal fn run_between(from: Span, moves: [Move], to: Span) -> Sighting? {
  scan: Pattern = if to.start > from.start { :forward } else { :backward }
  if run_by(scan, from, moves, to) is some(run) { return run }

  for move in moves {
    jump = Jump.of(move.read.start - from.start) else continue
    if run_by(:strided(jump), from, moves, to) is some(run) { return run }
  }

  none
}

fn run_by(pattern: Pattern, from: Span, moves: [Move], to: Span) -> Sighting? {
  if pattern.fit(from, to) is not :further { return none }

  var last = from, steps: Size = 0
  for move in moves {
    if pattern.fit(last, move.read) is :next { (last, steps) = (move.read, steps + 1) }
  }

  if pattern.fit(last, to) is :further | :unrelated { return none }
  Sighting { pattern, steps, jump: to.start - last.start }
}
