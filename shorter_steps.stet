// Finds out whether the reads that came between two of a stream's steps lead evenly from one to the
// other. If they do, its jump is only a multiple of the true one.

part of tracker

// Streams that share one stride between them don't wait, so there's no hurry to find them. Each
// looks at the others once in this many steps.
const steps_to_compare = 16

// Looks for steps that lead to this read better than the stream's own did. Whichever stream takes a
// table's read goes on down its column, so each column soon has one, and keeps it.
inline fn Tracker.better_steps(
  self,
  stream: Stream,
  fit: Fit,
  read: Span,
  column: Column?,
) -> Sighting? {
  if column is some(found) {
    return if fit is :next and stream.course.keeps_to(found) { none } else { found.sighting }
  }

  // All of the way to a stream's next step is within its reach.
  may_have_shorter =
    fit is :further or @crossed_at > stream.advanced_at or is_time_to_compare(stream)
  if may_have_shorter { @shorter_steps_from(stream, read) } else { none }
}

fn is_time_to_compare(stream: Stream) -> Bool {
  stream.course.is_suspect or stream.course.steps % steps_to_compare == 0
}

// Looks for reads that have led evenly from a strided stream's last step to this one.
fn Tracker.shorter_steps_from(self, stream: Stream, read: Span) -> Sighting? {
  if stream.course.pattern is :forward | :backward { return none }

  with_steps = is_time_to_compare(stream)
  var moves = @history.moves_between(stream.last_move(), read, with_steps)
  if with_steps {
    for other in @streams {
      if other.advanced_at > stream.advanced_at
          and other.course.last.is_between(stream.course.last, read) {
        moves.push(other.last_move())
      }
    }
  }

  if moves.is_empty() { return none }
  moves.sort_by(move => move.made_at)

  // A stride in bytes isn't given up for one in blocks that wouldn't last, or would guess too
  // little.
  is_small = not (read.runs_over() or moves.any(move => move.read.runs_over()))
  may_be_paged = stream.course.pattern is :paged(_)
    or (is_small and stream.course.is_established() and not stream.course.drifts)
  shorter_steps_between(stream.course.last, moves, read, may_be_paged)
}

// The moves are in the order they were made, and may include some that have nothing to do with it.
// The sighting's steps are how many were on the way.
fn shorter_steps_between(from: Span, moves: [Move], to: Span, may_be_paged: Bool) -> Sighting? {
  scan: Pattern = if to.start > from.start { :forward } else { :backward }
  if steps_by(scan, from, moves, to) is some(sighting) { return sighting }

  for move in moves {
    pattern = stride_in_bytes(from, move.read) else continue
    if steps_by(pattern, from, moves, to) is some(sighting) { return sighting }
  }

  if not may_be_paged { return none }
  for move in moves {
    pattern = stride_in_blocks(from, move.read) else continue
    if steps_by(pattern, from, moves, to) is some(sighting) { return sighting }
  }

  none
}

fn steps_by(pattern: Pattern, from: Span, moves: [Move], to: Span) -> Sighting? {
  if pattern.fit(from, to) is :same_blocks | :unrelated { return none }

  var last = from, steps: Size = 0
  for move in moves {
    if pattern.fit(last, move.read) is :next { (last, steps) = (move.read, steps + 1) }
  }

  if steps == 0 or pattern.fit(last, to) is :further | :unrelated { return none }
  Sighting { pattern, steps, gap: last.gap_to(to) }
}
