// A move is a read that goes to other blocks than the recent ones were in. Tracker.observe decides
// which reads are moves. They're the clock by which things grow old, so that a stream of tiny reads
// doesn't age the others any faster than one of whole blocks.
//
// A stream advances when it takes a move as its step, or takes the rest of a record, which is no
// move. Until then it's still.
import ./span { Span }

// How many moves there had been at some point.
internal type MoveCount = Size

internal data Move { read: Span, made_at: MoveCount }
