import ./span { Span }

// A tick is a read that moved to another block. Ticks are the clock by which things grow old, so
// that a stream of tiny reads doesn't age the others any faster than one of whole blocks.
internal type Tick = Size

internal data Move { read: Span, tick: Tick }
