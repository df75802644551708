// These tests read single bytes, from blocks of 4.
fn byte_at(start: Size) -> Span { Span.new(start, start + 1, 2) }

fn history_of(starts: [Size], capacity: Positive = 8) -> History {
  var history = History.new(capacity)
  for made_at, start in starts { history.remember(byte_at(start), made_at) }
  history
}

test "two reads in neighboring blocks show a direction, whatever comes between them" {
  history = history_of([100, 777, 2345])
  expect history.spot(byte_at(107))?.pattern == :forward
  expect history.spot(byte_at(96))?.pattern == :backward
  expect history.spot(byte_at(108)) is none and history.spot(byte_at(95)) is none
}

test "of two neighbors, the later one decides" {
  expect history_of([100, 108]).spot(byte_at(104))?.pattern == :backward
  expect history_of([108, 100]).spot(byte_at(104))?.pattern == :forward
}

test "three evenly spaced reads show a stride, if they come in order" {
  expect history_of([100, 5000, 137, 9999]).spot(byte_at(174))?.pattern == :strided(37)
  expect history_of([174, 5000, 137, 9999]).spot(byte_at(100))?.pattern == :strided(-37)
  expect history_of([137, 100]).spot(byte_at(174)) is none
  expect history_of([100, 137]).spot(byte_at(175))?.pattern == :paged(36)
  expect history_of([100, 137]).spot(byte_at(176)) is none
}

test "evenly spaced streams aren't mistaken for one stride" {
  expect history_of([0, 1000, 2000, 4, 1004]).spot(byte_at(2004))?.pattern == :forward
  columns = history_of([0, 1000, 2000, 50, 1050, 2050, 100, 1100])
  expect columns.spot(byte_at(2100))?.pattern == :strided(50)
}

test "a stride with more reads beats a shorter one" {
  history = history_of([0, 100, 120, 140, 200, 220, 240])
  expect history.spot(byte_at(300))?.pattern == :strided(100)
}

test "the oldest reads are forgotten, but stay on the trail for twice as long" {
  (starts, is_spotted) = each(
    ([100, 137, 5000].list(), true),
    ([100, 137, 5000, 9999].list(), false),
    ([100, 5000, 9999, 137].list(), true),
    ([100, 5000, 9999, 777, 137].list(), false),
  )

  history = history_of(starts.map(start => Size(start)), capacity: 2)
  expect (history.spot(byte_at(174)) is not none) == is_spotted
}

fn is_reread(history: History, start: Size, now: MoveCount) -> Bool {
  history.any_near(byte_at(start), now, earlier => earlier.covers(byte_at(start)))
}

test "a read of the same block is a reread only for a while" {
  history = history_of([100])
  expect is_reread(history, 103, now: 8) and not is_reread(history, 104, now: 8)
  expect not is_reread(history, 103, now: 9) and history.spot(byte_at(100)) is none
}

test "sightings of one pattern add up" {
  var history = History.new(8), steps = List<Size>()
  for made_at, start in [100, 104, 108, 112, 200, 196, 192] {
    sighting = history.spot(byte_at(start))
    if sighting is some(seen) { steps.push(seen.steps) }
    history.remember(byte_at(start), made_at, sighting)
  }

  expect steps == [0, 1, 2, 0, 1]
}
