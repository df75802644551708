import ./span { Gap }

// These tests have a file of 100 blocks of 4 bytes.
fn whole(block: Size) -> Span { Span.new(4 * block, 4 * block + 4, 2) }

fn stream_at(pattern: Pattern, block: Size) -> Stream {
  Stream.new(
    Sighting { pattern, steps: 0, gap: Gap { starts: 0, bases: 0 } },
    whole(block),
    0,
    Window.new(8),
    2,
  )
}

// Makes every guess that the stream wants, and returns all that it then has.
fn fill(edit stream: Stream, edit buffers: Buffers) -> List<Size> {
  while stream.guesses.want_more(100) {
    id = buffers.start_loading(stream.guesses.next_block)
    stream.add_guess(id, edit buffers)
    buffers.finish_loading(id, [])
  }

  stream.guesses.ahead.map(guess => guess.block)
}

test "a stream guesses along its pattern, and stays inside the file" {
  (pattern, from, expected) = each(
    (Pattern.forward, 50, [51, 52].list()),
    (Pattern.backward, 50, [49, 48].list()),
    (Pattern.strided(40), 50, [60, 70].list()),
    (Pattern.strided(-40), 15, [5].list()),
    (Pattern.forward, 98, [99].list()),
  )

  var buffers = Buffers.new(20, 4, blocks_in_file: 100), stream = stream_at(pattern, from)
  expect fill(edit stream, edit buffers).map(block => Int(block)) == expected
}

test "each guess that's used widens the window, up to its limit" {
  var buffers = Buffers.new(20, 4, blocks_in_file: 100)
  var stream = stream_at(:forward, 0)
  var sizes = List<Int>()
  for block in 1..=8 {
    _ = fill(edit stream, edit buffers)
    stream.take_step(whole(block), block, edit buffers)
    sizes.push(stream.window().size)
  }

  expect sizes == [3, 4, 5, 6, 7, 8, 8, 8]
}

test "a skip belongs to the stream only as far as it has guessed" {
  var buffers = Buffers.new(20, 4, blocks_in_file: 100), stream = stream_at(:forward, 0)
  expect stream.fit(whole(2)) == :unrelated
  _ = fill(edit stream, edit buffers)
  expect stream.fit(whole(2)) == :further and stream.fit(whole(3)) == :unrelated
}

test "a guess holds its buffer until it's reached or let go" {
  var buffers = Buffers.new(20, 4, blocks_in_file: 100), stream = stream_at(:forward, 0)
  _ = fill(edit stream, edit buffers)
  expect buffers.spare_count == 18
  stream.take_step(whole(1), 1, edit buffers)
  expect buffers.spare_count == 19
  stream.keep_guesses(0, edit buffers)
  expect buffers.spare_count == 20 and stream.guesses.next_block == 2
}
