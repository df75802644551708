// These tests have blocks of 4 bytes.
fn span(start: Size, end: Size) -> Span { Span.new(start, end, 2) }

test "a forward stream takes any read that leaves no block out" {
  last = span(8, 14)
  expect Pattern.forward.fit(last, span(14, 16)) == :same_blocks
  for next in [span(14, 17), span(9, 30), span(19, 20)] {
    expect Pattern.forward.fit(last, next) == :next
  }

  expect Pattern.forward.fit(last, span(20, 21)) == :further
  expect Pattern.forward.fit(last, span(7, 30)) == :unrelated
}

test "a backward stream takes any read that leaves no block out" {
  last = span(10, 16)
  expect Pattern.backward.fit(last, span(8, 10)) == :same_blocks
  for next in [span(7, 10), span(0, 15), span(4, 5)] {
    expect Pattern.backward.fit(last, next) == :next
  }

  expect Pattern.backward.fit(last, span(3, 4)) == :further
  expect Pattern.backward.fit(last, span(0, 17)) == :unrelated
}

test "a strided stream takes only whole jumps in its own direction" {
  jump = each(10, -10)
  fit_at = [1, 3, -1].map(n => Pattern.strided(jump).fit(span(50, 52), span(50 + n * jump, 99)))
  expect fit_at == [:next, :further, :unrelated]
  expect Pattern.strided(jump).fit(span(50, 52), span(51 + jump, 99)) == :unrelated
}

test "a stride predicts just the blocks that its later reads touch" {
  for start in 600..604 {
    for size in 1..=9 {
      for jump in -13..=13 {
        if jump == 0 { continue }
        var touched = List<Int>()
        for n in 0..=40 {
          for byte in 0..size { touched.push_unique((start + n * jump + byte) / 4) }
        }

        touched.sort_by(block => block * jump)
        last = span(start, start + size)
        pattern = Pattern.strided(jump)
        from = touched.find(pattern.far_block(last)) else panic("the last read is among them")
        for i in from..touched.size - 1 {
          expect pattern.block_after(last, size, touched[i], 2) == touched[i + 1]
        }
      }
    }
  }
}
