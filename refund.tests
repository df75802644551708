test "each piece of a record gets back the guesses that it uses, until none is left" {
  var refund = Refund.for_unread_end(3)
  expect refund.collect(2) == 2 and refund.collect(2) == 1 and refund.collect(2) == 0
}

test "what a skip cost comes back only if the rest uses every guess that was skipped" {
  (new_blocks, gained) = each((1, 1), (2, 2 + 24), (5, 2 + 24))
  var refund = Refund.for_skip(2, window_lost: 24)
  expect refund.collect(new_blocks) == gained and refund.collect(9) <= 1
}
