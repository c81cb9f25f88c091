import ./alphabet

test "a scout finds the best exchange by itself, and starts afresh" {
  var rng = random.new(1)
  writing = Writing("The quick brown fox jumps over the lazy dog.")
  origin = Origin { layout: Layout.alphabetical(), use_counts: writing.counts, max_moves: 2 }
  var best = Int.max_value()
  for a in 0..alphabet.size {
    for b in 0..a {
      var layout = Layout.alphabetical()
      layout.exchange(u8(a), u8(b))
      best = min(best, score(layout, writing))
    }
  }

  var scout = Scout(origin)
  for _ in 0..line_length { _ = scout.next_child(writing, edit rng) }
  expect scout.parent?.score == best

  child = scout.next_child(writing, edit rng)
  expect child.score > best and scout.parent == child
}
