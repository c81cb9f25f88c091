import ./writing { Writing }

fn sample_for(seed: Int) -> Text {
  var rng = random.new(seed)
  make_up(edit rng)
}

test "a sample has about a hundred thousand letters, and uses every key and nothing else" {
  writing = Writing(sample_for(1))
  expect 100_000 <= writing.letter_count() < 100_200
  expect writing.counts.all(count => count > 0)
  expect writing.keyless_count == 0
}

test "the seed decides the sample" {
  first = sample_for(1)
  expect first == sample_for(1)
  expect first != sample_for(2)
}

expect Set.of(vocabulary).size == vocabulary.size
