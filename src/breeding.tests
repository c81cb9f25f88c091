import ./comfort

const pangram = "The quick brown fox jumps over the lazy dog."

type FewLayouts = Size where 2 <= it <= 8

test "by a plain count, the best layout never gets worse" (
  seed: u32,
  size: FewLayouts,
  text: Text,
) {
  var rng = random.new(seed)
  var population = Population(Writing(text), size, edit rng)
  var last = comfort.plain_score(Layout.alphabetical(), population.writing.symbols)
  for generation in 1..=6 {
    population.advance(edit rng)
    best = population.best()
    expect best.score == comfort.plain_score(best.layout, population.writing.symbols)
    expect best.score <= last
    expect population.members.size <= size
    expect population.tried_count == size * (generation + 1)
    last = best.score
  }
}

fn bred_score(text: Str, generations: Int) -> Int {
  var rng = random.new(1)
  var population = Population(Writing(text), 16, edit rng)
  for _ in 0..generations { population.advance(edit rng) }
  population.best().score
}

// The best that can be done is a roll from the ring finger to the index, along the home row.
expect bred_score("the", 150) == 1

test "breeding does better than trying as many layouts at random" {
  var rng = random.new(1)
  at_random = Population(Writing(pangram), 16 * 61, edit rng).best().score
  expect bred_score(pangram, 60) < at_random * 9 / 10
}

test "the survivors are the best, with no score repeated" {
  candidates =
    [5, 3, 9, 3, 7, 5].map(total => Candidate { layout: Layout.alphabetical(), score: total })
  expect survivors(candidates, 3).map(candidate => candidate.score) == [3, 5, 7]
}
