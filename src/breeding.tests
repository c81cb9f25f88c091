import ./alphabet { Symbol }
import ./brood { max_brood_size }
import ./comfort
import ./keyboard { Finger, Stroke }
import ./lookahead { min_settled }
import ./variation { Mutation, Part, Variation }

const pangram = "The quick brown fox jumps over the lazy dog."

type FewLayouts = Size where 2 <= it <= 8

test "by a plain count, the best layout never gets worse" (
  seed: u32,
  size: FewLayouts,
  text: Text,
) {
  var rng = random.new(seed)
  var population = Population(Writing(text), size, edit rng)
  var last = comfort.plain_score(Layout.alphabetical(), population.writing.symbols())
  for generation in 1..=6 {
    population.advance(edit rng)
    best = population.best()
    expect best.score == comfort.plain_score(best.layout, population.writing.symbols())
    expect best.score <= last
    expect population.ranking.members.size <= size
    expect population.tried_count == size * (generation + 1)
    last = best.score
  }
}

// A generation the plain way, in which every child is made and sorted in among the members.
fn Population.plain_advance(edit self, edit rng: Rng) {
  members = @ranking.members
  var children = List<Layout>()
  for _ in 0..@size() {
    mother = members[min(rng.below(members.size), rng.below(members.size))].layout
    father = members[min(rng.below(members.size), rng.below(members.size))].layout
    fingers = [Finger.all[rng.below(4)], Finger.all[rng.below(4)]]
    a = Stroke(rng.below(32))
    b = Stroke((a + rng.between(1, 31)) % 32)
    part: Part = match rng.below(20) {
      0 => :column
      1 => :row
      2..=5 => :key
      else => :character
    }

    children.push(Variation { fingers, mutation: Mutation { part, a, b } }.child(mother, father))
  }

  @ranking = Ranking(members.map(member => member.layout) + children, @writing, @size())
  @tried_count += @size()
}

type SomeLayouts = Size where 2 <= it <= 2 * max_brood_size + 5

test "the same layouts live on as when every child is made" (
  seed: u32,
  size: SomeLayouts,
  text: Text,
) {
  var rng = random.new(seed)
  var population = Population(Writing(each(text, pangram)), size, edit rng)
  var plain = copy population, plain_rng = copy rng
  for _ in 0..4 {
    population.advance(edit rng)
    plain.plain_advance(edit plain_rng)
    expect population.ranking.members == plain.ranking.members
  }

  expect rng.next() == plain_rng.next()
}

fn expect_plain_after(take population: Population, generations: Size, take rng: Rng) {
  var plain = copy population, plain_rng = copy rng
  population.advance_by(generations, edit rng)
  for _ in 0..generations { plain.plain_advance(edit plain_rng) }
  expect population.ranking.members == plain.ranking.members
  expect population.tried_count == plain.tried_count
  expect rng.next() == plain_rng.next()
}

// Has the population look ahead at once, though its members may not have settled at all.
fn Population.pretend_settled(edit self) {
  @scheme = :unlimited(Lookahead { settled: min_settled })
}

test "looking ahead skips no generation that changes the members" (seed: u32, size: FewLayouts) {
  var rng = random.new(seed)
  var population = Population(Writing(each("a", "the end")), size, edit rng)
  population.advance_by(rng.below(100), edit rng)
  population.pretend_settled()
  expect_plain_after(population, rng.below(40), rng)
}

test "a run that settles by itself ends as the plain one does" {
  var rng = random.new(1)
  var population = Population(Writing("tea"), each(3, 32, 33), edit rng)
  expect_plain_after(population, 4000 / population.size(), rng)
}

test "looking ahead gives way when the generator turns a draw down" {
  var rng = random.new(1)
  var population = Population(Writing("a"), 3, edit rng)
  population.advance_by(200, edit rng)
  population.pretend_settled()

  // This state's first draw is 0, which can't be used to choose fairly among three.
  expect_plain_after(population, 5, Rng.from_stand_in((1, 0, 2, 3)) else panic("it isn't zeros"))
}

fn bred_score(text: Str, generations: Int) -> Int {
  var rng = random.new(1)
  var population = Population(Writing(text), 16, edit rng)
  for _ in 0..generations { population.advance(edit rng) }
  population.best().score
}

// The best that can be done is a roll from the ring finger to the index, along the home row.
expect bred_score("the", 150) == 1

test "breeding does better than trying as many layouts at random" {
  var rng = random.new(1)
  at_random = Population(Writing(pangram), 16 * 61, edit rng).best().score
  expect bred_score(pangram, 60) < at_random * 9 / 10
}

test "from an origin, every member obeys the limits, and the best never gets worse" (
  seed: u32,
  size: FewLayouts,
  pinned: List<Symbol>,
  max_moves: u8,
  text: Text,
) {
  var rng = random.new(seed)
  (mine, writing) = (variation.shuffled(edit rng), Writing(each(text, pangram)))
  var origin = Origin { layout: mine, use_counts: writing.counts, max_moves: max_moves % 34 }
  for symbol in pinned { origin.pins[symbol] = true }
  typed = writing.symbols()
  var population = Population.from_origin(writing, size, origin)
  var last = Candidate { layout: mine, score: comfort.plain_score(mine, typed) }
  expect population.ranking.members == [last]
  for generation in 1..=4 {
    population.advance(edit rng)
    expect population.tried_count == 1 + generation * size
    expect population.best() == last or population.best().score < last.score
    last = population.best()
    for member in population.ranking.members {
      layout = member.layout
      moved = mine.symbols.filter(symbol => layout.strokes[symbol] != mine.strokes[symbol])
      expect member.score == comfort.plain_score(layout, typed)
      expect moved.size <= origin.max_moves
      for symbol in moved {
        expect not pinned.has(symbol)
        expect typed.has(symbol) or typed.has(layout.symbols[mine.strokes[symbol]])
      }
    }
  }
}

test "a fresh start keeps no member, and nothing of the scout's line" (
  seed: u32,
  size: FewLayouts,
) {
  var rng = random.new(seed)
  writing = Writing(pangram)
  origin = Origin { layout: variation.shuffled(edit rng), use_counts: writing.counts }
  var shuffled = Population(writing, size, edit rng)
  var own = Population.from_origin(writing, size, origin)
  shuffled.advance_by(3, edit rng)
  own.advance_by(3, edit rng)

  var same_rng = copy rng
  expect shuffled.afresh(edit rng).ranking.members
    == Population(writing, size, edit same_rng).ranking.members

  fresh = own.afresh(edit rng)
  expect fresh.ranking.members.map(member => member.layout) == [origin.layout]
  expect own.scheme != :from_origin(Scout(origin)) and fresh.scheme == :from_origin(Scout(origin))
}
