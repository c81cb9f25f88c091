// Chooses parents for a few children at a time, and scores those children. Few of them will live
// on, so none is made into a Layout here.
import hint
import random { Rng }
import cpu/simd512
import ./digest { Passage }
import ./layout { Layout, Strokes }
import ./score { group_size, score_all }
import ./twins
import ./twins { Twin }
import ./variation { Variation }

pub data Candidate { layout: Layout, score: Int }

// The parents are positions among the members, of which the most comfortable come first.
pub data Mating { mother: Size, father: Size, change: Variation }

pub fn Mating.child(self, members: [Candidate]) -> Layout {
  @change.child(members[@mother].layout, members[@father].layout)
}

inline fn Mating.twin(self, members: [Candidate]) -> Twin {
  Twin { mother: members[@mother].layout, father: members[@father].layout, change: @change }
}

// Each parent is the better of two members that are picked at random. `below(n)` is a random
// number from 0 to n - 1.
pub inline fn Mating.draw(member_count: Size, below: fn(Int) -> Int) -> Mating {
  mother = min(below(member_count), below(member_count))
  father = min(below(member_count), below(member_count))
  Mating { mother, father, change: Variation.draw(below) }
}

pub const max_size = 32
pub type BroodSize = Int where 0 <= it <= max_size

// Only the first `size` of each array count.
pub data Brood {
  size: BroodSize = 0,
  matings: [Mating; max_size] = [Mating.draw(1, _ => 0); max_size],
  children: [Strokes; max_size] = [Layout.alphabetical().strokes; max_size],
  scores: [Int; max_size] = [0; max_size],
}

pub fn Brood.draw(edit self, size: BroodSize, member_count: Size, edit rng: Rng) {
  require member_count > 0

  // By itself, and with a copy of the generator, the loop keeps its state in registers.
  hint.no_inline()
  var local = rng
  for i in 0..size { @matings[i] = Mating.draw(member_count, n => local.below(n)) }
  rng = local
  @size = size
}

pub simd fn Brood.score(edit self, members: [Candidate], passages: [Passage]) {
  simd512.enable()

  // A last group that's short is filled out with earlier matings, whose scores aren't used.
  size = @size.round_up(group_size)
  for i in 0..size by 2 {
    (@children[i], @children[i + 1]) =
      twins.strokes_of(@matings[i].twin(members), @matings[i + 1].twin(members))
  }

  score_all(@children[..size], passages, edit @scores[..size])
}
