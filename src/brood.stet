// Chooses parents for a few children at a time, and scores those children. Few of them will live
// on, so none is made into a Layout here.
import random { Rng }
import cpu/simd512
import ./alphabet
import ./alphabet { Symbol }
import ./digest
import ./digest { Passage }
import ./keyboard { Stroke }
import ./layout { Layout, Strokes }
import ./leaps { Lanes, lane_count }
import ./score { group_size, score_all }
import ./twins
import ./twins { Twin }
import ./variation
import ./variation { Variation }

pub data Candidate { layout: Layout, score: Int }

// The parents are positions among the members, of which the most comfortable come first.
pub data Mating { mother: Size, father: Size, change: Variation }

// The strokes of the layout that the child would become.
pub spec fn Mating.strokes(self, members: [Candidate]) -> Strokes {
  opaque

  claim if @mother < members.size and @father < members.size { @twin(members).has_strokes(result) }

  var strokes = [Stroke(0); alphabet.size]
  if @mother >= members.size or @father >= members.size { return strokes }
  (mother, father) = (members[@mother].layout, members[@father].layout)
  for at in 0..alphabet.size {
    invariant every symbol: Symbol {
      symbol >= at or strokes[symbol] == @change.stroke_of(mother, father, symbol)
    }

    strokes[at] = @change.stroke_of(mother, father, Symbol(at))
  }

  strokes
}

pub fn Mating.child(self, members: [Candidate]) -> Layout {
  claim result.strokes == @strokes(members)

  @change.child(members[@mother].layout, members[@father].layout)
}

inline fn Mating.twin(self, members: [Candidate]) -> Twin {
  Twin { mother: members[@mother].layout, father: members[@father].layout, change: @change }
}

// A mating is decided by this many random numbers, or *rolls*.
pub const roll_count = 4 + variation.roll_count
type Roll = Int where 0 <= it < roll_count

// Calls `f` with each roll in turn, and the number that it has to be below. This isn't a loop, so
// that the compiler sees each bound.
inline fn each_roll(member_count: Size, f: fn(Roll, Size)) {
  f(0, member_count)
  f(1, member_count)
  f(2, member_count)
  f(3, member_count)
  f(4, variation.roll_bounds[0])
  f(5, variation.roll_bounds[1])
  f(6, variation.roll_bounds[2])
  f(7, variation.roll_bounds[3])
  f(8, variation.roll_bounds[4])
}

pub const max_brood_size = 32
pub type BroodSize = Int where 0 <= it <= max_brood_size

// Each array has a column for each child, and only the first `size` of them count.
pub data Brood {
  size: BroodSize = 0,
  rolls: [[Size; max_brood_size]; roll_count] = [[0; max_brood_size]; roll_count],
  children: [Strokes; max_brood_size] = [[0; alphabet.size]; max_brood_size],
  scores: [Int; max_brood_size] = [0; max_brood_size],
}

// Each parent is the better of two members that are picked at random.
pub inline fn Brood.mating(self, i: Size) -> Mating {
  require i < max_brood_size

  Mating {
    mother: min(@rolls[0][i], @rolls[1][i]),
    father: min(@rolls[2][i], @rolls[3][i]),
    change: Variation.of(roll => @rolls[4 + roll][i]),
  }
}

pub simd fn Brood.draw(edit self, size: BroodSize, member_count: Size, edit rng: Rng) {
  require member_count > 0
  claim @size == size

  // With a copy of the generator, the loop keeps its state in registers.
  var local = rng
  for i in 0..size {
    each_roll(member_count, (roll, bound) => { @rolls[roll][i] = local.below(bound) })
  }

  rng = local
  @size = size
}

// The matings that a whole brood takes from each lane.
pub const matings_per_lane = max_brood_size / lane_count

// Mating i comes from lane `i % lane_count`. Returns false, rarely, if the matings may not be the
// ones that `draw` would give.
pub simd fn Brood.draw_lanes(edit self, member_count: Size, edit lanes: Lanes) -> Bool {
  require member_count > 0
  claim if result { @size == max_brood_size }

  simd512.enable()
  members = u32.of(member_count) else return false
  var local = lanes
  for turn in 0..matings_per_lane {
    each_roll(members, (roll, bound) => {
      numbers = local.below(u32(bound))
      for lane in 0..lane_count { @rolls[roll][turn * lane_count + lane] = numbers[lane] }
    })
  }

  lanes = local
  @size = max_brood_size
  lanes.is_exact()
}

pub simd fn Brood.score(edit self, members: [Candidate], passages: [Passage]) {
  claim @size == old @size and @rolls == old @rolls
  claim every i in 0..@size { @mating(i) returns _ }
  claim every i in 0..@size {
    @scores[i] == digest.charge(@mating(i).strokes(members), passages)
  }

  simd512.enable()

  // A last group that's short is filled out with earlier matings, whose scores aren't used.
  size = @size.round_up(group_size)
  for i in 0..size by 2 {
    invariant every j in 0..i { @children[j] == @mating(j).strokes(members) }

    (@children[i], @children[i + 1]) =
      twins.strokes_of(@mating(i).twin(members), @mating(i + 1).twin(members))
  }

  score_all(@children[..size], passages, edit @scores[..size])
}
