// A short stand-in for a long piece of writing, which any layout gives the same score.
//
// However long the writing is, it has at most 1,024 different pairs of neighbors. A *passage* is a
// string of symbols that has each of them once, and says how many times to charge for it. It's cut
// into 64 strips that lie side by side, so a block has one symbol from each, and a symbol follows
// the one in the same lane of the block before.
part proofs/digest

import ./alphabet
import ./alphabet { Symbol }
import ./comfort
import ./comfort { effort_of, penalty_of }
import ./layout { Strokes }

// A block is one AVX-512 vector, or two of AVX2's.
pub const block_size = 64

// How often each symbol comes straight after each other, at `pair_index`.
pub const pair_count = alphabet.size * alphabet.size
pub type PairCounts = [Size; pair_count]

pub inline fn pair_index(first: Symbol, second: Symbol) -> Size {
  Int(first) * alphabet.size + Int(second)
}

// What each use of a pair adds to a score: its penalty, and its second symbol's effort.
pub spec fn pair_charge(strokes: Strokes, pair: Int) -> Int {
  opaque

  claim 0 <= result <= comfort.max_penalty + comfort.max_effort

  if not (0 <= pair < pair_count) { return 0 }
  (first, second) = (Symbol(pair / alphabet.size), Symbol(pair % alphabet.size))
  penalty_of(strokes, first, second) + effort_of(strokes, second)
}

// Charges for each pair as many times as it's counted.
pub spec fn tally(strokes: Strokes, counts: PairCounts) -> Int {
  opaque
  range_list(0, pair_count).sum(pair => counts[pair] * pair_charge(strokes, pair))
}

// The pair that ends in a lane is charged `low + 256 * high` times.
pub data Block { symbols: [Symbol; block_size], low: [u8; block_size], high: [u8; block_size] }

pub spec fn Block.charge(self, strokes: Strokes, before: [Symbol; block_size]) -> Int {
  opaque

  claim result >= 0

  range_list(0, block_size)
    .sum(k => (@low[k] + 256 * @high[k]) * penalty_of(strokes, before[k], @symbols[k]))
}

// Each symbol's own effort is charged `low + 256 * high` times.
pub data Uses { low: [UseCount; alphabet.size], high: [UseCount; alphabet.size] }
pub type UseCount = i16 where it >= 0

pub spec fn Uses.charge(self, strokes: Strokes) -> Int {
  opaque

  claim result >= 0

  range_list(0, alphabet.size).sum(k => (@low[k] + 256 * @high[k]) * effort_of(strokes, Symbol(k)))
}

// The penalties in the first `count` blocks.
pub spec fn blocks_charge(
  strokes: Strokes,
  start: [Symbol; block_size],
  blocks: [Block],
  count: Int,
) -> Int {
  claim result >= 0

  if not (0 < count <= blocks.size) { return 0 }
  before = if count == 1 { start } else { blocks[count - 2].symbols }
  blocks_charge(strokes, start, blocks, count - 1) + blocks[count - 1].charge(strokes, before)
}

pub type Passage {
  pub readonly start: [Symbol; block_size],  // What comes before the first block.
  pub readonly blocks: List<Block>,
  pub readonly uses: Uses,
  weights: ProofOnly<PairCounts>,
  opening: ProofOnly<Symbol?>,  // The writing's first symbol, which ends no pair.
}
  // On any layout, it charges for each pair once, by a weight that's below the base.
  claim every weight in @weights { weight < base }
  claim every strokes: Strokes {
    @uses.charge(strokes) + blocks_charge(strokes, @start, @blocks, @blocks.size)
      == opening_effort(strokes, @opening) + tally(strokes, @weights)
  }

spec fn opening_effort(strokes: Strokes, opening: Symbol?) -> Int {
  if opening is some(symbol) { effort_of(strokes, symbol) } else { 0 }
}

pub spec fn Passage.charge(self, strokes: Strokes) -> Int {
  // It fits in one of the scorer's lanes.
  claim 0 <= result < 1 << 31 by { tally_is_limited(strokes, @weights) }

  @uses.charge(strokes) + blocks_charge(strokes, @start, @blocks, @blocks.size)
}

// Counts are written in this base, with a passage for each digit. Prose needs a second one from
// about 2 MB on.
pub const base = 1 << 16

// What a whole digest charges. The passage for the highest digit comes first.
pub spec fn charge(strokes: Strokes, passages: [Passage]) -> Int {
  lowest = passages.last() else return 0
  charge(strokes, passages[..passages.size - 1]) * base + lowest.charge(strokes)
}

pub fn condense(opening: Symbol?, take counts: PairCounts) -> List<Passage> {
  claim every strokes: Strokes {
    charge(strokes, result) == opening_effort(strokes, opening) + tally(strokes, old counts)
  }

  var digits = [Size(0); pair_count]
  for pair, edit count in counts {
    invariant every done in 0..pair {
      digits[done] < base and (old counts)[done] == counts[done] * base + digits[done]
    }

    digits[pair] = count % base
    count /= base
  }

  var passages = if counts.any(count => count > 0) {
    condense(none, counts)
  } else {
    List<Passage>()
  }

  passages.push(passage_for(opening, digits))
  passages
}

data Step { symbol: Symbol, weight: u16 }

// The last strips are filled out with this.
const filler = Step { symbol: 0, weight: 0 }

fn passage_for(opening: Symbol?, weights: PairCounts) -> Passage {
  proved require every weight in weights { weight < base }
  claim every strokes: Strokes {
    result.charge(strokes) == opening_effort(strokes, opening) + tally(strokes, weights)
  }

  steps = walk(weights)
  strip_size = (steps.size - 1).ceil_div(block_size)
  start = cross_section(steps, strip_size, 0).symbols
  var blocks = List<Block>()
  for row in 0..strip_size {
    invariant blocks.size == row
    invariant every i in 0..row { is_cross_section(blocks[i], steps, strip_size, i + 1) }

    blocks.push(cross_section(steps, strip_size, row + 1))
  }

  prove every strokes: Strokes {
    blocks_charge(strokes, start, blocks, blocks.size) == penalties_along(strokes, steps)
  } by {
    strips_keep_every_pair(strokes, steps, cross_section(steps, strip_size, 0), blocks)
  }

  uses = count_uses(opening, steps)
  Passage { start, blocks, uses, weights: proof_only(weights), opening: proof_only(opening) }
}

// Takes the step that's this far into each strip.
fn cross_section(steps: [Step], strip_size: Size, depth: Size) -> Block {
  claim is_cross_section(result, steps, strip_size, depth)

  var block = Block { symbols: [0; block_size], low: [0; block_size], high: [0; block_size] }
  for lane in 0..block_size {
    step = steps.get(lane * strip_size + depth) else filler
    block.symbols[lane] = step.symbol
    block.low[lane] = u8(step.weight % 256)
    block.high[lane] = u8(step.weight / 256)
  }

  block
}

fn count_uses(opening: Symbol?, steps: [Step]) -> Uses {
  claim every strokes: Strokes {
    result.charge(strokes) == opening_effort(strokes, opening) + efforts_along(strokes, steps)
  }

  var uses = Uses { low: [0; alphabet.size], high: [0; alphabet.size] }
  if opening is some(symbol) { uses.add(Step { symbol, weight: 1 }) }
  for step in steps { uses.add(step) }

  uses
}

fn Uses.add(edit self, step: Step) {
  claim every strokes: Strokes {
    @charge(strokes) == (old self).charge(strokes) + step.weight * effort_of(strokes, step.symbol)
  } by {
    one_more_use(strokes, old self, self, step)
  }

  @low[step.symbol] += i16(step.weight % 256)
  @high[step.symbol] += i16(step.weight / 256)
}

// Steps through every pair that has a weight. It takes a step with no weight to begin, and to get
// out of each dead end.
fn walk(weights: PairCounts) -> List<Step> {
  claim result.size > 0
  claim every strokes: Strokes {
    penalties_along(strokes, result) + efforts_along(strokes, result) == tally(strokes, weights)
  }

  // For each symbol, these are a bit for each pair that's left to take from it, and how many more
  // of those there are than lead to it.
  var exits = [u32(0); alphabet.size], surplus = [0; alphabet.size]
  for pair, weight in weights {
    if weight == 0 { continue }
    (first, second) = (pair / alphabet.size, pair % alphabet.size)
    exits[first] |= u32(1) << second
    surplus[first] += 1
    surplus[second] -= 1
  }

  var steps = List<Step>()
  spec var left = weights
  loop {
    invariant is_left(left, weights, exits) and adds_up(steps, left, weights)

    // A stretch has to start wherever there's a surplus, so starting there makes for the fewest.
    var from = Symbol(0)
    for symbol in 1..alphabet.size {
      invariant exits[from] != 0 or every other in 0..symbol { exits[other] == 0 }

      if exits[symbol] != 0 and (exits[from] == 0 or surplus[symbol] > surplus[from]) {
        from = Symbol(symbol)
      }
    }

    if exits[from] == 0 and not steps.is_empty() {
      prove every pair in 0..pair_count { left[pair] == 0 }
      proof tally_of_nothing(left)
      return steps
    }

    steps.push(Step { symbol: from, weight: 0 })
    surplus[from] -= 1
    while exits[from] != 0 {
      // This leaves the way back to the first symbols for last, so that few pairs are stranded.
      to = Symbol(exits[from].bit_width() - 1)
      step = Step { symbol: to, weight: u16(weights[pair_index(from, to)]) }
      proof an_exit_closes(left, weights, exits, from, to)
      proof a_step_takes_its_pair(steps, left, weights, from, step)
      spec left[pair_index(from, to)] = 0
      exits[from] ^= u32(1) << to
      steps.push(step)
      from = to
    }

    surplus[from] += 1
  }
}
