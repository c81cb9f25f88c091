// A short stand-in for a long piece of writing, which any layout gives the same score.
//
// However long the writing is, it has at most 1,024 different pairs of neighbors. A *passage* is a
// string of symbols that has each of them once, and says how many times to charge for it. It's cut
// into 64 strips that lie side by side, so a block has one symbol from each, and a symbol follows
// the one in the same lane of the block before.
import ./alphabet
import ./alphabet { Symbol }

// A block is one AVX-512 vector, or two of AVX2's.
pub const block_size = 64

// How often each symbol comes straight after each other, at `pair_index`.
pub const pair_count = alphabet.size * alphabet.size
pub type PairCounts = [Size; pair_count]

pub inline fn pair_index(first: Symbol, second: Symbol) -> Size {
  Int(first) * alphabet.size + Int(second)
}

// The pair that ends in a lane is charged `low + 256 * high` times.
pub data Block { symbols: [Symbol; block_size], low: [u8; block_size], high: [u8; block_size] }

pub data Passage {
  start: [Symbol; block_size],  // What comes before the first block.
  blocks: List<Block>,

  // Each symbol's own effort is charged `low_uses + 256 * high_uses` times.
  low_uses: [i16; alphabet.size],
  high_uses: [i16; alphabet.size],
}

// Counts are written in this base, with a passage for each digit. Prose needs a second one from
// about 2 MB on.
pub const base = 1 << 16

// The passage for the highest digit comes first.
pub fn condense(opening: Symbol, take counts: PairCounts) -> List<Passage> {
  var passages = List<Passage>()
  while passages.is_empty() or counts.any(count => count > 0) {
    var digits = [u16(0); pair_count]
    for pair, edit count in counts {
      digits[pair] = u16(count % base)
      count /= base
    }

    passages.push(passage_for(digits))
  }

  // Every other stroke was counted as the end of a pair.
  passages[0].low_uses[opening] += 1
  passages.reverse()
  passages
}

data Step { symbol: Symbol, weight: u16 }

fn passage_for(weights: [u16; pair_count]) -> Passage {
  steps = walk(weights)
  strip_size = (steps.size - 1).ceil_div(block_size)
  empty = Block { symbols: [0; block_size], low: [0; block_size], high: [0; block_size] }
  var passage = Passage {
    start: [0; block_size],
    blocks: List.filled(strip_size, empty),
    low_uses: [0; alphabet.size],
    high_uses: [0; alphabet.size],
  }

  for at, step in steps[1..] {
    (lane, row) = (at / strip_size, at % strip_size)
    if row == 0 { passage.start[lane] = steps[at].symbol }
    edit block = passage.blocks[row]
    block.symbols[lane] = step.symbol
    block.low[lane] = u8(step.weight % 256)
    block.high[lane] = u8(step.weight / 256)
    passage.low_uses[step.symbol] += block.low[lane]
    passage.high_uses[step.symbol] += block.high[lane]
  }

  passage
}

// Steps through every pair that has a weight. It takes a step with no weight to begin, and to get
// out of each dead end.
fn walk(weights: [u16; pair_count]) -> List<Step> {
  // For each symbol, these are a bit for each pair that's left to take from it, and how many more
  // of those there are than lead to it.
  var exits = [u32(0); alphabet.size], surplus = [0; alphabet.size]
  for pair, weight in weights {
    if weight == 0 { continue }
    (first, second) = (pair / alphabet.size, pair % alphabet.size)
    exits[first] |= u32(1) << second
    surplus[first] += 1
    surplus[second] -= 1
  }

  var steps = List<Step>()
  loop {
    // A stretch has to start wherever there's a surplus, so starting there makes for the fewest.
    var from = Symbol(0)
    for symbol in 1..alphabet.size {
      if exits[symbol] != 0 and (exits[from] == 0 or surplus[symbol] > surplus[from]) {
        from = Symbol(symbol)
      }
    }

    if exits[from] == 0 and not steps.is_empty() { return steps }
    steps.push(Step { symbol: from, weight: 0 })
    surplus[from] -= 1
    while exits[from] != 0 {
      // This leaves the way back to the first symbols for last, so that few pairs are stranded.
      to = Symbol(exits[from].bit_width() - 1)
      exits[from] ^= u32(1) << to
      steps.push(Step { symbol: to, weight: weights[pair_index(from, to)] })
      from = to
    }

    surplus[from] += 1
  }
}
