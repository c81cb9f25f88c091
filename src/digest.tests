import random

// Reads the counts back out of the passages.
fn recount(passages: [Passage]) -> (PairCounts, [Int; alphabet.size]) {
  var counts = [Size(0); pair_count], uses = [0; alphabet.size]
  for passage in passages {
    for edit count in counts { count *= base }
    for symbol, edit count in uses {
      count = count * base + passage.uses.low[symbol] + 256 * Int(passage.uses.high[symbol])
    }

    var before = passage.start
    for block in passage.blocks {
      for lane, symbol in block.symbols {
        counts[pair_index(before[lane], symbol)] += block.low[lane] + 256 * Int(block.high[lane])
      }

      before = block.symbols
    }
  }

  (counts, uses)
}

fn expect_kept(opening: Symbol, counts: PairCounts) {
  var uses = [0; alphabet.size]
  uses[opening] = 1
  for pair, count in counts { uses[pair % alphabet.size] += count }
  expect recount(condense(opening, counts)) == (counts, uses)
}

test "no pair is lost or repeated, however rare or common" (seed: u32, opening: Symbol) {
  var rng = random.new(seed), counts = [Size(0); pair_count]
  for _ in 0..rng.below(1 << rng.below(13)) {
    counts[rng.below(pair_count)] = rng.below(1 << rng.below(50))
  }

  expect_kept(opening, counts)
}

test "counts at the edges of a digit" {
  expect_kept(0, [each(0, 1, 255, 256, base - 1, base, base + 1, base * base); pair_count])
}

test "every pair at once takes no more blocks than it has to" {
  expect condense(0, [1; pair_count]).map(passage => passage.blocks.size) == [16]
}
