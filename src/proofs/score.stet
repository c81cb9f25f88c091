// Why the vector sums are exact. No term is negative, so no part of a sum is more than all that the
// passage charges, and that fits in a lane.
part of score

proof fn places_have_plain_penalties(first: Stroke, second: Stroke) {
  claim penalty(places[first], places[second]) == comfort.penalty(first, second)
}

spec fn is_mapped(
  found: [u8; block_size],
  strokes: Strokes,
  symbols: [Symbol; block_size],
) -> Bool {
  every k in 0..block_size { found[k] == places[strokes[symbols[k]]] }
}

spec fn symbols_before(passage: Passage, row: Int) -> [Symbol; block_size] {
  if 0 < row <= passage.blocks.size { passage.blocks[row - 1].symbols } else { passage.start }
}

// All the efforts, and the penalties in the blocks before this one.
spec fn charge_before(strokes: Strokes, passage: Passage, row: Int) -> Int {
  passage.uses.charge(strokes) + digest.blocks_charge(strokes, passage.start, passage.blocks, row)
}

// What's true of one layout's vectors when the scorer comes to a block.
spec fn has_scored(
  strokes: Strokes,
  passage: Passage,
  row: Int,
  low: Sums,
  high: Sums,
  before: [u8; block_size],
) -> Bool {
  fits(low)
    and fits(high)
    and total(low) + 256 * total(high) == charge_before(strokes, passage, row)
    and is_mapped(before, strokes, symbols_before(passage, row))
}

proof fn charge_grows(strokes: Strokes, passage: Passage, row: Int) {
  require 0 <= row <= passage.blocks.size
  decreases passage.blocks.size - row
  claim charge_before(strokes, passage, row) <= passage.charge(strokes)

  if row < passage.blocks.size { charge_grows(strokes, passage, row + 1) }
}

proof fn efforts_are_plain(strokes: Strokes, passage: Passage, charges: [i16; alphabet.size]) {
  require every k in 0..alphabet.size { charges[k] == efforts[strokes[k]] }

  spec uses = passage.uses
  spec low = range_list(0, alphabet.size).sum(k => uses.low[k] * charges[k])
  spec high = range_list(0, alphabet.size).sum(k => uses.high[k] * charges[k])
  claim every charge in charges { 0 <= charge <= comfort.max_effort }
  claim low >= 0 and high >= 0 and low + 256 * high == uses.charge(strokes)
  claim uses.charge(strokes) < 1 << 31

  prove every k in 0..alphabet.size { charges[k] == comfort.effort_of(strokes, Symbol(k)) }

  charge_grows(strokes, passage, 0)
}

spec fn products(weights: [u8; block_size], charges: [i8; block_size], count: Int) -> Int {
  if not (0 < count <= block_size) { return 0 }
  products(weights, charges, count - 1) + weights[count - 1] * charges[count - 1]
}

proof fn products_grow(
  weights: [u8; block_size],
  charges: [i8; block_size],
  fewer: Int,
  more: Int,
) {
  require 0 <= fewer <= more <= block_size, every charge in charges { charge >= 0 }
  claim products(weights, charges, fewer) <= products(weights, charges, more)

  if fewer < more { products_grow(weights, charges, fewer, more - 1) }
}

proof fn four_more_products(weights: [u8; block_size], charges: [i8; block_size], at: Int) {
  require 0 <= at <= block_size - 4, every charge in charges { charge >= 0 }
  claim products(weights, charges, at + 4)
    == products(weights, charges, at)
      + weights[at] * charges[at]
      + weights[at + 1] * charges[at + 1]
      + weights[at + 2] * charges[at + 2]
      + weights[at + 3] * charges[at + 3]
  claim products(weights, charges, at)
    <= products(weights, charges, at + 4)
    <= products(weights, charges, block_size)

  products_grow(weights, charges, at + 4, block_size)
}

proof fn products_by_bytes(block: Block, charges: [i8; block_size], count: Int) {
  require 0 <= count <= block_size
  claim products(block.low, charges, count) + 256 * products(block.high, charges, count)
    == range_list(0, count).sum(k => (block.low[k] + 256 * block.high[k]) * charges[k])

  if count > 0 { products_by_bytes(block, charges, count - 1) }
}

proof fn charges_are_plain(
  strokes: Strokes,
  passage: Passage,
  row: Int,
  before: [u8; block_size],
  current: [u8; block_size],
  charges: [i8; block_size],
) {
  require 0 <= row < passage.blocks.size

  spec block = passage.blocks[row]
  spec earlier = symbols_before(passage, row)
  spec low = products(block.low, charges, block_size)
  spec high = products(block.high, charges, block_size)

  require is_mapped(before, strokes, earlier), is_mapped(current, strokes, block.symbols)
  require every k in 0..block_size { charges[k] == penalty(before[k], current[k]) }

  claim low >= 0 and high >= 0 and every charge in charges { charge >= 0 }
  claim charge_before(strokes, passage, row + 1)
    == charge_before(strokes, passage, row) + low + 256 * high
  claim charge_before(strokes, passage, row + 1) < 1 << 31

  prove every k in 0..block_size {
    charges[k] == comfort.penalty_of(strokes, earlier[k], block.symbols[k])
  } by {
    places_have_plain_penalties(strokes[earlier[k]], strokes[block.symbols[k]])
  }

  products_grow(block.low, charges, 0, block_size)
  products_grow(block.high, charges, 0, block_size)
  products_by_bytes(block, charges, block_size)
  prove low + 256 * high == block.charge(strokes, earlier) by {
    unfold block.charge(strokes, earlier)
  }

  charge_grows(strokes, passage, row + 1)
}

proof fn one_lane_changes(before: Sums, after: Sums, lane: Int) {
  require 0 <= lane < sum_lanes, every k in 0..sum_lanes { k == lane or before[k] == after[k] }
  claim total(after) - after[lane] == total(before) - before[lane]

  sum_differs_at(range_list(0, sum_lanes), lane, k => after[k], k => before[k])
}

proof fn no_lane_is_over_the_total(sums: Sums) {
  require fits(sums)
  claim every k in 0..sum_lanes { sums[k] <= total(sums) }
}

spec fn adds_neighbors(from: Sums, into: Sums, start: Int) -> Bool {
  require 0 <= start <= sum_lanes / 2

  every k in start..start + sum_lanes / 2 {
    into[k] == from[2 * (k - start)] +% from[2 * (k - start) + 1]
  }
}

proof fn four_rounds(sums: Sums, eights: Sums, fours: Sums, twos: Sums, ones: Sums, i: Int) {
  require 0 <= i < group_size, fits(sums)
  require adds_neighbors(sums, eights, i % 2 * 8), adds_neighbors(eights, fours, i / 2 * 8)
  require adds_neighbors(fours, twos, 0), adds_neighbors(twos, ones, 0)
  claim ones[i] == total(sums)

  one_round(sums, eights, i % 2 * 8, 0, 8)
  one_round(eights, fours, i / 2 * 8, i % 2 * 4, i % 2 * 4 + 4)
  one_round(fours, twos, 0, 2 * i, 2 * i + 2)
  one_round(twos, ones, 0, i, i + 1)  // This leaves the whole total in lane i.
}

// A round halves a range of lanes, and keeps its total.
proof fn one_round(from: Sums, into: Sums, start: Int, first: Int, end: Int) {
  require 0 <= start <= sum_lanes / 2, 0 <= first <= end <= sum_lanes / 2

  spec whole = range_list(2 * first, 2 * end).sum(k => from[k])

  require adds_neighbors(from, into, start)
  require whole < 1 << 31, every k in 2 * first..2 * end { from[k] >= 0 }
  decreases end

  claim whole >= 0 and range_list(start + first, start + end).sum(k => into[k]) == whole
  claim every k in start + first..start + end { into[k] >= 0 }

  if first < end {
    prove whole
      == range_list(2 * first, 2 * (end - 1)).sum(k => from[k])
        + from[2 * end - 2]
        + from[2 * end - 1]
    one_round(from, into, start, first, end - 1)
  }
}
