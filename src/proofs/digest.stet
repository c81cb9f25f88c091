// Why a digest charges what its counts do: the walk takes each pair once, and cutting it into
// strips loses none.
part of digest

proof fn tally_is_limited(strokes: Strokes, weights: PairCounts) {
  require every weight in weights { weight < base }

  spec most = base * (comfort.max_penalty + comfort.max_effort)
  claim 0 <= tally(strokes, weights) <= pair_count * most
}

proof fn tally_of_nothing(counts: PairCounts) {
  claim if every pair in 0..pair_count { counts[pair] == 0 } {
    every strokes: Strokes { tally(strokes, counts) == 0 }
  }
}

pub proof fn tally_with(strokes: Strokes, before: PairCounts, after: PairCounts, changed: Int) {
  require 0 <= changed < pair_count
  require every pair in 0..pair_count { pair == changed or after[pair] == before[pair] }
  claim tally(strokes, after) - tally(strokes, before)
    == (after[changed] - before[changed]) * pair_charge(strokes, changed)

  sum_differs_at(
    range_list(0, pair_count),
    changed,
    pair => after[pair] * pair_charge(strokes, pair),
    pair => before[pair] * pair_charge(strokes, pair),
  )
}

spec fn padded(steps: [Step], at: Int) -> Step { steps.get(at) else filler }

// The penalty for leaving the step at this position.
spec fn penalty_after(strokes: Strokes, steps: [Step], at: Int) -> Int {
  opaque
  (from, to) = (padded(steps, at), padded(steps, at + 1))
  to.weight * penalty_of(strokes, from.symbol, to.symbol)
}

spec fn penalties_along(strokes: Strokes, steps: [Step]) -> Int {
  opaque
  range_list(0, steps.size - 1).sum(at => penalty_after(strokes, steps, at))
}

spec fn efforts_along(strokes: Strokes, steps: [Step]) -> Int {
  steps.sum(step => step.weight * effort_of(strokes, step.symbol))
}

spec fn is_exit(exits: [u32; alphabet.size], pair: Int) -> Bool {
  0 <= pair < pair_count and has_bit(exits[pair / alphabet.size], pair % alphabet.size)
}

// `left` has the weights of the pairs that the walk has yet to take.
spec fn is_left(left: PairCounts, weights: PairCounts, exits: [u32; alphabet.size]) -> Bool {
  every pair in 0..pair_count {
    left[pair] == if is_exit(exits, pair) { weights[pair] } else { 0 }
  }
}

spec fn adds_up(steps: [Step], left: PairCounts, weights: PairCounts) -> Bool {
  every strokes: Strokes {
    penalties_along(strokes, steps) + efforts_along(strokes, steps) + tally(strokes, left)
      == tally(strokes, weights)
  }
}

proof fn an_exit_closes(
  left: PairCounts,
  weights: PairCounts,
  exits: [u32; alphabet.size],
  from: Symbol,
  to: Symbol,
) {
  require is_left(left, weights, exits), to == exits[from].bit_width() - 1
  claim left[pair_index(from, to)] == weights[pair_index(from, to)]
  claim every k in 0..32 {
    has_bit(exits[from] ^ (u32(1) <<% to), k) == (has_bit(exits[from], k) and k != to)
  }

  prove has_bit(exits[from], to)
}

proof fn one_more_step(strokes: Strokes, steps: [Step], step: Step) {
  claim penalties_along(strokes, steps + [step])
    == penalties_along(strokes, steps)
      + if steps.last() is some(last) {
        step.weight * penalty_of(strokes, last.symbol, step.symbol)
      } else {
        0
      }
}

spec fn cleared(counts: PairCounts, pair: Int) -> PairCounts {
  require 0 <= pair < pair_count

  var rest = counts
  rest[pair] = 0
  rest
}

proof fn a_step_takes_its_pair(
  steps: [Step],
  left: PairCounts,
  weights: PairCounts,
  from: Symbol,
  step: Step,
) {
  spec pair = pair_index(from, step.symbol)

  require adds_up(steps, left, weights), step.weight == left[pair]
  require steps.size > 0 and steps[steps.size - 1].symbol == from

  claim adds_up(steps + [step], cleared(left, pair), weights)

  prove every strokes: Strokes {
    penalties_along(strokes, steps + [step])
        + efforts_along(strokes, steps + [step])
        + tally(strokes, cleared(left, pair))
      == tally(strokes, weights)
  } by {
    one_more_step(strokes, steps, step)
    tally_with(strokes, left, cleared(left, pair), pair)
  }
}

proof fn one_more_use(strokes: Strokes, before: Uses, after: Uses, step: Step) {
  require every k in 0..alphabet.size {
    after.low[k] + 256 * after.high[k]
      == before.low[k] + 256 * before.high[k] + if k == step.symbol { step.weight } else { 0 }
  }

  claim after.charge(strokes)
    == before.charge(strokes) + step.weight * effort_of(strokes, step.symbol)

  sum_differs_at(
    range_list(0, alphabet.size),
    step.symbol,
    k => (after.low[k] + 256 * after.high[k]) * effort_of(strokes, Symbol(k)),
    k => (before.low[k] + 256 * before.high[k]) * effort_of(strokes, Symbol(k)),
  )
}

spec fn holds_step(block: Block, lane: Int, step: Step) -> Bool {
  require 0 <= lane < block_size

  block.symbols[lane] == step.symbol and block.low[lane] + 256 * block.high[lane] == step.weight
}

spec fn is_cross_section(block: Block, steps: [Step], strip_size: Int, depth: Int) -> Bool {
  every k in 0..block_size { holds_step(block, k, padded(steps, k * strip_size + depth)) }
}

// The penalties in the first `rows` rows of the first `lanes` strips.
spec fn penalties_in_strips(
  strokes: Strokes,
  steps: [Step],
  strip_size: Int,
  lanes: Int,
  rows: Int,
) -> Int {
  if lanes <= 0 { return 0 }
  start = (lanes - 1) * strip_size
  penalties_in_strips(strokes, steps, strip_size, lanes - 1, rows)
    + range_list(start, start + rows).sum(at => penalty_after(strokes, steps, at))
}

proof fn one_more_row(strokes: Strokes, steps: [Step], strip_size: Int, lanes: Int, row: Int) {
  require row >= 0
  claim penalties_in_strips(strokes, steps, strip_size, lanes, row + 1)
    == penalties_in_strips(strokes, steps, strip_size, lanes, row)
      + range_list(0, lanes).sum(k => penalty_after(strokes, steps, k * strip_size + row))

  if lanes > 0 { one_more_row(strokes, steps, strip_size, lanes - 1, row) }
}

proof fn whole_strips(strokes: Strokes, steps: [Step], strip_size: Int, lanes: Int) {
  require strip_size >= 0, lanes >= 0
  claim penalties_in_strips(strokes, steps, strip_size, lanes, strip_size)
    == range_list(0, lanes * strip_size).sum(at => penalty_after(strokes, steps, at))

  if lanes > 0 {
    whole_strips(strokes, steps, strip_size, lanes - 1)
    range_list_join(0, (lanes - 1) * strip_size, lanes * strip_size)
  }
}

spec fn are_strips(steps: [Step], top: Block, blocks: [Block]) -> Bool {
  is_cross_section(top, steps, blocks.size, 0)
    and every i in 0..blocks.size { is_cross_section(blocks[i], steps, blocks.size, i + 1) }
}

proof fn a_block_is_a_row(
  strokes: Strokes,
  steps: [Step],
  strip_size: Int,
  row: Int,
  above: Block,
  block: Block,
) {
  require is_cross_section(above, steps, strip_size, row)
  require is_cross_section(block, steps, strip_size, row + 1)
  claim block.charge(strokes, above.symbols)
    == range_list(0, block_size).sum(k => penalty_after(strokes, steps, k * strip_size + row))

  sum_same(
    range_list(0, block_size),
    k => (block.low[k] + 256 * block.high[k])
      * penalty_of(strokes, above.symbols[k], block.symbols[k]),
    k => penalty_after(strokes, steps, k * strip_size + row),
  )
}

proof fn blocks_are_rows(strokes: Strokes, steps: [Step], top: Block, blocks: [Block], rows: Int) {
  require are_strips(steps, top, blocks), 0 <= rows <= blocks.size
  claim blocks_charge(strokes, top.symbols, blocks, rows)
    == penalties_in_strips(strokes, steps, blocks.size, block_size, rows)

  if rows > 0 {
    above = if rows == 1 { top } else { blocks[rows - 2] }
    blocks_are_rows(strokes, steps, top, blocks, rows - 1)
    one_more_row(strokes, steps, blocks.size, block_size, rows - 1)
    a_block_is_a_row(strokes, steps, blocks.size, rows - 1, above, blocks[rows - 1])
  }
}

proof fn strips_keep_every_pair(strokes: Strokes, steps: [Step], top: Block, blocks: [Block]) {
  require are_strips(steps, top, blocks), 0 <= steps.size - 1 <= block_size * blocks.size
  claim blocks_charge(strokes, top.symbols, blocks, blocks.size) == penalties_along(strokes, steps)

  blocks_are_rows(strokes, steps, top, blocks, blocks.size)
  whole_strips(strokes, steps, blocks.size, block_size)
  end = block_size * blocks.size
  sum_bounds(range_list(steps.size - 1, end), at => penalty_after(strokes, steps, at), 0, 0)
}
