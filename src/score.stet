// Scores a layout with vector instructions, on the writing's digest.
//
// Each block of symbols is mapped to *places*, which are bytes that hold a finger and a row. One
// subtraction then compares both the fingers and the rows of neighboring strokes, and the
// difference picks a penalty from a table that fits in a register.
part proofs/score

import ./alphabet
import ./alphabet { Symbol }
import ./comfort
import ./digest
import ./digest { Block, Passage, UseCount, block_size }
import ./keyboard
import ./keyboard { Stroke, stroke_count }
import ./layout { Layout, Strokes }
import ./writing { Writing }

// Rows differ by at most 3 either way, so the difference between two places says how far apart both
// the fingers and the rows are, even modulo 64.
fn place_of(stroke: Stroke) -> u8 {
  u8(8 * Int(keyboard.finger_of(stroke)) + Int(keyboard.row_of(stroke)))
}

const places = by_stroke(place_of)
const efforts = by_stroke(comfort.effort)
const penalties = by_difference()

fn by_stroke(value_of: fn(Stroke) -> u8) -> [u8; stroke_count] {
  var values = [u8(0); stroke_count]
  for stroke, edit value in values { value = value_of(Stroke(stroke)) }
  values
}

fn by_difference() -> [i8; 64] {
  var values = [i8(0); 64]
  for first, from in places {
    for second, to in places {
      values[difference(from, to)] = i8(comfort.penalty(Stroke(first), Stroke(second)))
    }
  }

  values
}

inline fn difference(from: u8, to: u8) -> u8 { (to -% from) & 63 }

// The penalty for a stroke at one place straight after a stroke at another.
pub inline fn penalty(from: u8, to: u8) -> i8 { penalties[difference(from, to)] }

// Each symbol's place. They're written twice, since a table that fills a vector is quicker to read.
pub type Places = [u8; block_size]

pub spec fn are_places_of(found: Places, strokes: Strokes) -> Bool {
  every symbol in 0..alphabet.size { found[symbol] == places[strokes[symbol]] }
}

// The table gives every pair its plain penalty.
pub proof fn penalty_is_plain(found: Places, strokes: Strokes, first: Symbol, second: Symbol) {
  require are_places_of(found, strokes)
  claim penalty(found[first], found[second]) == comfort.penalty_of(strokes, first, second)

  places_have_plain_penalties(strokes[first], strokes[second])
}

pub inline fn places_of(strokes: Strokes) -> Places {
  claim are_places_of(result, strokes)

  var found = [u8(0); block_size]
  for k in 0..block_size { found[k] = places[strokes[k % alphabet.size]] }
  found
}

// The stroke-by-stroke count of the whole writing, which owes nothing to the digest or the vectors.
pub spec fn true_score(layout: Layout, writing: Writing) -> Int {
  comfort.plain_count(layout.strokes, writing.typed())
}

pub fn score(layout: Layout, writing: Writing) -> Int {
  claim result == true_score(layout, writing)
  claim result == comfort.plain_score(layout, writing.symbols())

  var scores = [0; group_size]
  score_all([layout.strokes; group_size], writing.passages, edit scores)
  scores[0]
}

// Layouts are scored this many at a time, which share the work of reading each block.
pub const group_size = 4

// Whether the scores in this range are what the passages charge their layouts.
pub spec fn are_charged(
  layouts: [Strokes],
  scores: [Int],
  passages: [Passage],
  from: Int,
  to: Int,
) -> Bool {
  0 <= from
    and to <= layouts.size
    and layouts.size == scores.size
    and every i in from..to { scores[i] == digest.charge(layouts[i], passages) }
}

pub simd fn score_all(layouts: [Strokes], passages: [Passage], edit scores: [Int]) {
  require layouts.size == scores.size, layouts.size % group_size == 0
  claim are_charged(layouts, scores, passages, 0, layouts.size)

  if passages.is_empty() { scores.fill(0) }
  for digit, passage in passages {
    for group in 0..layouts.size / group_size {
      invariant are_charged(layouts, scores, passages[..digit + 1], 0, group * group_size)
      invariant digit == 0
        or are_charged(layouts, scores, passages[..digit], group * group_size, layouts.size)

      at = group * group_size
      parts = score_passage(layouts[at..at + group_size], passage)
      if digit == 0 {
        for i in 0..group_size { scores[at + i] = parts[i] }
      } else {
        for i in 0..group_size { scores[at + i] = scores[at + i] * digest.base + parts[i] }
      }
    }
  }
}

const sum_lanes = block_size / 4
type Sums = [i32; sum_lanes]

spec fn total(sums: Sums) -> Int {
  opaque
  range_list(0, sum_lanes).sum(k => sums[k])
}

// The sums below use wrapping operators, which need no guards. Their claims show that none wraps.
spec fn fits(sums: Sums) -> Bool {
  total(sums) < 1 << 31 and every sum in sums { sum >= 0 }
}

inline fn score_passage(group: [Strokes], passage: Passage) -> [i32; group_size] {
  require group.size == group_size
  claim every i in 0..group_size { result[i] == passage.charge(group[i]) }

  var low = [[i32(0); sum_lanes]; group_size], high = [[i32(0); sum_lanes]; group_size]
  var symbol_places = [[u8(0); block_size]; group_size], before = [[u8(0); block_size]; group_size]
  for i in 0..group_size {
    invariant every j in 0..i { are_places_of(symbol_places[j], group[j]) }

    var symbol_efforts = [i16(0); alphabet.size]
    symbol_places[i] = places_of(group[i])
    for k in 0..alphabet.size { symbol_efforts[k] = i16(efforts[group[i][k]]) }
    before[i] = look_up(symbol_places[i], passage.start)
    proof efforts_are_plain(group[i], passage, symbol_efforts)
    low[i] = paired_products(passage.uses.low, symbol_efforts)
    high[i] = paired_products(passage.uses.high, symbol_efforts)
  }

  for row, block in passage.blocks {
    // Each layout's sums hold exactly its efforts and the penalties in the blocks so far.
    invariant every j in 0..group_size {
      has_scored(group[j], passage, row, low[j], high[j], before[j])
    }

    for i in 0..group_size {
      // The earlier layouts have been charged for this block.
      invariant every j in 0..i {
        has_scored(group[j], passage, row + 1, low[j], high[j], before[j])
      }

      // The rest haven't yet.
      invariant every j in i..group_size {
        has_scored(group[j], passage, row, low[j], high[j], before[j])
      }

      current = look_up(symbol_places[i], block.symbols)
      charges = compare(before[i], current)
      proof charges_are_plain(group[i], passage, row, before[i], current, charges)
      prove total(low[i]) >= 0 and total(high[i]) >= 0
      add_products(edit low[i], block.low, charges)
      add_products(edit high[i], block.high, charges)
      before[i] = current
    }
  }

  var sums = [[i32(0); sum_lanes]; group_size]
  for i in 0..group_size { sums[i] = join_bytes(low[i], high[i]) }

  totals(sums)
}

inline fn look_up(symbol_places: Places, symbols: [Symbol; block_size]) -> [u8; block_size] {
  claim every k in 0..block_size { result[k] == symbol_places[symbols[k]] }

  var found = [u8(0); block_size]
  for k in 0..block_size { found[k] = symbol_places[symbols[k] % block_size] }
  found
}

inline fn compare(before: [u8; block_size], current: [u8; block_size]) -> [i8; block_size] {
  claim every k in 0..block_size { result[k] == penalty(before[k], current[k]) }

  var charges = [i8(0); block_size]
  for k in 0..block_size { charges[k] = penalty(before[k], current[k]) }
  charges
}

// Joins the sums for the weights' low bytes with those for their high bytes.
inline fn join_bytes(low: Sums, high: Sums) -> Sums {
  proved require fits(low) and fits(high) and total(low) + 256 * total(high) < 1 << 31
  claim fits(result) and total(result) == total(low) + 256 * total(high)

  proof {
    no_lane_is_over_the_total(low)
    no_lane_is_over_the_total(high)
  }

  var sums = [i32(0); sum_lanes]
  for k in 0..sum_lanes {
    invariant every j in 0..k { sums[j] == low[j] + 256 * high[j] }

    sums[k] = low[k] +% (high[k] <<% 8)
  }

  sums
}

// Four rounds bring each layout's sixteen sums down to one.
inline fn totals(sums: [Sums; group_size]) -> [i32; group_size] {
  proved require every i in 0..group_size { fits(sums[i]) }
  claim every i in 0..group_size { result[i] == total(sums[i]) }

  (left, right) = (paired_sums(sums[0], sums[1]), paired_sums(sums[2], sums[3]))
  fours = paired_sums(left, right)
  twos = paired_sums(fours, fours)
  ones = paired_sums(twos, twos)
  proof {
    four_rounds(sums[0], left, fours, twos, ones, 0)
    four_rounds(sums[1], left, fours, twos, ones, 1)
    four_rounds(sums[2], right, fours, twos, ones, 2)
    four_rounds(sums[3], right, fours, twos, ones, 3)
  }

  [ones[0], ones[1], ones[2], ones[3]]
}

// Adds each two neighbors in `left`, and then in `right`.
inline fn paired_sums(left: Sums, right: Sums) -> Sums {
  claim adds_neighbors(left, result, 0) and adds_neighbors(right, result, sum_lanes / 2)

  var both = [i32(0); 2 * sum_lanes], sums = [i32(0); sum_lanes]
  for k in 0..sum_lanes { both[k] = left[k] }
  for k in 0..sum_lanes { both[sum_lanes + k] = right[k] }
  for k in 0..sum_lanes { sums[k] = both[2 * k] +% both[2 * k + 1] }
  sums
}

inline fn paired_products(
  weights: [UseCount; alphabet.size],
  charges: [i16; alphabet.size],
) -> Sums {
  spec exact = range_list(0, alphabet.size).sum(k => weights[k] * charges[k])
  proved require exact < 1 << 31 and every charge in charges { 0 <= charge <= comfort.max_effort }
  claim fits(result) and total(result) == exact

  var sums = [i32(0); sum_lanes]
  for k in 0..sum_lanes {
    invariant every sum in sums { sum >= 0 }
    invariant every j in k..sum_lanes { sums[j] == 0 }
    invariant total(sums) == range_list(0, 2 * k).sum(j => weights[j] * charges[j])

    spec before = sums
    sums[k] =
      i32(weights[2 * k]) * i32(charges[2 * k]) +% i32(weights[2 * k + 1]) * i32(charges[2 * k + 1])
    proof one_lane_changes(before, sums, k)
  }

  sums
}

// The four products have to be added in one expression, to become one instruction.
inline fn add_products(edit sums: Sums, weights: [u8; block_size], charges: [i8; block_size]) {
  proved require fits(sums) and every charge in charges { charge >= 0 }
  proved require total(sums) + products(weights, charges, block_size) < 1 << 31
  claim fits(sums) and total(sums) == total(old sums) + products(weights, charges, block_size)

  for k in 0..sum_lanes {
    invariant fits(sums) and total(sums) == total(old sums) + products(weights, charges, 4 * k)

    spec before = sums
    proof {
      no_lane_is_over_the_total(sums)
      four_more_products(weights, charges, 4 * k)
    }

    sums[k] +%= i32(weights[4 * k]) * i32(charges[4 * k])
      + i32(weights[4 * k + 1]) * i32(charges[4 * k + 1])
      + i32(weights[4 * k + 2]) * i32(charges[4 * k + 2])
      + i32(weights[4 * k + 3]) * i32(charges[4 * k + 3])
    proof one_lane_changes(before, sums, k)
  }
}
