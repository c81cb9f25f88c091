// Scores a layout with vector instructions, on the writing's digest.
//
// Each block of symbols is mapped to *places*, which are bytes that hold a finger and a row. One
// subtraction then compares both the fingers and the rows of neighboring strokes, and the
// difference picks a penalty from a table that fits in a register.
import ./alphabet
import ./comfort
import ./digest
import ./digest { Passage, block_size }
import ./keyboard
import ./keyboard { Stroke, stroke_count }
import ./layout { Layout, Strokes }
import ./writing { Writing }

// Rows differ by at most 3 either way, so no two moves have the same difference, even modulo 64.
fn place_of(stroke: Stroke) -> u8 {
  u8(8 * Int(keyboard.finger_of(stroke)) + Int(keyboard.row_of(stroke)))
}

const places = by_stroke(place_of)
const efforts = by_stroke(comfort.effort)
const penalties = by_move()

fn by_stroke(value_of: fn(Stroke) -> u8) -> [u8; stroke_count] {
  var values = [u8(0); stroke_count]
  for stroke, edit value in values { value = value_of(Stroke(stroke)) }
  values
}

fn by_move() -> [i8; 64] {
  var values = [i8(0); 64]
  for first, from in places {
    for second, to in places {
      values[move(from, to)] = i8(comfort.penalty(Stroke(first), Stroke(second)))
    }
  }

  values
}

inline fn move(from: u8, to: u8) -> u8 { (to -% from) & 63 }

// The penalty for a move from one place to another.
pub inline fn penalty(from: u8, to: u8) -> i8 { penalties[move(from, to)] }

// Each symbol's place. They're written twice, since a table that fills a vector is quicker to read.
pub type Places = [u8; block_size]

pub inline fn places_of(strokes: Strokes) -> Places {
  var found = [u8(0); block_size]
  for k in 0..block_size { found[k] = places[strokes[k % alphabet.size]] }
  found
}

pub fn score(layout: Layout, writing: Writing) -> Int {
  tested claim result == comfort.plain_score(layout, writing.symbols())

  var scores = [0; group_size]
  score_all([layout.strokes; group_size], writing.passages, edit scores)
  scores[0]
}

// Layouts are scored this many at a time, which share the work of reading each block.
pub const group_size = 4

pub simd fn score_all(layouts: [Strokes], passages: [Passage], edit scores: [Int]) {
  require layouts.size == scores.size, layouts.size % group_size == 0

  if passages.is_empty() { scores.fill(0) }
  for digit, passage in passages {
    for at in 0..layouts.size by group_size {
      parts = score_passage(layouts[at..at + group_size], passage)
      if digit == 0 {
        for i in 0..group_size { scores[at + i] = parts[i] }
      } else {
        for i in 0..group_size { scores[at + i] = scores[at + i] * digest.base + parts[i] }
      }
    }
  }
}

// A passage has each pair at most once, with a weight below the base, so its sums can't wrap.
claim every stroke: Stroke {
  (comfort.max_penalty + comfort.effort(stroke)) * digest.pair_count * digest.base < 1 << 31
}

const sum_lanes = block_size / 4
type Sums = [i32; sum_lanes]

inline fn score_passage(group: [Strokes], passage: Passage) -> [i32; group_size] {
  require group.size == group_size

  var low = [[i32(0); sum_lanes]; group_size], high = [[i32(0); sum_lanes]; group_size]
  var symbol_places = [[u8(0); block_size]; group_size], before = [[u8(0); block_size]; group_size]
  for i in 0..group_size {
    var symbol_efforts = [i16(0); alphabet.size]
    symbol_places[i] = places_of(group[i])
    for k in 0..alphabet.size { symbol_efforts[k] = i16(efforts[group[i][k]]) }
    for k in 0..block_size {
      before[i][k] = symbol_places[i][passage.start[k] % block_size]
    }

    low[i] = paired_products(passage.uses.low, symbol_efforts)
    high[i] = paired_products(passage.uses.high, symbol_efforts)
  }

  for block in passage.blocks {
    for i in 0..group_size {
      var current = [u8(0); block_size], charges = [i8(0); block_size]
      for k in 0..block_size { current[k] = symbol_places[i][block.symbols[k] % block_size] }
      for k in 0..block_size { charges[k] = penalty(before[i][k], current[k]) }
      add_products(edit low[i], block.low, charges)
      add_products(edit high[i], block.high, charges)
      before[i] = current
    }
  }

  for i in 0..group_size {
    for k in 0..sum_lanes { low[i][k] +%= high[i][k] <<% 8 }
  }

  // Four rounds bring each layout's sixteen sums down to one.
  fours = paired_sums(paired_sums(low[0], low[1]), paired_sums(low[2], low[3]))
  twos = paired_sums(fours, fours)
  ones = paired_sums(twos, twos)
  [ones[0], ones[1], ones[2], ones[3]]
}

// Adds each two neighbors in `left`, and then in `right`.
inline fn paired_sums(left: Sums, right: Sums) -> Sums {
  var both = [i32(0); 2 * sum_lanes], sums = [i32(0); sum_lanes]
  for k in 0..sum_lanes { both[k] = left[k] }
  for k in 0..sum_lanes { both[sum_lanes + k] = right[k] }
  for k in 0..sum_lanes { sums[k] = both[2 * k] +% both[2 * k + 1] }
  sums
}

inline fn paired_products(
  weights: [digest.UseCount; alphabet.size],
  charges: [i16; alphabet.size],
) -> Sums {
  var sums = [i32(0); sum_lanes]
  for k in 0..sum_lanes {
    sums[k] =
      i32(weights[2 * k]) * i32(charges[2 * k]) +% i32(weights[2 * k + 1]) * i32(charges[2 * k + 1])
  }

  sums
}

// The four products have to be added in one expression, to become one instruction.
inline fn add_products(edit sums: Sums, weights: [u8; block_size], charges: [i8; block_size]) {
  for k in 0..sum_lanes {
    sums[k] +%= i32(weights[4 * k]) * i32(charges[4 * k])
      + i32(weights[4 * k + 1]) * i32(charges[4 * k + 1])
      + i32(weights[4 * k + 2]) * i32(charges[4 * k + 2])
      + i32(weights[4 * k + 3]) * i32(charges[4 * k + 3])
  }
}
