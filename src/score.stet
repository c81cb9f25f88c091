// Scores a layout with vector instructions.
//
// Each symbol is mapped to a *place*, a byte with its finger in the high half and its row in the
// low half. One subtraction then compares both the fingers and the rows of neighboring strokes, and
// each half of the difference picks a penalty from a table that fits in a register.
import ./alphabet
import ./alphabet { Symbol }
import ./comfort
import ./keyboard
import ./keyboard { Stroke }
import ./layout { Layout }
import ./writing { Writing }

// A block is one AVX-512 vector, or two of AVX2's.
const block_size = 64

// Each lane totals its penalties in one byte for a batch of blocks, which mustn't overflow it.
const batch_blocks = 8
const batch_size = batch_blocks * block_size
claim batch_blocks * comfort.max_penalty <= 255

// Added to the difference of two places, so that a move upward doesn't borrow from the high half.
const row_bias = 3

const finger_penalties =
  half_table(half => comfort.finger_penalty(if half < 8 { half } else { half - 16 }))

const row_penalties = half_table(half => comfort.row_penalty((half - row_bias).abs()))

fn half_table(penalty_for: fn(Int) -> u8) -> [u8; 16] {
  var penalties = [u8(0); 16]
  for half in 0..16 { penalties[half] = penalty_for(half) }
  penalties
}

pub fn score(layout: Layout, writing: Writing) -> Int {
  tested claim result == comfort.plain_score(layout, writing.symbols)

  // A stroke's effort doesn't depend on its neighbors, so the counts are enough for that.
  var places = [u8(0); alphabet.size], effort = 0
  for symbol, stroke in layout.strokes {
    places[symbol] = place_of(stroke)
    effort += writing.counts[symbol] * comfort.effort(stroke)
  }

  effort + total_penalty(places, writing.symbols)
}

fn place_of(stroke: Stroke) -> u8 {
  u8(16 * Int(keyboard.finger_of(stroke)) + Int(keyboard.row_of(stroke)))
}

// A step toward the index finger wraps around to the top of the high half. The sum can't wrap.
inline fn penalty(first: u8, second: u8) -> u8 {
  move = second -% first +% row_bias
  moving_penalty = finger_penalties[move >> 4] +% row_penalties[move & 15]
  if first == second { comfort.same_key_penalty } else { moving_penalty }
}

simd fn total_penalty(places: [u8; alphabet.size], symbols: [Symbol]) -> Int {
  first = symbols.first() else return 0

  // The first stroke has nothing before it, so it stands in for the block before the first.
  var previous = [places[first]; block_size], total = 0, at: Size = 1
  while at + batch_size <= symbols.size {
    var sums = [u8(0); block_size]
    for block in 0..batch_blocks {
      var current = [u8(0); block_size], before = [u8(0); block_size]
      for k in 0..block_size { current[k] = places[symbols[at + block * block_size + k]] }

      // Lane 0 gets the pair that straddles two blocks.
      for k in 0..block_size {
        before[k] = if k == 0 { previous[block_size - 1] } else { current[k - 1] }
      }

      for k in 0..block_size { sums[k] +%= penalty(before[k], current[k]) }
      previous = current
    }

    var batch_total: u32 = 0
    for k in 0..block_size { batch_total +%= u32(sums[k]) }
    total += batch_total
    at += batch_size
  }

  // What's left is less than a batch.
  for i in at..symbols.size { total += penalty(places[symbols[i - 1]], places[symbols[i]]) }
  total
}
