// What each stroke and each pair of strokes costs, and the plain way to add them up.
import ./alphabet { Symbol }
import ./keyboard { Finger, Press, Row, Stroke, finger_of, press_of, row_of }
import ./layout { Layout, Strokes }

table row_effort(row: Row) -> u8 {
  :top    => 2
  :home   => 0
  :lower  => 1
  :bottom => 3
}

table finger_effort(finger: Finger) -> u8 {
  :index or :middle => 0
  :ring             => 1
  :little           => 2
}

table press_effort(press: Press) -> u8 {
  :tap  => 0
  :hold => 4
}

pub const max_effort = 9

// What a stroke costs, whatever comes before it.
pub fn effort(stroke: Stroke) -> u8 {
  claim result <= max_effort

  row_effort(row_of(stroke)) + finger_effort(finger_of(stroke)) + press_effort(press_of(stroke))
}

// A finger that stays on its key pays only this.
pub const same_key_penalty: u8 = 2

// `step` counts fingers toward the little one. Rolling the other way, as in drumming, is free.
pub fn finger_penalty(step: Int) -> u8 {
  if step == 0 { 8 } else if step > 0 { 1 } else { 0 }
}

pub table row_penalty(distance: Int) -> u8 {
  0    => 0
  1    => 1
  2    => 4
  else => 8
}

pub const max_penalty = 16

// What it costs to make one stroke straight after another.
pub fn penalty(first: Stroke, second: Stroke) -> u8 {
  claim result <= max_penalty

  step = Int(finger_of(second)) - Int(finger_of(first))
  distance = (Int(row_of(second)) - Int(row_of(first))).abs()
  if step == 0 and distance == 0 { return same_key_penalty }
  finger_penalty(step) + row_penalty(distance)
}

pub spec fn effort_of(strokes: Strokes, symbol: Symbol) -> Int {
  opaque

  claim 0 <= result <= max_effort

  effort(strokes[symbol])
}

pub spec fn penalty_of(strokes: Strokes, first: Symbol, second: Symbol) -> Int {
  opaque

  claim 0 <= result <= max_penalty

  penalty(strokes[first], strokes[second])
}

// What `plain_score` gives, for proofs about writing of any length.
pub spec fn plain_count(strokes: Strokes, symbols: [Symbol]) -> Int {
  last = symbols.last() else return 0
  earlier = symbols[..symbols.size - 1]
  pair = if earlier.last() is some(before) { penalty_of(strokes, before, last) } else { 0 }
  plain_count(strokes, earlier) + effort_of(strokes, last) + pair
}

// Counts stroke by stroke. A lower score is more comfortable.
pub fn plain_score(layout: Layout, symbols: [Symbol]) -> Int {
  claim result == plain_count(layout.strokes, symbols)

  var total = 0
  for at, symbol in symbols {
    total += effort(layout.strokes[symbol])
    if at > 0 {
      total += penalty(layout.strokes[symbols[at - 1]], layout.strokes[symbol])
    }
  }

  total
}
